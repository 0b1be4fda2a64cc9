// These tests run the real main on a simulated machine.
import server/scenarios { CommandResult, remove_file, run_command, write_file }
import ./example { example_files }

// Runs a test's commands on a machine that has the example in the folder `in`.
fn with_example(scene: fn()) {
  files = example_files()
  scenarios.run(
    main,
    autostart: false,
    files: [
      ("in/rules.txt", files.rules),
      ("in/owners.csv", files.owners),
      ("in/sections.csv", files.sections),
      ("in/homes.csv", files.homes),
      ("in/jobs.csv", files.jobs),
    ],
    scene,
  )
}

const example_plan: Str = embed "../test/example-plan.txt"

test "plan lists the example's notices" with scenarios {
  with_example(() => {
    expect run_command("plan in --today 2027-01-08") == CommandResult { stdout: example_plan }
  })
}

test "a notice whose day has passed is dated today, with a warning" with scenarios {
  with_example(() => {
    expect run_command("plan in --today 2027-01-11 --job oak-1") == CommandResult {
      stdout: """
        OAK-1 (done), 2027-01-06 to 2027-01-07
          2027-01-11  follow-up advice  Dee Walsh, 3 Oak Ave (late)
          2027-01-11  follow-up advice  Jo Park, 5 Oak Ave (late)

        """,
      stderr: "warning: OAK-1: follow-up advice is late for 2 recipients, unless already sent\n",
    }
  })
}

test "a mistake in the records exits with 1" with scenarios {
  with_example(() => {
    write_file("in/jobs.csv", example_files().jobs.replace("elm-12", "elm-21"))
    expect run_command("plan in --today 2027-01-08") == CommandResult {
      exit_code: 1,
      stderr: "jobs.csv:3: replace: \"elm-21\" isn't in sections.csv\n",
    }
  })
}

test "an unknown job or a missing file exits with 2" with scenarios {
  with_example(() => {
    expect run_command("plan in --today 2027-01-08 --job ASH-1")
      == CommandResult { exit_code: 2, stderr: "notice-packs: jobs.csv has no job ASH-1\n" }

    remove_file("in/homes.csv")
    expect run_command("plan in") == CommandResult {
      exit_code: 2,
      stderr: "notice-packs: \"in/homes.csv\": no such file or folder\n",
    }
  })
}
