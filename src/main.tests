// The command line: its options, what `plan` prints, and its exit codes. The other tests of the
// whole command are in scenes/, with a file for each subject.
import server/scenarios { CommandResult, read_file, remove_file, run_command, write_file }
import ./example { example_files }
import ./scenes/commands { plan_on, with_example, write_example }

const example_plan: Str = embed "../test/example-plan.txt"

test "plan lists the example's notices" with scenarios {
  with_example(() => {
    expect plan_on("2027-01-08") == CommandResult { stdout: example_plan }
  })
}

test "--job can be repeated, and naming a job twice doesn't double its mail" with scenarios {
  with_example(() => {
    write_file(
      "in/jobs.csv",
      example_files().jobs + "ELM-2,planned,2027-04-01,2027-04-01,,,elm-18\n",
    )
    expect run_command("plan in --today 2027-01-08 --job elm-1 --job OAK-1 --job ELM-1")
      == CommandResult { stdout: example_plan }
  })
}

test "without --today, the plan starts from the machine's date" with scenarios {
  with_example(() => {
    expect run_command("plan in") == plan_on("{time.date(Clock.now())}")
  })
}

test "a run with only closed jobs says so" with scenarios {
  with_example(() => {
    write_file("in/sections.csv", example_files().sections.replace(",lead,", ",copper,"))
    write_file(
      "in/jobs.csv",
      example_files().jobs.replace("planned", "done").replace("done", "closed"),
    )
    expect plan_on("2027-04-01") == CommandResult { stdout: "There are no open jobs.\n" }
  })
}

test "a name can't send commands to the terminal" with scenarios {
  with_example(() => {
    write_file("in/homes.csv", example_files().homes.replace("Jo Park", "Jo\u{1b}[2JPark"))
    listing = plan_on("2027-01-08").stdout
    expect listing.contains("[2JPark, 5 Oak Ave") and not listing.contains("\u{1b}")
  })
}

test "a mistake in the records writes no packs, even if it's in another job" with scenarios {
  with_example(() => {
    write_file("in/jobs.csv", example_files().jobs.replace("elm-12", "elm-21"))
    expect run_command("{write_example} --job OAK-1").exit_code == 1
    expect read_file("out/mailing-list.csv") is none
  })
}

test "a mistake in the records exits with 1" with scenarios {
  with_example(() => {
    write_file("in/jobs.csv", example_files().jobs.replace("elm-12", "elm-21"))
    expect plan_on("2027-01-08") == CommandResult {
      exit_code: 1,
      stderr: "jobs.csv:3: replace: \"elm-21\" isn't in sections.csv\n",
    }
  })
}

test "an unknown job or a missing file exits with 2" with scenarios {
  with_example(() => {
    expect run_command("plan in --today 2027-01-08 --job ASH-1")
      == CommandResult { exit_code: 2, stderr: "notice-packs: jobs.csv has no job ASH-1\n" }

    remove_file("in/homes.csv")
    expect run_command("plan in") == CommandResult {
      exit_code: 2,
      stderr: "notice-packs: \"in/homes.csv\": no such file or folder\n",
    }
  })
}
