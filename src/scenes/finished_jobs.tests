// A finished job stops the run while sections.csv gives a pipe that it replaced as lead.
import server/scenarios { CommandResult, read_file, run_command, write_file }
import ../example { example_files }
import ./commands { plan_on, unrecorded, with_example, with_files }
import ./houses { two_houses }

test "a job that's marked done can't make lead pipes lead-free" with scenarios {
  with_example(() => {
    write_file("in/jobs.csv", example_files().jobs.replace("planned", "done"))
    expect run_command("write in --out out --today 2027-03-17") == CommandResult {
      exit_code: 1,
      stderr: ["elm-tap", "elm-shared", "elm-12"]
        .map(pipe => unrecorded(3, "ELM-1", "done", pipe, "lead"))
        .join(""),
    }

    expect read_file("out/2027-03-17-letters.html") is none
  })
}

test "a done job's pipe that's still on record as lead stops the run" with scenarios {
  files =
    two_houses("copper", "lead", "copper", ["J1,done,2027-03-15,2027-03-16,shared; branch12,"])
  with_files(files, () => {
    expect plan_on("2027-03-17")
      == CommandResult { exit_code: 1, stderr: unrecorded(2, "J1", "done", "branch12", "lead") }
  })
}

test "a closed job's pipe with no material stops a run for another job" with scenarios {
  jobs = ["J1,closed,2026-06-01,2026-06-01,shared,", "J2,planned,2027-03-15,2027-03-15,,branch14"]
  with_files(two_houses("", "copper", "copper", jobs), () => {
    expect run_command("plan in --today 2027-01-08 --job J2")
      == CommandResult { exit_code: 1, stderr: unrecorded(2, "J1", "closed", "shared", "unknown") }
  })
}

test "each pipe whose new material isn't recorded gets a line, and nothing is written"
    with scenarios {
  jobs = ["J1,done,2027-03-15,2027-03-16,shared; branch12; branch14,"]
  with_files(two_houses("lead", "copper", "galvanized", jobs), () => {
    expect run_command("write in --out out --today 2027-03-17") == CommandResult {
      exit_code: 1,
      stderr: unrecorded(2, "J1", "done", "shared", "lead")
        + unrecorded(2, "J1", "done", "branch14", "galvanized"),
    }

    expect read_file("out/mailing-list.csv") is none
  })
}

test "a lead pipe that stayed can be moved to cut" with scenarios {
  files = two_houses("copper", "lead", "copper", ["J1,done,2027-03-15,2027-03-16,shared,branch12"])
  with_files(files, () => {
    expect plan_on("2027-03-17") == CommandResult {
      stdout: """
        J1 (done), 2027-03-15 to 2027-03-16
          2027-03-17  follow-up advice  Ben Reyes, 14 Elm St
          2027-03-17  follow-up advice  Ada Okafor, 12 Elm St

        """,
    }
  })
}
