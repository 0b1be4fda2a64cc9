// The warning about pipes that lead to no home on record.
import server/scenarios { CommandResult, run_command, write_file }
import ./commands { plan_on, with_files, write_example, written }
import ./houses { ada_home, ben_home, example_without, two_houses }

test "the office and the crew are told of pipes that lead to no home" with scenarios {
  warning = "ELM-1: no home on record gets its water through elm-12, elm-16"
  with_files(example_without(["12,Elm St", "16,Elm St"]), () => {
    for command in ["plan in --today 2027-01-08", write_example] {
      outcome = run_command(command)
      expect outcome.exit_code == 0 and outcome.stderr == "warning: {warning}\n"
    }

    expect written("2027-03-15-crew.html").contains("<p class=\"callout\">{warning}.</p>")
    expect run_command("plan in --today 2027-01-08 --job OAK-1").stderr == ""
  })
}

test "a pipe below the work that leads to no home changes no notice" with scenarios {
  var files =
    two_houses("lead", "lead", "copper", ["J1,planned,2027-03-15,2027-03-16,shared; branch12,"])
  files.homes = files.homes.replace(ben_home, "")
  with_files(files, () => {
    expect plan_on("2027-01-08") == CommandResult {
      stdout: """
        J1 (planned), 2027-03-15 to 2027-03-16
          2027-02-15  consent form      Ada Okafor, 12 Elm St
          2027-03-08  shutoff notice    Ada Okafor, 12 Elm St
          2027-03-12  door hanger       Ada Okafor, 12 Elm St
          2027-03-17  follow-up advice  Ada Okafor, 12 Elm St

        """,
      stderr: "warning: J1: no home on record gets its water through branch14\n",
    }
  })
}

test "a done job is warned of a missing home, and a closed one isn't" with scenarios {
  var files = two_houses("copper", "copper", "copper", ["J1,done,2027-03-15,2027-03-16,branch12,"])
  files.homes = files.homes.replace(ada_home, "")
  with_files(files, () => {
    expect plan_on("2027-03-17") == CommandResult {
      stdout: "J1 (done), 2027-03-15 to 2027-03-16\n",
      stderr: "warning: J1: no home on record gets its water through branch12\n",
    }

    write_file("in/jobs.csv", files.jobs.replace("done", "closed"))
    expect run_command("plan in --today 2027-03-17 --job J1")
      == CommandResult { stdout: "J1 (closed), 2027-03-15 to 2027-03-16\n" }
  })
}

test "pipes that lead to no home are named once each, in the order of sections.csv" with scenarios {
  var files = example_without(["11,Elm St", "12,Elm St", "18,Elm St"])
  files.jobs += "MAIN,planned,2027-04-01,2027-04-01,,elm-18,elm-11; elm-main\n"
  with_files(files, () => {
    expect run_command("plan in --today 2027-01-08 --job MAIN").stderr
      == "warning: MAIN: no home on record gets its water through elm-12, elm-11, elm-18\n"
  })
}
