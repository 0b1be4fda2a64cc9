// The packs and the mailing list that `write` makes.
import csv
import server/scenarios {
  CommandResult, check_all_or_nothing, check_concurrent, read_file, run_command, write_file,
}
import ../example { example_files, visible_text }
import ./commands { pages_in, with_example, with_files, write_example, written }
import ./houses { two_houses }

test "write makes a pack for each day, and a list of what's in them" with scenarios {
  with_example(() => {
    expect run_command(write_example) == CommandResult {
      stdout: """
        2027-01-08-letters.html: 2 letters
        2027-01-29-letters.html: 3 letters
        2027-03-01-letters.html: 8 letters
        2027-03-12-hangers.html: 5 door hangers
        2027-03-15-crew.html: 1 crew sheet
        2027-03-17-letters.html: 5 letters

        """,
    }

    forms = visible_text(written("2027-01-29-letters.html"))
    for name in ["Ada Okafor", "Luis & Marta Reyes", "Birch Rentals LLC"] {
      expect forms.count(name) == 1
    }

    expect written("2027-03-01-letters.html").count("Your water will be shut off") == 5

    expect written("2027-03-15-crew.html").contains("Crew sheet for job ELM-1")

    rows = written("mailing-list.csv").lines().map(line => copy line)
    expect rows.size == 24
    expect rows[5]
      == `2027-01-29,ELM-1,consent form,Birch Rentals LLC,900 Market St,"Canton, OH 44702",no`
  })
}

test "the mailing list marks just the late notices, and gives each home's own city" with scenarios {
  with_example(() => {
    outcome = run_command("write in --out out --today 2027-03-02 --job ELM-1")
    expect outcome.exit_code == 0
    expect outcome.stderr == """
      warning: ELM-1: consent form is late for 3 recipients, unless already sent
      warning: ELM-1: shutoff notice is late for 5 recipients, unless already sent
      warning: ELM-1: landlord notice is late for 1 recipient, unless already sent
      warning: ELM-1: neighbor notice is late for 2 recipients, unless already sent

      """

    rows = csv.rows(written("mailing-list.csv"), ',').map(row => row.join("|"))
    expect rows[0] == "date|job|notice|name|address|city|late"
    expect rows[4]
      == "2027-03-02|ELM-1|shutoff notice|Sam Idris|16 Elm St, Apt 1|Alder, OH 44001|yes"
    expect rows[12] == "2027-03-12|ELM-1|door hanger|Sam Idris|16 Elm St, Apt 1|Alder, OH 44001|no"
    expect rows[1..].map(row => row.ends_with("|yes"))
      == List.filled(11, true) + List.filled(10, false)
  })
}

test "the hangers of two jobs on one day make one walk" with scenarios {
  with_example(() => {
    write_file(
      "in/jobs.csv",
      example_files().jobs + "ELM-2,planned,2027-03-15,2027-03-15,,,elm-18;elm-11;oak-3\n",
    )
    expect run_command(write_example).exit_code == 0

    doors =
      written("2027-03-12-hangers.html").split_text("<address>").map(part => copy part.cut('<').0)
    expect doors[1..] == [
      "11 Elm St", "18 Elm St", "16 Elm St, Apt 1", "16 Elm St, Apt 2", "16 Elm St, Apt 10",
      "14 Elm St", "12 Elm St", "3 Oak Ave",
    ]
  })
}

test "a job that's under way has its crew sheet in today's file" with scenarios {
  jobs = [
    "J1,planned,2027-03-15,2027-03-16,branch12,", "J2,planned,2027-03-16,2027-03-16,branch14,",
  ]
  with_files(two_houses("copper", "lead", "lead", jobs), () => {
    outcome = run_command("write in --out out --today 2027-03-16 {each("", "--job J2 --job J1")}")
    expect outcome.exit_code == 0 and outcome.stderr.contains("late")
    expect outcome.stdout == """
      2027-03-16-letters.html: 4 letters
      2027-03-16-hangers.html: 2 door hangers
      2027-03-16-crew.html: 2 crew sheets
      2027-03-17-letters.html: 2 letters

      """

    sheets = pages_in("2027-03-16-crew.html").map(sheet => visible_text(sheet))
    expect sheets[0].contains(
      "job J1 Water is off from Monday, March 15, 2027 to Tuesday, March 16"
    )
    expect sheets[1].contains("job J2 Water is off on Tuesday, March 16, 2027")
  })
}

test "write leaves a folder that has something in it alone" with scenarios {
  with_example(() => {
    expect run_command("write in --out in --today 2027-01-08") == CommandResult {
      exit_code: 3,
      stderr: "notice-packs: the packs weren't written: \"in\": it already exists\n",
    }

    expect read_file("in/jobs.csv") == example_files().jobs
  })
}

test "whatever fails, all the packs are there or none" with scenarios {
  with_example(() => check_all_or_nothing("{write_example} --job OAK-1"))
}

test "two runs at once don't mix their packs" with scenarios {
  with_example(() => check_concurrent("{write_example} --job OAK-1", "{write_example} --job ELM-1"))
}
