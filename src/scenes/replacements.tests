// Which notices are left out once they have been sent, and which have to be replaced.
import server/scenarios { CommandResult, read_file, run_command, write_file }
import ../example { example_files }
import ./commands {
  bullets_in, due_on, mail_packs, pages_in, plan_on, with_example, with_files, write_on,
  write_records, written,
}
import ./houses { ada_and_ben, ada_home, ben_home, two_houses }
import ./sent_rows {
  SentRow, delete_sent_rows, sent_file_text, sent_rows, to_ada, to_ben, write_sent,
}

test "forms that were sent aren't printed again, or called late, but the crew has them all"
    with scenarios {
  with_example(() => {
    mail_packs("2027-01-08", "first", [
      "2027-01-08-letters", "2027-01-29-letters", "2027-03-01-letters",
    ])
    expect run_command("write in --out out --today 2027-03-02") == CommandResult {
      stdout: """
        2027-03-12-hangers.html: 5 door hangers
        2027-03-15-crew.html: 1 crew sheet
        2027-03-17-letters.html: 5 letters

        """,
    }

    expect written("mailing-list.csv").lines().size == 11
    expect written("2027-03-15-crew.html").replace("Tuesday, March 2", "Friday, January 8")
      == read_file("first/2027-03-15-crew.html")
  })
}

test "a notice to one address doesn't stand for the same address in another city" with scenarios {
  var files = two_houses("lead", "lead", "lead", ["J1,planned,2027-03-15,2027-03-16,shared,"])
  files.homes = files.homes
    .replace(ada_home, "12,Elm St,,Alder,branch12,ada,tenant,\n")
    .replace(ben_home, "12,Elm St,,Birchwood,branch14,ben,tenant,\n")
  with_files(files, () => {
    notice = SentRow { ..to_ada("shutoff notice", "2027-03-08"), name: "Current resident" }
    write_sent([notice.in_rounds(written: 1, recorded: 1)])
    expect due_on("2027-03-08") == [
      "2027-03-08 shutoff notice Current resident, 12 Elm St",
      "2027-03-12 door hanger Current resident, 12 Elm St",
      "2027-03-12 door hanger Current resident, 12 Elm St",
      "2027-03-17 follow-up advice Current resident, 12 Elm St",
      "2027-03-17 follow-up advice Current resident, 12 Elm St",
    ]
    write_on("2027-03-08")
    expect written("2027-03-08-letters.html").contains("Birchwood")
  })
}

test "deleting a row of sent.csv forgets its notice, and rows for other jobs are kept"
    with scenarios {
  with_example(() => {
    mail_packs("2027-01-08", "first", ["2027-01-08-letters", "2027-01-29-letters"])
    delete_sent_rows(row => row.name.contains("Reyes"))
    write_file(
      "in/jobs.csv",
      example_files().jobs.lines().filter(line => not line.starts_with("OAK")).join("\n"),
    )
    expect due_on("2027-02-01").filter(line => line.contains("consent"))
      == ["2027-02-01 consent form Luis & Marta Reyes, 14 Elm St (late)"]

    mail_packs("2027-02-01", "out", ["2027-02-01-letters"])
    expect not written("2027-02-01-letters.html").contains("replaces")
    expect sent_rows().size == 5 and sent_rows().count(row => row.job == "OAK-1") == 2
  })
}

test "a row of sent.csv that can't be read stops the run" with scenarios {
  with_files(ada_and_ben(), () => {
    mail_packs("2027-01-08", "first", ["2027-02-15-letters"])
    write_file("in/sent.csv", sent_file_text().replace("Ben Reyes", ""))
    expect plan_on("2027-03-01")
      == CommandResult { exit_code: 1, stderr: "sent.csv:3: name: can't be blank\n" }
  })
}

test "a job that moves has new notices today, new hangers on their day, and no new forms"
    with scenarios {
  with_files(ada_and_ben(), () => {
    mail_packs("2027-01-08", "first", [
      "2027-02-15-letters", "2027-03-08-letters", "2027-03-12-hangers",
    ])
    write_file("in/jobs.csv", ada_and_ben().jobs.replace("03-15,2027-03-16", "04-12,2027-04-13"))
    expect run_command("write in --out out --today 2027-03-13") == CommandResult {
      stdout: """
        2027-03-13-letters.html: 2 letters
        2027-04-09-hangers.html: 2 door hangers
        2027-04-12-crew.html: 1 crew sheet
        2027-04-14-letters.html: 2 letters

        """,
    }

    expect written("2027-03-13-letters.html")
        .count("This replaces our shutoff notice dated Monday, March 8, 2027.")
      == 2
    expect written("2027-04-09-hangers.html")
        .count("This replaces our door hanger dated Friday, March 12, 2027.")
      == 2
  })
}

test "a job that moves earlier brings no new form, and no warning about one" with scenarios {
  with_files(ada_and_ben(), () => {
    mail_packs("2027-01-08", "first", ["2027-02-15-letters"])
    write_file("in/jobs.csv", ada_and_ben().jobs.replace("03-15,2027-03-16", "03-01,2027-03-02"))
    outcome = plan_on("2027-02-16")
    expect outcome.exit_code == 0 and outcome.stderr == ""
    expect outcome.stdout.contains("shutoff notice") and not outcome.stdout.contains("consent")
  })
}

// Sends all of the example's mail, changes one piece of text in its records, and lists what's due.
fn due_after_change(before: Str, after: Str) -> List<Text> {
  mail_packs("2027-01-08", "first", [
    "2027-01-08-letters", "2027-01-29-letters", "2027-03-01-letters", "2027-03-12-hangers",
    "2027-03-17-letters",
  ])
  files = example_files()
  write_file("in/owners.csv", files.owners.replace(before, after))
  write_file("in/sections.csv", files.sections.replace(before, after))
  write_file("in/homes.csv", files.homes.replace(before, after))
  write_file("in/jobs.csv", files.jobs.replace(before, after))
  due_on("2027-01-20")
}

test "a change of spelling, of an owner's address or to less work needs no new notice"
    with scenarios {
  (before, after) = each(
    ("Ada Okafor", "ADA OKAFOR."),
    ("Elm St", "elm st."),
    ("ELM-1", "elm-1"),
    ("elm-shared", "Elm-Shared"),
    ("900 Market St", "1 High St"),
    ("the branch to", "the line to"),
    ("; elm-12", ""),
    ("oak-5,oak-shared,galvanized", "oak-5,oak-shared,copper"),
  )
  with_example(() => { expect due_after_change(before, after).is_empty() })
}

test "new hours replace every warning but the form" with scenarios {
  with_example(() => {
    due = due_after_change("4 p.m.", "5 p.m.")
    expect [
      "2027-01-20 shutoff",
      "2027-01-20 landlord",
      "2027-01-20 neighbor",
      "2027-03-12 door",
    ].map(start => due.count(line => line.starts_with(start))) == [5, 1, 2, 5]
    expect due.size == 13
  })
}

test "a new tenant gets first notices, on their usual days" with scenarios {
  with_example(() => {
    expect due_after_change("Sam Idris", "Lee Chan") == [
      "2027-03-01 shutoff notice Lee Chan, 16 Elm St, Apt 1",
      "2027-03-12 door hanger Lee Chan, 16 Elm St, Apt 1",
      "2027-03-17 follow-up advice Lee Chan, 16 Elm St, Apt 1",
    ]
  })
}

test "a form or a landlord's notice that lacks something is replaced whole" with scenarios {
  with_example(() => {
    expect due_after_change("elm-14,reyes,owner", "elm-14;elm-12,birch,tenant") == [
      "2027-01-20 consent form Birch Rentals LLC, 900 Market St",
      "2027-01-20 landlord notice Birch Rentals LLC, 900 Market St",
    ]
    write_on("2027-01-20")
    pages = pages_in("2027-01-20-letters.html")
    expect pages[0].contains("replaces our consent form dated Friday, January 29, 2027")
    expect pages.map(page => bullets_in(page).size) == [2, 4]
  })
}

test "a shutoff notice is due again if the neighbor notice went out after it" with scenarios {
  with_files(ada_and_ben(), () => {
    write_sent([
      to_ada("neighbor notice", "2027-03-05"),
      to_ben("shutoff notice", "2027-03-08"),
      to_ada("shutoff notice", "2027-03-08"),
      to_ben("neighbor notice", "2027-03-09"),
    ])
    mail_packs("2027-02-15", "first", ["2027-02-15-letters"])
    expect plan_on("2027-03-10") == CommandResult {
      stdout: """
        J1 (planned), 2027-03-15 to 2027-03-16
          2027-03-10  shutoff notice    Ben Reyes, 14 Elm St (late)
          2027-03-12  door hanger       Ben Reyes, 14 Elm St
          2027-03-12  door hanger       Ada Okafor, 12 Elm St
          2027-03-17  follow-up advice  Ben Reyes, 14 Elm St
          2027-03-17  follow-up advice  Ada Okafor, 12 Elm St

        """,
      stderr: "warning: J1: shutoff notice is late for 1 recipient, unless already sent\n",
    }
  })
}

test "only a neighbor notice for the same job and home that may be later takes a warning back"
    with scenarios {
  title = each("shutoff notice", "door hanger", "follow-up advice")
  dated = if title == "follow-up advice" { "2027-03-17" } else { "2027-03-08" }
  notice = SentRow { ..to_ben(title, "2027-03-08"), dated }
  later = to_ben("neighbor notice", "2027-03-09")
  respelled = SentRow {
    ..later,
    job: "j1",
    name: "Current resident",
    address: "14 elm st.",
    city: "ALDER",
  }

  (neighbor, counts) = each(
    (to_ben("neighbor notice", "2027-03-07"), false),
    (to_ben("neighbor notice", "2027-03-08"), true),
    (later, true),
    (respelled, true),
    (SentRow { ..later, job: "J2" }, false),
    (SentRow { ..later, city: "Birchwood" }, false),
  )
  with_files(ada_and_ben(), () => {
    for rows in [[neighbor, notice], [notice, neighbor]] {
      write_sent(rows)
      expect due_on("2027-03-10").any(line => line.contains("{title} Ben"))
        == (counts and title != "follow-up advice")
    }
  })
}

test "advice that said lead-free is replaced if lead is found" with scenarios {
  with_example(() => {
    expect due_after_change("oak-3,oak-shared,copper", "oak-3,oak-shared,lead")
      == ["2027-01-20 follow-up advice Dee Walsh, 3 Oak Ave (late)"]
  })
}

test "advice that was written ahead of the work is replaced once, when it's done" with scenarios {
  with_files(
    two_houses("copper", "copper", "lead", ["J1,planned,2027-03-15,2027-03-16,branch12,"]),
    () => {
      mail_packs("2027-01-08", "first", ["2027-03-17-letters"])
      write_file(
        "in/jobs.csv",
        two_houses("", "", "", ["J1,done,2027-03-15,2027-03-18,branch12,"]).jobs,
      )
      expect due_on("2027-03-18") == ["2027-03-19 follow-up advice Ada Okafor, 12 Elm St"]

      mail_packs("2027-03-18", "out", ["2027-03-19-letters"])
      expect written("2027-03-19-letters.html")
        .contains("replaces our follow-up advice dated Wednesday, March 17")
      expect plan_on("2027-03-22")
        == CommandResult { stdout: "J1 (done), 2027-03-15 to 2027-03-18\n" }
    },
  )
}

test "a job that's reopened sends new advice, once" with scenarios {
  job = "J1,done,2027-03-15,2027-03-16,,branch12"
  with_files(two_houses("copper", "lead", "copper", [job]), () => {
    mail_packs("2027-03-17", "first", ["2027-03-17-letters"])
    write_records(two_houses("copper", "lead", "copper", [
      "J1,planned,2027-06-14,2027-06-15,branch12,",
    ]))
    advice = "2027-06-16 follow-up advice Ada Okafor, 12 Elm St"
    expect due_on("2027-04-01").has(advice)

    write_records(two_houses("copper", "copper", "copper", [
      "J1,done,2027-06-14,2027-06-15,branch12,",
    ]))
    expect due_on("2027-06-15") == [advice]
    mail_packs("2027-06-15", "out", ["2027-06-16-letters"])
    expect written("2027-06-16-letters.html")
      .contains("replaces our follow-up advice dated Wednesday, March 17")
    expect due_on("2027-06-16").is_empty()
  })
}

test "advice holds if it's dated on its job's last day, and not if it's only sent by then"
    with scenarios {
  var files =
    two_houses("lead", "copper", "copper", ["J1,done,2027-06-14,2027-06-15,branch12; branch14,"])
  with_files(files, () => {
    write_sent([
      SentRow {
        ..to_ada("follow-up advice", "2027-03-17"),
        sent: each("2027-03-17", "2027-06-16"),
        planned: "no",
      },
      SentRow {
        ..to_ben("follow-up advice", "2027-06-15"),
        first_day: "2027-06-14",
        last_day: "2027-06-14",
        planned: "no",
      },
    ])
    expect run_command("write in --out out --today 2027-06-16")
      == CommandResult { stdout: "2027-06-16-letters.html: 1 letter\n" }
    expect written("2027-06-16-letters.html").contains("Ada Okafor")
  })
}
