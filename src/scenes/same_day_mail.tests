// Which of a day's notices counts as the last, however sent.csv is sorted.
import server/scenarios { CommandResult, read_file, run_command, write_file }
import ../example { example_files }
import ../loading { Files }
import ../mailbox { Letter, Records, Step, is_notice_due, may_be_misled }
import ./commands {
  due_on, mail_packs, pages_in, plan_on, send, with_example, with_files, write_on, write_records,
  written,
}
import ./houses { ada_and_ben, two_houses }
import ./sent_rows {
  SentRow, delete_sent_rows, first_forms, form_to_ada, form_to_ben, sent_file_text, sent_rows,
  sort_sent_by, to_ada, to_ben, write_sent,
}

test "each row of sent.csv gives the rounds in which it was written and recorded" with scenarios {
  with_files(ada_and_ben(), () => {
    write_sent(first_forms())
    mail_packs("2027-03-01", "first", ["2027-03-08-letters", "2027-03-12-hangers"])
    mail_packs("2027-03-12", "second", ["2027-03-17-letters"])
    expect sent_rows().map(row => row.written_in_round) == [none, none, 2, 2, 2, 2, 4, 4]
    expect sent_rows().map(row => row.recorded_in_round) == [1, 1, 2, 2, 3, 3, 4, 4]
  })
}

test "a notice follows another of its day only if it was written after that was recorded"
    with scenarios {
  var files = ada_and_ben()
  files.jobs = files.jobs.replace("; branch12", "")
  with_files(files, () => {
    write_sent([
      to_ada("shutoff notice", "2027-03-08").in_rounds(written: 3, recorded: 3),
      to_ada("neighbor notice", "2027-03-08").in_rounds(written: 2, recorded: 2),
      to_ben("neighbor notice", "2027-03-08").in_rounds(written: 2, recorded: 2),
      to_ben("shutoff notice", "2027-03-08").in_rounds(written: 2, recorded: 4),
      form_to_ada("2027-02-15", "replace shared").in_rounds(written: 1, recorded: 1),
      form_to_ben("2027-02-15", "replace shared").in_rounds(written: 1, recorded: 1),
    ])
    expect due_on("2027-03-08") == [
      "2027-03-08 shutoff notice Ben Reyes, 14 Elm St",
      "2027-03-12 door hanger Ben Reyes, 14 Elm St",
      "2027-03-12 door hanger Ada Okafor, 12 Elm St",
      "2027-03-17 follow-up advice Ben Reyes, 14 Elm St",
      "2027-03-17 follow-up advice Ada Okafor, 12 Elm St",
    ]
  })
}

test "a job that moves back and forth in one day has each notice recorded" with scenarios {
  with_files(ada_and_ben(), () => {
    mail_packs("2027-01-08", "first", ["2027-02-15-letters"])
    for at, last_day in ["03-16", "03-17", "03-16", "03-17"] {
      write_file("in/jobs.csv", ada_and_ben().jobs.replace("03-16", last_day))
      write_on("2027-03-08", "out{at}")
      expect send("out{at}/2027-03-08-letters.html", "2027-03-08").stdout == "Recorded 2 notices.\n"
      expect not due_on("2027-03-08").any(line => line.contains("shutoff"))
    }

    expect send("out0/2027-03-08-letters.html", "2027-03-08").stdout == "Recorded 0 notices.\n"
  })
}

test "a home that's dropped from a job and put back in one day is warned again, once"
    with scenarios {
  var files = ada_and_ben()
  files.rules = files.rules.replace("hanger_days = 3", "hanger_days = 7\nneighbor_distance = 2")
  warnings = ["2027-03-08-letters", "2027-03-08-hangers"]
  with_files(files, () => {
    mail_packs("2027-03-08", "first", warnings)
    write_file("in/jobs.csv", files.jobs.replace("shared; ", ""))
    expect due_on("2027-03-08").has("2027-03-08 neighbor notice Ben Reyes, 14 Elm St")
    mail_packs("2027-03-08", "dropped", warnings[..1])

    write_records(files)
    mail_packs("2027-03-08", "out", warnings)
    for (pack, title) in [("letters", "shutoff notice"), ("hangers", "door hanger")] {
      [page] = pages_in("2027-03-08-{pack}.html") else panic("only Ben is warned again")
      expect page.contains("14 Elm St")
      expect page.contains("This replaces our {title} dated Monday, March 8, 2027.")
    }

    expect due_on("2027-03-08").all(line => line.contains("follow-up advice"))
  })
}

test "a stale pack that goes out after a fresh one has to be replaced, however the rows are sorted"
    with scenarios {
  with_files(ada_and_ben(), () => {
    mail_packs("2027-01-08", "stale", ["2027-02-15-letters"])
    write_file("in/jobs.csv", ada_and_ben().jobs.replace("03-16", "03-17"))
    mail_packs("2027-03-01", "fresh", ["2027-03-08-letters"])
    expect send("stale/2027-03-08-letters.html", "2027-03-09").stdout == "Recorded 2 notices.\n"
    if each(false, true) { write_sent(sent_rows().reversed()) }

    expect due_on("2027-03-09").count(line => line.starts_with("2027-03-09 shutoff")) == 2
  })
}

test "a stale pack that's recorded on the same day as a replacement is replaced too"
    with scenarios {
  files = ada_and_ben()
  with_files(files, () => {
    write_sent(first_forms())
    write_on("2027-03-08", "stale")
    write_file("in/jobs.csv", files.jobs.replace("03-16", "03-17"))
    mail_packs("2027-03-08", "first", ["2027-03-08-letters"])
    write_file("in/jobs.csv", files.jobs.replace("03-16", "03-18"))
    write_on("2027-03-08", "fresh")
    for out in each(["stale", "fresh"], ["fresh", "stale"]) {
      expect send("{out}/2027-03-08-letters.html", "2027-03-08").stdout == "Recorded 2 notices.\n"
    }

    expect due_on("2027-03-08").count(line => line.contains("shutoff")) == 2
    mail_packs("2027-03-08", "last", ["2027-03-08-letters"])
    expect not due_on("2027-03-08").any(line => line.contains("shutoff"))
  })
}

test "sorting sent.csv doesn't hide that a day's notices were replaced" with scenarios {
  jobs = example_files().jobs
  with_example(() => {
    mail_packs("2027-01-08", "first", [
      "2027-01-08-letters", "2027-01-29-letters", "2027-03-01-letters",
    ])
    write_file("in/jobs.csv", jobs.replace("03-15,2027-03-16", "03-12,2027-03-12"))
    mail_packs("2027-03-01", "moved", ["2027-03-01-letters"])
    sort_sent_by(row => row.first_day, each(false, true))
    expect not due_on("2027-03-02").any(line => line.contains(" notice "))

    write_file("in/jobs.csv", jobs)
    due = due_on("2027-03-02")
    expect ["shutoff", "landlord", "neighbor"].map(kind => due.count(line => line.contains(kind)))
      == [5, 1, 2]
  })
}

test "sorting sent.csv doesn't hide whether a shutoff notice or a neighbor notice came last"
    with scenarios {
  var files = ada_and_ben()
  files.rules += "\nneighbor_distance = 2"
  is_descending = each(false, true)
  with_files(files, () => {
    mail_packs("2027-03-08", "first", ["2027-03-08-letters"])
    write_file("in/jobs.csv", files.jobs.replace("shared; ", ""))
    mail_packs("2027-03-08", "dropped", ["2027-03-08-letters"])
    write_records(files)
    sort_sent_by(row => row.notice, is_descending)
    expect due_on("2027-03-08").filter(line => line.contains("shutoff"))
      == ["2027-03-08 shutoff notice Ben Reyes, 14 Elm St"]

    mail_packs("2027-03-08", "again", ["2027-03-08-letters"])
    sort_sent_by(row => row.notice, is_descending)
    expect not due_on("2027-03-08").any(line => line.contains("shutoff"))
  })
}

test "a notice still counts if deleted rows put it in a lower round than it was written in"
    with scenarios {
  with_files(ada_and_ben(), () => {
    mail_packs("2027-01-08", "first", ["2027-02-15-letters"])
    write_on("2027-03-08")
    delete_sent_rows(_ => true)
    expect send("out/2027-03-08-letters.html", "2027-03-08").exit_code == 0
    expect sent_rows().map(row => (row.written_in_round, row.recorded_in_round)) == [(2, 1), (2, 1)]
    expect not due_on("2027-03-08").any(line => line.contains("shutoff"))
  })
}

test "sent gives the last round to a row whose own has a spreadsheet's mark" with scenarios {
  with_files(ada_and_ben(), () => {
    write_sent([
      to_ada("shutoff notice", "2027-03-08").in_rounds(written: 1, recorded: 7),
      to_ben("shutoff notice", "2027-03-08").in_rounds(written: 1, recorded: 9),
    ])
    write_file("in/sent.csv", sent_file_text().replace(",7\n", ",'007\n"))
    mail_packs("2027-03-12", "out", ["2027-03-12-hangers"])
    expect sent_rows().map(row => row.recorded_in_round) == [9, 9, 10, 10]
  })
}

test "a pack from before there were rounds can still be recorded" with scenarios {
  with_example(() => {
    write_file(
      "out/2027-03-01-letters.html",
      """
        <section></section>
        <!-- notice gtE9iUuDGQUrCLdXARmOUYrLBfYJYQpQO5U+hm0LmLO5CPKs/lA4IGEubS4gdG8gNCBwLm0uYIM5Bd8whoxQMTYgRWxtIFN0LCBBcHQgMUlTYW0gSWRyaXNPQWxkZXIsIE9IIDQ0MDAxwJsaGZxRGZ1RAUBFRUxNLTEAGY5R -->
        """,
    )
    expect send("out/2027-03-01-letters.html", "2027-03-01").stdout == "Recorded 1 notice.\n"
    expect sent_rows().map(row => (row.written_in_round, row.recorded_in_round)) == [(0, 1)]
    expect not due_on("2027-03-01").any(line => line.contains("shutoff notice Sam Idris"))
  })
}

test "in an older sent.csv, a replacement follows what it replaces" with scenarios {
  files = ada_and_ben()
  with_files(files, () => {
    notices = [to_ben("shutoff notice", "2027-03-01"), to_ada("shutoff notice", "2027-03-01")]
    replacements = notices.map(it => SentRow {
      ..it,
      edition: 2,
      first_day: "2027-03-12",
      last_day: "2027-03-12",
    })

    write_sent(replacements + first_forms() + notices)
    expect plan_on("2027-03-02") == CommandResult {
      stdout: """
        J1 (planned), 2027-03-15 to 2027-03-16
          2027-03-02  shutoff notice    Ben Reyes, 14 Elm St
          2027-03-02  shutoff notice    Ada Okafor, 12 Elm St
          2027-03-12  door hanger       Ben Reyes, 14 Elm St
          2027-03-12  door hanger       Ada Okafor, 12 Elm St
          2027-03-17  follow-up advice  Ben Reyes, 14 Elm St
          2027-03-17  follow-up advice  Ada Okafor, 12 Elm St

        """,
    }

    write_file("in/jobs.csv", files.jobs.replace("03-15,2027-03-16", "03-12,2027-03-12"))
    expect plan_on("2027-03-02") == CommandResult {
      stdout: """
        J1 (planned), 2027-03-12 to 2027-03-12
          2027-03-09  door hanger       Ben Reyes, 14 Elm St
          2027-03-09  door hanger       Ada Okafor, 12 Elm St
          2027-03-15  follow-up advice  Ben Reyes, 14 Elm St
          2027-03-15  follow-up advice  Ada Okafor, 12 Elm St

        """,
    }
  })
}

test "a neighbor notice that an older sent.csv can't place counts as later, until a new notice goes"
    with scenarios {
  with_files(ada_and_ben(), () => {
    write_sent(
      first_forms() + [
        to_ben("neighbor notice", "2027-03-08"),
        SentRow { ..to_ben("shutoff notice", "2027-03-08"), edition: each(1, 2) },
        to_ada("shutoff notice", "2027-03-08"),
      ]
    )
    expect plan_on("2027-03-09") == CommandResult {
      stdout: """
        J1 (planned), 2027-03-15 to 2027-03-16
          2027-03-09  shutoff notice    Ben Reyes, 14 Elm St (late)
          2027-03-12  door hanger       Ben Reyes, 14 Elm St
          2027-03-12  door hanger       Ada Okafor, 12 Elm St
          2027-03-17  follow-up advice  Ben Reyes, 14 Elm St
          2027-03-17  follow-up advice  Ada Okafor, 12 Elm St

        """,
      stderr: "warning: J1: shutoff notice is late for 1 recipient, unless already sent\n",
    }

    mail_packs("2027-03-08", "again", ["2027-03-08-letters"])
    expect not due_on("2027-03-08").any(line => line.contains("shutoff"))
  })
}

test "of notices that can't be placed, a replacement names the latest that no longer holds"
    with scenarios {
  rows = [("03-01", "03-17"), ("03-02", "03-18"), ("03-03", "03-16")].map(((dated, last_day)) => {
    SentRow {
      ..to_ben("shutoff notice", "2027-03-04"),
      dated: "2027-{dated}",
      last_day: "2027-{last_day}",
    }
  })

  with_files(ada_and_ben(), () => {
    write_sent(first_forms() + each(rows, rows.reversed()))
    write_on("2027-03-05")
    expect written("2027-03-05-letters.html").contains("shutoff notice dated Tuesday, March 2,")
  })
}

// Ben's house, beside a job that replaces Ada's pipe.
fn files_for(records: Records) -> Files {
  last_day = if records.takes_longer { "2027-03-17" } else { "2027-03-16" }
  cut = if records.loses_water { "shared" } else { "" }
  var files = two_houses("copper", "lead", if records.has_lead { "lead" } else { "copper" }, [
    "{records.job()},planned,2027-03-15,{last_day},branch12,{cut}",
  ])
  files.rules += "\nneighbor_distance = 2"
  if not records.is_named { files.homes = files.homes.replace("Ben Reyes", "") }
  files
}

fn rows_for_ben() -> Int { sent_rows().count(row => row.address == "14 Elm St") }

test "a notice or a warning is due if any order that the mail could have gone in calls for it" (
  start: Records,
  steps: [Step; 6],
) with scenarios {
  set_time_limit(120s)
  with_files(files_for(start), () => {
    var records = start, day = 8, packs = List<(Text, Letter)>(), letters = List<Letter>()
    for at, step in steps {
      for change in step.changes {
        if change is some(it) { records.apply(it) }
      }

      today = "2027-03-{day.zero_pad(2)}"
      pack = "{today}-letters.html"
      write_records(files_for(records))
      unsorted = run_command("write in --out unsorted{at} --today {today}")
      sort_sent_by(row => row.cells()[step.sorts_by], is_descending: at % 2 == 0)
      expect run_command("write in --out out{at} --today {today}") == unsorted
      expect read_file("out{at}/{pack}") == read_file("unsorted{at}/{pack}")

      is_due = written("mailing-list.csv", "out{at}")
        .lines()
        .any(row => row.contains(records.title()) and row.contains("14 Elm St"))
      expect is_due == is_notice_due(letters, records)
      expect unsorted.stderr.count("lead-free") == Int(may_be_misled(letters, records))
      if is_due {
        packs.push(("out{at}/{pack}", Letter { from: records, written: at }))
      }

      if step.mails is some(age) and packs.get(packs.size - 1 - age) is some((path, letter)) {
        // `sent` skips a letter that it has recorded before.
        before = rows_for_ben()
        expect send(path, today).exit_code == 0
        if rows_for_ben() > before { letters.push(Letter { ..letter, recorded: at, day }) }
      }

      if step.pause == 3 { day += 1 }
    }
  })
}
