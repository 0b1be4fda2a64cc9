// These tests run the real main on a simulated machine.
import server/scenarios { CommandResult, read_file, remove_file, run_command, write_file }
import ./example { example_files }
import ./loading { Files }
import ./mailbox { Letter, Records, Step, is_notice_due, may_be_misled }
import ./scenes/commands {
  due_on, lead_warning, mail_packs, pages_in, plan_on, send, with_example, with_files,
  write_example, write_on, write_records, written,
}
import ./scenes/houses { ada_and_ben, two_houses }
import ./scenes/sent_rows {
  SentRow, first_forms, sent_rows, sort_sent_by, to_ada, to_ben, write_sent,
}

const example_plan: Str = embed "../test/example-plan.txt"

test "plan lists the example's notices" with scenarios {
  with_example(() => {
    expect plan_on("2027-01-08") == CommandResult { stdout: example_plan }
  })
}

test "a notice whose day has passed is dated today, with a warning" with scenarios {
  with_example(() => {
    expect run_command("plan in --today 2027-01-11 --job oak-1") == CommandResult {
      stdout: """
        OAK-1 (done), 2027-01-06 to 2027-01-07
          2027-01-11  follow-up advice  Dee Walsh, 3 Oak Ave (late)
          2027-01-11  follow-up advice  Jo Park, 5 Oak Ave (late)

        """,
      stderr: "warning: OAK-1: follow-up advice is late for 2 recipients, unless already sent\n",
    }
  })
}

test "--job can be repeated, and naming a job twice doesn't double its mail" with scenarios {
  with_example(() => {
    write_file(
      "in/jobs.csv",
      example_files().jobs + "ELM-2,planned,2027-04-01,2027-04-01,,,elm-18\n",
    )
    expect run_command("plan in --today 2027-01-08 --job elm-1 --job OAK-1 --job ELM-1")
      == CommandResult { stdout: example_plan }
  })
}

test "without --today, the plan starts from the machine's date" with scenarios {
  with_example(() => {
    expect run_command("plan in") == plan_on("{time.date(Clock.now())}")
  })
}

test "a run with only closed jobs says so" with scenarios {
  with_example(() => {
    write_file("in/sections.csv", example_files().sections.replace(",lead,", ",copper,"))
    write_file(
      "in/jobs.csv",
      example_files().jobs.replace("planned", "done").replace("done", "closed"),
    )
    expect plan_on("2027-04-01") == CommandResult { stdout: "There are no open jobs.\n" }
  })
}

test "a name can't send commands to the terminal" with scenarios {
  with_example(() => {
    write_file("in/homes.csv", example_files().homes.replace("Jo Park", "Jo\u{1b}[2JPark"))
    listing = plan_on("2027-01-08").stdout
    expect listing.contains("[2JPark, 5 Oak Ave") and not listing.contains("\u{1b}")
  })
}

test "a mistake in the records writes no packs, even if it's in another job" with scenarios {
  with_example(() => {
    write_file("in/jobs.csv", example_files().jobs.replace("elm-12", "elm-21"))
    expect run_command("{write_example} --job OAK-1").exit_code == 1
    expect read_file("out/mailing-list.csv") is none
  })
}

test "a mistake in the records exits with 1" with scenarios {
  with_example(() => {
    write_file("in/jobs.csv", example_files().jobs.replace("elm-12", "elm-21"))
    expect plan_on("2027-01-08") == CommandResult {
      exit_code: 1,
      stderr: "jobs.csv:3: replace: \"elm-21\" isn't in sections.csv\n",
    }
  })
}

test "an unknown job or a missing file exits with 2" with scenarios {
  with_example(() => {
    expect run_command("plan in --today 2027-01-08 --job ASH-1")
      == CommandResult { exit_code: 2, stderr: "notice-packs: jobs.csv has no job ASH-1\n" }

    remove_file("in/homes.csv")
    expect run_command("plan in") == CommandResult {
      exit_code: 2,
      stderr: "notice-packs: \"in/homes.csv\": no such file or folder\n",
    }
  })
}

test "a job that moves back and forth in one day has each notice recorded" with scenarios {
  with_files(ada_and_ben(), () => {
    mail_packs("2027-01-08", "first", ["2027-02-15-letters"])
    for at, last_day in ["03-16", "03-17", "03-16", "03-17"] {
      write_file("in/jobs.csv", ada_and_ben().jobs.replace("03-16", last_day))
      write_on("2027-03-08", "out{at}")
      expect send("out{at}/2027-03-08-letters.html", "2027-03-08").stdout == "Recorded 2 notices.\n"
      expect not due_on("2027-03-08").any(line => line.contains("shutoff"))
    }

    expect send("out0/2027-03-08-letters.html", "2027-03-08").stdout == "Recorded 0 notices.\n"
  })
}

test "a stale pack that goes out after a fresh one has to be replaced, however the rows are sorted"
    with scenarios {
  with_files(ada_and_ben(), () => {
    mail_packs("2027-01-08", "stale", ["2027-02-15-letters"])
    write_file("in/jobs.csv", ada_and_ben().jobs.replace("03-16", "03-17"))
    mail_packs("2027-03-01", "fresh", ["2027-03-08-letters"])
    expect send("stale/2027-03-08-letters.html", "2027-03-09").stdout == "Recorded 2 notices.\n"
    if each(false, true) { write_sent(sent_rows().reversed()) }

    expect due_on("2027-03-09").count(line => line.starts_with("2027-03-09 shutoff")) == 2
  })
}

test "a home that's dropped from a job and put back in one day is warned again, once"
    with scenarios {
  var files = ada_and_ben()
  files.rules = files.rules.replace("hanger_days = 3", "hanger_days = 7\nneighbor_distance = 2")
  warnings = ["2027-03-08-letters", "2027-03-08-hangers"]
  with_files(files, () => {
    mail_packs("2027-03-08", "first", warnings)
    write_file("in/jobs.csv", files.jobs.replace("shared; ", ""))
    expect due_on("2027-03-08").has("2027-03-08 neighbor notice Ben Reyes, 14 Elm St")
    mail_packs("2027-03-08", "dropped", warnings[..1])

    write_records(files)
    mail_packs("2027-03-08", "out", warnings)
    for (pack, title) in [("letters", "shutoff notice"), ("hangers", "door hanger")] {
      [page] = pages_in("2027-03-08-{pack}.html") else panic("only Ben is warned again")
      expect page.contains("14 Elm St")
      expect page.contains("This replaces our {title} dated Monday, March 8, 2027.")
    }

    expect due_on("2027-03-08").all(line => line.contains("follow-up advice"))
  })
}

test "sorting sent.csv doesn't hide that a day's notices were replaced" with scenarios {
  jobs = example_files().jobs
  with_example(() => {
    mail_packs("2027-01-08", "first", [
      "2027-01-08-letters", "2027-01-29-letters", "2027-03-01-letters",
    ])
    write_file("in/jobs.csv", jobs.replace("03-15,2027-03-16", "03-12,2027-03-12"))
    mail_packs("2027-03-01", "moved", ["2027-03-01-letters"])
    sort_sent_by(row => row.first_day, each(false, true))
    expect not due_on("2027-03-02").any(line => line.contains(" notice "))

    write_file("in/jobs.csv", jobs)
    due = due_on("2027-03-02")
    expect ["shutoff", "landlord", "neighbor"].map(kind => due.count(line => line.contains(kind)))
      == [5, 1, 2]
  })
}

test "sorting sent.csv doesn't hide whether a shutoff notice or a neighbor notice came last"
    with scenarios {
  var files = ada_and_ben()
  files.rules += "\nneighbor_distance = 2"
  is_descending = each(false, true)
  with_files(files, () => {
    mail_packs("2027-03-08", "first", ["2027-03-08-letters"])
    write_file("in/jobs.csv", files.jobs.replace("shared; ", ""))
    mail_packs("2027-03-08", "dropped", ["2027-03-08-letters"])
    write_records(files)
    sort_sent_by(row => row.notice, is_descending)
    expect due_on("2027-03-08").filter(line => line.contains("shutoff"))
      == ["2027-03-08 shutoff notice Ben Reyes, 14 Elm St"]

    mail_packs("2027-03-08", "again", ["2027-03-08-letters"])
    sort_sent_by(row => row.notice, is_descending)
    expect not due_on("2027-03-08").any(line => line.contains("shutoff"))
  })
}

test "in an older sent.csv, a replacement follows what it replaces" with scenarios {
  files = ada_and_ben()
  with_files(files, () => {
    notices = [to_ben("shutoff notice", "2027-03-01"), to_ada("shutoff notice", "2027-03-01")]
    replacements = notices.map(it => SentRow {
      ..it,
      edition: 2,
      first_day: "2027-03-12",
      last_day: "2027-03-12",
    })

    write_sent(replacements + first_forms() + notices)
    expect plan_on("2027-03-02") == CommandResult {
      stdout: """
        J1 (planned), 2027-03-15 to 2027-03-16
          2027-03-02  shutoff notice    Ben Reyes, 14 Elm St
          2027-03-02  shutoff notice    Ada Okafor, 12 Elm St
          2027-03-12  door hanger       Ben Reyes, 14 Elm St
          2027-03-12  door hanger       Ada Okafor, 12 Elm St
          2027-03-17  follow-up advice  Ben Reyes, 14 Elm St
          2027-03-17  follow-up advice  Ada Okafor, 12 Elm St

        """,
    }

    write_file("in/jobs.csv", files.jobs.replace("03-15,2027-03-16", "03-12,2027-03-12"))
    expect plan_on("2027-03-02") == CommandResult {
      stdout: """
        J1 (planned), 2027-03-12 to 2027-03-12
          2027-03-09  door hanger       Ben Reyes, 14 Elm St
          2027-03-09  door hanger       Ada Okafor, 12 Elm St
          2027-03-15  follow-up advice  Ben Reyes, 14 Elm St
          2027-03-15  follow-up advice  Ada Okafor, 12 Elm St

        """,
    }
  })
}

test "a neighbor notice that an older sent.csv can't place counts as later, until a new notice goes"
    with scenarios {
  with_files(ada_and_ben(), () => {
    write_sent(
      first_forms() + [
        to_ben("neighbor notice", "2027-03-08"),
        SentRow { ..to_ben("shutoff notice", "2027-03-08"), edition: each(1, 2) },
        to_ada("shutoff notice", "2027-03-08"),
      ]
    )
    expect plan_on("2027-03-09") == CommandResult {
      stdout: """
        J1 (planned), 2027-03-15 to 2027-03-16
          2027-03-09  shutoff notice    Ben Reyes, 14 Elm St (late)
          2027-03-12  door hanger       Ben Reyes, 14 Elm St
          2027-03-12  door hanger       Ada Okafor, 12 Elm St
          2027-03-17  follow-up advice  Ben Reyes, 14 Elm St
          2027-03-17  follow-up advice  Ada Okafor, 12 Elm St

        """,
      stderr: "warning: J1: shutoff notice is late for 1 recipient, unless already sent\n",
    }

    mail_packs("2027-03-08", "again", ["2027-03-08-letters"])
    expect not due_on("2027-03-08").any(line => line.contains("shutoff"))
  })
}

// Ben's house, beside a job that replaces Ada's pipe.
fn files_for(records: Records) -> Files {
  last_day = if records.takes_longer { "2027-03-17" } else { "2027-03-16" }
  cut = if records.loses_water { "shared" } else { "" }
  var files = two_houses("copper", "lead", if records.has_lead { "lead" } else { "copper" }, [
    "{records.job()},planned,2027-03-15,{last_day},branch12,{cut}",
  ])
  files.rules += "\nneighbor_distance = 2"
  if not records.is_named { files.homes = files.homes.replace("Ben Reyes", "") }
  files
}

fn rows_for_ben() -> Int { sent_rows().count(row => row.address == "14 Elm St") }

test "a notice or a warning is due if any order that the mail could have gone in calls for it" (
  start: Records,
  steps: [Step; 6],
) with scenarios {
  set_time_limit(120s)
  with_files(files_for(start), () => {
    var records = start, day = 8, packs = List<(Text, Letter)>(), letters = List<Letter>()
    for at, step in steps {
      for change in step.changes {
        if change is some(it) { records.apply(it) }
      }

      today = "2027-03-{day.zero_pad(2)}"
      pack = "{today}-letters.html"
      write_records(files_for(records))
      unsorted = run_command("write in --out unsorted{at} --today {today}")
      sort_sent_by(row => row.cells()[step.sorts_by], is_descending: at % 2 == 0)
      expect run_command("write in --out out{at} --today {today}") == unsorted
      expect read_file("out{at}/{pack}") == read_file("unsorted{at}/{pack}")

      is_due = written("mailing-list.csv", "out{at}")
        .lines()
        .any(row => row.contains(records.title()) and row.contains("14 Elm St"))
      expect is_due == is_notice_due(letters, records)
      expect unsorted.stderr.count("lead-free") == Int(may_be_misled(letters, records))
      if is_due {
        packs.push(("out{at}/{pack}", Letter { from: records, written: at }))
      }

      if step.mails is some(age) and packs.get(packs.size - 1 - age) is some((path, letter)) {
        // `sent` skips a letter that it has recorded before.
        before = rows_for_ben()
        expect send(path, today).exit_code == 0
        if rows_for_ben() > before { letters.push(Letter { ..letter, recorded: at, day }) }
      }

      if step.pause == 3 { day += 1 }
    }
  })
}

test "each row of sent.csv gives the rounds in which it was written and recorded" with scenarios {
  with_files(ada_and_ben(), () => {
    write_sent(first_forms())
    mail_packs("2027-03-01", "first", ["2027-03-08-letters", "2027-03-12-hangers"])
    mail_packs("2027-03-12", "second", ["2027-03-17-letters"])
    expect sent_rows().map(row => row.written_in_round) == [none, none, 2, 2, 2, 2, 4, 4]
    expect sent_rows().map(row => row.recorded_in_round) == [1, 1, 2, 2, 3, 3, 4, 4]
  })
}

test "a pack from before there were rounds can still be recorded" with scenarios {
  with_example(() => {
    write_file(
      "out/2027-03-01-letters.html",
      """
        <section></section>
        <!-- notice gtE9iUuDGQUrCLdXARmOUYrLBfYJYQpQO5U+hm0LmLO5CPKs/lA4IGEubS4gdG8gNCBwLm0uYIM5Bd8whoxQMTYgRWxtIFN0LCBBcHQgMUlTYW0gSWRyaXNPQWxkZXIsIE9IIDQ0MDAxwJsaGZxRGZ1RAUBFRUxNLTEAGY5R -->
        """,
    )
    expect send("out/2027-03-01-letters.html", "2027-03-01").stdout == "Recorded 1 notice.\n"
    expect sent_rows().map(row => (row.written_in_round, row.recorded_in_round)) == [(0, 1)]
    expect not due_on("2027-03-01").any(line => line.contains("shutoff notice Sam Idris"))
  })
}

test "a stale pack that's recorded on the same day as a replacement is replaced too"
    with scenarios {
  files = ada_and_ben()
  with_files(files, () => {
    write_sent(first_forms())
    write_on("2027-03-08", "stale")
    write_file("in/jobs.csv", files.jobs.replace("03-16", "03-17"))
    mail_packs("2027-03-08", "first", ["2027-03-08-letters"])
    write_file("in/jobs.csv", files.jobs.replace("03-16", "03-18"))
    write_on("2027-03-08", "fresh")
    for out in each(["stale", "fresh"], ["fresh", "stale"]) {
      expect send("{out}/2027-03-08-letters.html", "2027-03-08").stdout == "Recorded 2 notices.\n"
    }

    expect due_on("2027-03-08").count(line => line.contains("shutoff")) == 2
    mail_packs("2027-03-08", "last", ["2027-03-08-letters"])
    expect not due_on("2027-03-08").any(line => line.contains("shutoff"))
  })
}

test "of notices that can't be placed, a replacement names the latest that no longer holds"
    with scenarios {
  rows = [("03-01", "03-17"), ("03-02", "03-18"), ("03-03", "03-16")].map(((dated, last_day)) => {
    SentRow {
      ..to_ben("shutoff notice", "2027-03-04"),
      dated: "2027-{dated}",
      last_day: "2027-{last_day}",
    }
  })

  with_files(ada_and_ben(), () => {
    write_sent(first_forms() + each(rows, rows.reversed()))
    write_on("2027-03-05")
    expect written("2027-03-05-letters.html").contains("shutoff notice dated Tuesday, March 2,")
  })
}

fn wrong_advice() -> SentRow {
  SentRow { ..to_ada("follow-up advice", "2027-03-17"), planned: "no", said_lead_free: "yes" }
}

// A notice to the same home as `wrong_advice`, with its address spelled another way.
fn to_same_home(notice: Str, day: Str) -> SentRow {
  SentRow { ..to_ada(notice, day), address: "12 elm st.", city: "ALDER", planned: "no" }
}

test "the office is told of a wrong lead-free after its job is closed, in the order of homes.csv"
    with scenarios {
  var files = two_houses("copper", "copper", "copper", [
    "J1,closed,2027-03-15,2027-03-16,shared; branch12; branch14,",
  ])
  files.sections = files.sections.replace("iron", "lead")
  with_files(files, () => {
    write_sent([
      SentRow { ..wrong_advice(), name: "Ben Reyes", address: "14 Elm St" },
      wrong_advice(),
    ])
    expect run_command("{each("plan in", "write in --out out")} --today 2027-04-01")
      == CommandResult {
        stdout: "There are no open jobs.\n",
        stderr: lead_warning("12 Elm St, Alder") + lead_warning("14 Elm St, Alder"),
      }
  })
}

test "the office is told of a wrong lead-free after a correction takes the home out of its job"
    with scenarios {
  var files = two_houses("lead", "copper", "lead", ["J1,done,2027-03-15,2027-03-16,branch12,"])
  files.sections = files.sections.replace("branch12,shared", "branch12,main")
  files.homes = files.homes.replace("branch12", "shared")
  with_files(files, () => {
    write_sent([wrong_advice()])
    expect plan_on("2027-03-18") == CommandResult {
      stdout: "J1 (done), 2027-03-15 to 2027-03-16\n",
      stderr: "warning: J1: no home on record gets its water through branch12\n"
        + lead_warning("12 Elm St, Alder"),
    }
  })
}

test "the lead-free warning outlasts --job and a replacement that's due, and is on no page"
    with scenarios {
  var files = example_files()
  files.homes = files.homes.replace("11,Elm St,,", "11,Elm St,Apt 1,")
  files.jobs = files.jobs.replace("elm-tap; elm-shared; elm-12", "elm-11")
  warning = lead_warning("11 Elm St, Apt 1, Alder, OH 44001")
  with_files(files, () => {
    mail_packs("2027-01-08", "first", [
      "2027-01-08-letters", "2027-01-29-letters", "2027-03-01-letters",
    ])
    expect plan_on("2027-03-01").stderr == ""

    write_file(
      "in/sections.csv",
      files.sections.replace("elm-main,source,iron", "elm-main,source,"),
    )
    expect run_command("plan in --today 2027-03-01 --job OAK-1").stderr == warning
    expect run_command("write in --out out --today 2027-03-01").stderr == warning
    expect not written("2027-03-15-crew.html").contains("lead-free")

    expect send("out/2027-03-01-letters.html", "2027-03-01")
      == CommandResult { stdout: "Recorded 1 notice.\n" }
    expect plan_on("2027-03-01").stderr == ""
  })
}

test "only a shutoff notice or advice that's known to be later ends the lead-free warning"
    with scenarios {
  (day, job, notice, name, edition, said_lead_free, warns) = each(
    ("2027-03-18", "J2", "shutoff notice", "Lee Chan", 1, "no", false),
    ("2027-03-18", "J2", "follow-up advice", "Lee Chan", 1, "no", false),
    ("2027-03-18", "J2", "shutoff notice", "Lee Chan", 1, "yes", true),
    ("2027-03-18", "J1", "door hanger", "Ada Okafor", 1, "no", true),
    ("2027-03-18", "J1", "neighbor notice", "Ada Okafor", 1, "no", true),
    ("2027-03-16", "J1", "follow-up advice", "Ada Okafor", 2, "no", true),
    ("2027-03-17", "J1", "follow-up advice", "Ada Okafor", 2, "no", false),
    ("2027-03-17", "J1", "follow-up advice", "Ada Okafor", 1, "no", true),
    ("2027-03-17", "J1", "follow-up advice", "Lee Chan", 2, "no", true),
    ("2027-03-17", "J1", "shutoff notice", "Ada Okafor", 2, "no", true),
    ("2027-03-17", "J2", "follow-up advice", "Ada Okafor", 2, "no", true),
  )
  other = SentRow { ..to_same_home(notice, day), job, name, edition, said_lead_free }
  with_files(two_houses("lead", "lead", "lead", []), () => {
    for in_order in [[wrong_advice(), other], [other, wrong_advice()]] {
      write_sent(in_order)
      expect plan_on("2027-04-01").stderr
        == if warns { lead_warning("12 Elm St, Alder") } else { "" }
    }
  })
}

test "the lead-free warning ends with a later replacement to another name, or a corrected cell"
    with scenarios {
  with_files(two_houses("lead", "lead", "lead", []), () => {
    advice = to_same_home("follow-up advice", "2027-03-17")
    wrong = SentRow { ..advice, edition: 2, said_lead_free: "yes" }
    write_sent([wrong])
    expect plan_on("2027-04-01").stderr == lead_warning("12 Elm St, Alder")

    write_sent([SentRow { ..advice, name: "Lee Chan", edition: 3 }, wrong])
    expect plan_on("2027-04-01").stderr == ""

    write_sent([SentRow { ..wrong, said_lead_free: "no" }])
    expect plan_on("2027-04-01").stderr == ""
  })
}
