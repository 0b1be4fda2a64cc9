// What answers.csv says of each owner, and what the office and the crew are told of it.
import server/scenarios { CommandResult, run_command, write_file }
import ../example { example_files, visible_text }
import ./commands {
  mail_packs, pages_in, plan_on, send, with_example, with_files, write_answers, write_on,
  write_records, written,
}
import ./houses { ada_and_ben, example_without }
import ./sent_rows { SentRow, delete_sent_rows, first_forms, form_to_ada, form_to_ben, write_sent }

fn standings_on(today: Str) -> List<Text> {
  outcome = plan_on(today)
  expect outcome.exit_code == 0
  outcome.stdout.lines().filter(line => line.contains(": ")).map(line => copy line.trim())
}

test "plan ends a planned job with each owner who is asked, in the order of owners.csv"
    with scenarios {
  with_example(() => {
    write_file(
      "in/jobs.csv",
      example_files().jobs.replace("elm-tap; elm-shared; elm-12", "elm-16; elm-shared; elm-12"),
    )
    mail_packs("2027-01-08", "first", ["2027-01-29-letters"])
    before = plan_on("2027-02-01").stdout
    write_answers([
      "elm-1,BIRCH,2027-01-29,Refused", "ELM-1,birch,2027-01-29,signed",
      "ELM-1,okafor,2027-01-29,signed",
    ])
    expect plan_on("2027-02-01").stdout
      == before
        + "  signed: Ada Okafor\n  waiting: Luis & Marta Reyes\n  refused: Birch Rentals LLC\n"
  })
}

test "a signature counts only while its form bears the owner's name and covers the job"
    with scenarios {
  files = ada_and_ben()
  with_files(files, () => {
    mail_packs("2027-01-08", "first", ["2027-02-15-letters"])
    write_answers(["J1,ada,2027-02-15,signed", "J1,ben,2027-02-15,signed"])
    write_file("in/owners.csv", files.owners.replace("Ada Okafor", "Cy Doe"))
    write_file("in/jobs.csv", files.jobs.replace("branch12", "branch12; branch14"))
    expect standings_on("2027-02-20") == ["waiting: Cy Doe", "waiting: Ben Reyes"]

    // Sending the new forms doesn't make the old signatures count for them.
    mail_packs("2027-02-20", "second", ["2027-02-20-letters"])
    expect standings_on("2027-02-20") == ["waiting: Cy Doe", "waiting: Ben Reyes"]

    write_records(files)
    expect standings_on("2027-02-20") == ["signed: Ada Okafor", "signed: Ben Reyes"]
  })
}

test "a signature for cutting a pipe doesn't cover replacing it" with scenarios {
  var files = ada_and_ben()
  files.jobs = files.jobs.replace("shared; branch12,", ",shared")
  notices = """
      2027-03-08  shutoff notice    Ben Reyes, 14 Elm St
      2027-03-08  shutoff notice    Ada Okafor, 12 Elm St
      2027-03-12  door hanger       Ben Reyes, 14 Elm St
      2027-03-12  door hanger       Ada Okafor, 12 Elm St
      2027-03-17  follow-up advice  Ben Reyes, 14 Elm St
      2027-03-17  follow-up advice  Ada Okafor, 12 Elm St
    """
  with_files(files, () => {
    forms = [form_to_ada("2027-02-15", "cut shared"), form_to_ben("2027-02-15", "cut shared")]
    write_sent(forms.map(form => form.in_rounds(written: 1, recorded: 1)))
    write_answers(["J1,ada,2027-02-15,signed", "J1,ben,2027-02-15,signed"])
    expect plan_on("2027-03-01") == CommandResult {
      stdout: """
        J1 (planned), 2027-03-15 to 2027-03-16
        {notices}
          signed: Ada Okafor
          signed: Ben Reyes

        """,
    }

    write_file("in/jobs.csv", files.jobs.replace(",shared", "shared,"))
    expect plan_on("2027-03-01") == CommandResult {
      stdout: """
        J1 (planned), 2027-03-15 to 2027-03-16
          2027-03-01  consent form      Ada Okafor, 12 Elm St (late)
          2027-03-01  consent form      Ben Reyes, 14 Elm St (late)
        {notices}
          waiting: Ada Okafor
          waiting: Ben Reyes

        """,
      stderr: "warning: J1: consent form is late for 2 recipients, unless already sent\n",
    }
  })
}

test "of two forms with one date, a signature isn't taken to be on the fuller" with scenarios {
  with_files(ada_and_ben(), () => {
    mail_packs("2027-02-15", "first", ["2027-02-15-letters"])
    write_file("in/jobs.csv", ada_and_ben().jobs.replace("branch12", "branch12; branch14"))
    mail_packs("2027-02-15", "second", ["2027-02-15-letters"])
    write_answers(["J1,ben,2027-02-15,signed"])
    expect standings_on("2027-02-20")[1] == "waiting: Ben Reyes"

    delete_sent_rows(row => row.owner == "ben" and row.edition == 1)
    expect standings_on("2027-02-20")[1] == "signed: Ben Reyes"
  })
}

test "a signature on an older form undoes neither a refusal nor a signature" with scenarios {
  var files = ada_and_ben()
  files.jobs = files.jobs.replace("branch12", "branch12; branch14")
  with_files(files, () => {
    fuller = form_to_ben("2027-02-22", "replace shared; replace branch14; enter 14 elm st alder")
    write_sent(first_forms() + [SentRow { ..fuller, edition: 2 }])
    write_answers([
      "J1,ada,2027-02-15,refused", "J1,ada,2027-02-15,signed", "J1,ben,2027-02-22,signed",
      "J1,ben,2027-02-15,signed",
    ])
    expect plan_on("2027-03-01") == CommandResult {
      stdout: """
        J1 (planned), 2027-03-15 to 2027-03-16
          2027-03-08  shutoff notice    Ben Reyes, 14 Elm St
          2027-03-08  shutoff notice    Ada Okafor, 12 Elm St
          2027-03-12  door hanger       Ben Reyes, 14 Elm St
          2027-03-12  door hanger       Ada Okafor, 12 Elm St
          2027-03-17  follow-up advice  Ben Reyes, 14 Elm St
          2027-03-17  follow-up advice  Ada Okafor, 12 Elm St
          refused: Ada Okafor
          signed: Ben Reyes

        """,
      stderr: "warning: J1: Ada Okafor has refused\n",
    }
  })
}

test "a refusal holds the crew back wherever its row is, until it's deleted" with scenarios {
  with_example(() => {
    mail_packs("2027-01-08", "first", ["2027-01-29-letters"])
    signatures = ["okafor", "reyes", "birch"].map(owner => "ELM-1,{owner},2027-01-29,signed")
    var rows = copy signatures
    rows.insert(each(0..=3), "ELM-1,okafor,2027-01-29,refused")
    write_answers(rows)
    write_on("2027-03-01")
    sheet = visible_text(pages_in("2027-03-15-crew.html")[0])
    expect sheet.contains("refused Ada Okafor") and sheet.contains("Do not dig yet")

    write_answers(signatures)
    expect standings_on("2027-03-01")[0] == "signed: Ada Okafor"
  })
}

test "the crew is held back until all have signed, and answers end a job's warnings"
    with scenarios {
  with_files(example_without(["16,Elm St"]), () => {
    mail_packs("2027-01-08", "first", ["2027-01-29-letters"])
    write_answers(["ELM-1,birch,2027-01-29,refused", "ELM-1,okafor,2027-01-29,signed"])
    expect not plan_on("2027-03-01").stderr.contains("has not signed")
    expect run_command("write in --out out --today 2027-03-02 --job ELM-1").stderr.ends_with("""
      warning: ELM-1: no home on record gets its water through elm-16
      warning: ELM-1: Luis & Marta Reyes has not signed
      warning: ELM-1: Birch Rentals LLC has refused

      """)

    sheet = visible_text(pages_in("2027-03-15-crew.html")[0])
    for phrase in [
      "Do not dig yet Crew sheet for job ELM-1",
      "signed Ada Okafor",
      "waiting Luis & Marta Reyes",
      "refused Birch",
    ] {
      expect sheet.contains(phrase)
    }

    write_answers(["okafor", "reyes", "birch"].map(owner => "ELM-1,{owner},2027-01-29,signed"))
    write_on("2027-03-02", "last")
    expect not written("2027-03-15-crew.html", "last").contains("Do not dig")
  })
}

test "every mistake in answers.csv is reported, even in a row that's overruled" with scenarios {
  with_files(ada_and_ben(), () => {
    mail_packs("2027-01-08", "first", ["2027-02-15-letters", "2027-03-08-letters"])
    write_answers([
      "J2,ada,2027-02-15,signed",
      "J1,ada; ben,2027-02-15,signed",
      "J1,ada,2027-03-08,refused",
      "J1,,Feb 15,yes",
      "J1,ada,2027-02-15,signed",
    ])
    expect plan_on("2027-03-09") == CommandResult {
      exit_code: 1,
      stderr: """
        answers.csv:2: job: "J2" isn't in jobs.csv
        answers.csv:3: owner: "ada; ben" isn't in owners.csv
        answers.csv:4: sent.csv has no consent form dated 2027-03-08 to "ada" for job J1
        answers.csv:5: owner: can't be blank
        answers.csv:5: form_date: expected a date such as 2027-03-15, but found "Feb 15"
        answers.csv:5: answer: expected signed or refused, but found "yes"

        """,
    }

    write_file("in/answers.csv", "job,owner,answer\n")
    expect plan_on("2027-03-09")
      == CommandResult { exit_code: 1, stderr: "answers.csv: there's no form_date column\n" }
  })
}

test "an office records a pack, takes answers, moves the job and then adds to it" with scenarios {
  files = ada_and_ben()
  with_files(files, () => {
    first = run_command("write in --out out --today 2027-03-08")
    expect first.exit_code == 0 and first.stderr.contains("late")
    expect first.stdout == """
      2027-03-08-letters.html: 4 letters
      2027-03-12-hangers.html: 2 door hangers
      2027-03-15-crew.html: 1 crew sheet
      2027-03-17-letters.html: 2 letters

      """

    early = send("out/2027-03-12-hangers.html", "2027-03-08")
    expect early.exit_code == 2 and early.stdout == ""
    expect send("out/2027-03-08-letters.html", "2027-03-08") == CommandResult {
      stdout: "Recorded 4 notices.\n",
      stderr: "warning: J1: consent form went out late for 2 recipients\n",
    }

    expect send("out/2027-03-08-letters.html", "2027-03-09")
      == CommandResult { stdout: "Recorded 0 notices.\n" }

    write_answers(["J1,ada,2027-03-08,signed"])
    expect plan_on("2027-03-09") == CommandResult {
      stdout: """
        J1 (planned), 2027-03-15 to 2027-03-16
          2027-03-12  door hanger       Ben Reyes, 14 Elm St
          2027-03-12  door hanger       Ada Okafor, 12 Elm St
          2027-03-17  follow-up advice  Ben Reyes, 14 Elm St
          2027-03-17  follow-up advice  Ada Okafor, 12 Elm St
          signed: Ada Okafor
          waiting: Ben Reyes

        """,
      stderr: "warning: J1: Ben Reyes has not signed\n",
    }

    write_file("in/jobs.csv", files.jobs.replace("03-15,2027-03-16", "04-12,2027-04-13"))
    write_answers(["J1,ada,2027-03-08,signed", "J1,ben,2027-03-08,refused"])
    expect plan_on("2027-03-10") == CommandResult {
      stdout: """
        J1 (planned), 2027-04-12 to 2027-04-13
          2027-03-10  shutoff notice    Ben Reyes, 14 Elm St
          2027-03-10  shutoff notice    Ada Okafor, 12 Elm St
          2027-04-09  door hanger       Ben Reyes, 14 Elm St
          2027-04-09  door hanger       Ada Okafor, 12 Elm St
          2027-04-14  follow-up advice  Ben Reyes, 14 Elm St
          2027-04-14  follow-up advice  Ada Okafor, 12 Elm St
          signed: Ada Okafor
          refused: Ben Reyes

        """,
      stderr: "warning: J1: Ben Reyes has refused\n",
    }

    write_file("in/jobs.csv", files.jobs.replace("branch12", "branch12; branch14"))
    write_answers([
      "J1,ada,2027-03-08,signed", "J1,ben,2027-03-08,refused", "J1,ben,2027-03-08,signed",
    ])
    expect plan_on("2027-03-11") == CommandResult {
      stdout: """
        J1 (planned), 2027-03-15 to 2027-03-16
          2027-03-11  consent form      Ben Reyes, 14 Elm St (late)
          2027-03-12  door hanger       Ben Reyes, 14 Elm St
          2027-03-12  door hanger       Ada Okafor, 12 Elm St
          2027-03-17  follow-up advice  Ben Reyes, 14 Elm St
          2027-03-17  follow-up advice  Ada Okafor, 12 Elm St
          signed: Ada Okafor
          refused: Ben Reyes

        """,
      stderr: """
        warning: J1: consent form is late for 1 recipient, unless already sent
        warning: J1: Ben Reyes has refused

        """,
    }

    write_answers(["J1,ada,2027-03-08,signed", "J1,ben,2027-03-11,signed"])
    expect plan_on("2027-03-11") == CommandResult {
      exit_code: 1,
      stderr: "answers.csv:3: sent.csv has no consent form dated 2027-03-11 to \"ben\" for job J1\n",
    }
  })
}
