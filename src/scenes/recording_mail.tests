// What `sent` records, and what it refuses.
import server/scenarios {
  CommandResult, check_all_or_nothing, check_concurrent, read_file, remove_file, run_command,
  write_file,
}
import ./commands { send, with_example, with_files, write_on, written }
import ./houses { ada_and_ben }
import ./sent_rows { sent_file_text, sent_rows }

const send_forms = "sent in out/2027-02-15-letters.html --today 2027-03-12"
const send_hangers = "sent in out/2027-03-12-hangers.html --today 2027-03-12"

test "sent records a pack's notices once, whatever the records now say" with scenarios {
  with_files(ada_and_ben(), () => {
    write_on("2027-01-08")
    write_file("in/jobs.csv", "nonsense")
    write_file("in/owners.csv", ada_and_ben().owners.replace("Ada Okafor", "Cy Doe"))
    remove_file("out/mailing-list.csv")
    expect send("out/2027-02-15-letters.html", "2027-02-15")
      == CommandResult { stdout: "Recorded 2 notices.\n" }
    expect send("out/2027-03-12-hangers.html", "2027-03-12")
      == CommandResult { stdout: "Recorded 2 notices.\n" }
    expect send("out/2027-02-15-letters.html", "2027-03-13")
      == CommandResult { stdout: "Recorded 0 notices.\n" }
    expect sent_rows().map(it => "{it.sent}|{it.job}|{it.notice}|{it.name}|{it.address}") == [
      "2027-02-15|J1|consent form|Ada Okafor|12 Elm St",
      "2027-02-15|J1|consent form|Ben Reyes|14 Elm St",
      "2027-03-12|J1|door hanger|Ben Reyes|14 Elm St",
      "2027-03-12|J1|door hanger|Ada Okafor|12 Elm St",
    ]
  })
}

test "what jobs.csv holds doesn't matter to sent" with scenarios {
  with_files(ada_and_ben(), () => {
    write_on("2027-01-08")
    write_file("in/jobs.csv", List.filled(each(0, 1), u8(0xff)))
    expect run_command(send_forms).stdout == "Recorded 2 notices.\n"
  })
}

test "a notice that's in two runs' packs is recorded once" with scenarios {
  with_files(ada_and_ben(), () => {
    write_file("in/jobs.csv", ada_and_ben().jobs.replace("shared; ", ""))
    write_on("2027-01-08")
    write_on("2027-01-20", "again")
    expect send("out/2027-02-15-letters.html", "2027-02-15").stdout == "Recorded 1 notice.\n"
    expect send("again/2027-02-15-letters.html", "2027-02-15").stdout == "Recorded 0 notices.\n"
  })
}

test "sent warns of the notices that went out after their deadline" with scenarios {
  with_example(() => {
    write_on("2027-01-08")
    expect send("out/2027-01-29-letters.html", "2027-01-29").stderr == ""
    expect send("out/2027-01-08-letters.html", "2027-01-09").stderr
      == "warning: OAK-1: follow-up advice went out late for 2 recipients\n"
    expect send("out/2027-03-01-letters.html", "2027-03-02") == CommandResult {
      stdout: "Recorded 8 notices.\n",
      stderr: """
        warning: ELM-1: shutoff notice went out late for 5 recipients
        warning: ELM-1: landlord notice went out late for 1 recipient
        warning: ELM-1: neighbor notice went out late for 2 recipients

        """,
    }
  })
}

test "a pack that's dated before a weekend is in time until its deadline" with scenarios {
  var files = ada_and_ben()
  files.rules = files.rules.replace("consent_days = 28", "consent_days = 29")
  with_files(files, () => {
    write_on("2027-01-08")
    today = each("2027-02-14", "2027-02-15")
    expect send("out/2027-02-12-letters.html", today).stderr.contains("late")
      == (today == "2027-02-15")
  })
}

test "sent refuses any other file, a pack from the future, and --job" with scenarios {
  with_files(ada_and_ben(), () => {
    write_on("2027-01-08")
    forms = written("2027-02-15-letters.html")
    write_file("out/copy.html", forms)
    write_file("out/2027-02-16-letters.html", "<p>Hello</p>")
    write_file("out/2027-03-08-letters.html", written("2027-03-08-letters.html").cut_text("<!--").0)
    write_file(
      "out/2027-03-17-letters.html",
      written("2027-03-17-letters.html").replace("notice ", "notice AA"),
    )
    for arguments in [
      "in out/2027-03-15-crew.html",
      "in out/mailing-list.csv",
      "in out",
      "in out/missing.html",
      "in out/copy.html",
      "in out/2027-02-16-letters.html",
      "in out/2027-03-08-letters.html",
      "in out/2027-03-17-letters.html",
      "in out/2027-02-15-letters.html --job J1",
      "missing out/2027-02-15-letters.html",
    ] {
      outcome = run_command("sent {arguments} --today 2027-04-01")
      expect (arguments, outcome.exit_code) == (arguments, 2) and outcome.stdout == ""
    }

    expect send("out/2027-02-15-letters.html", "2027-02-14") == CommandResult {
      exit_code: 2,
      stderr: "notice-packs: that pack is dated 2027-02-15, so it can't have been sent yet\n",
    }

    expect read_file("in/sent.csv") is none
  })
}

test "sent refuses a folder that has no jobs.csv, and writes nothing" with scenarios {
  with_files(ada_and_ben(), () => {
    write_on("2027-01-08")
    folder = each("out", "in", "missing")
    remove_file("in/jobs.csv")
    expect run_command("sent {folder} out/2027-02-15-letters.html --today 2027-02-15")
      == CommandResult {
        exit_code: 2,
        stderr: "notice-packs: that folder has no jobs.csv, so give the one with your records\n",
      }

    expect read_file("{folder}/sent.csv") is none
  })
}

test "sent leaves a sent.csv that it can't read alone" with scenarios {
  with_files(ada_and_ben(), () => {
    write_on("2027-01-08")
    expect run_command(send_forms).exit_code == 0
    damaged = sent_file_text() + "x\n"
    write_file("in/sent.csv", damaged)
    expect run_command(send_hangers) == CommandResult {
      exit_code: 1,
      stderr: "sent.csv:4: a row has a different number of cells than the header\n",
    }

    expect read_file("in/sent.csv") == damaged
  })
}

test "whatever fails, a pack is recorded whole or not at all" with scenarios {
  with_files(ada_and_ben(), () => {
    write_on("2027-01-08")
    if each(false, true) { expect run_command(send_forms).exit_code == 0 }
    check_all_or_nothing(send_hangers)
  })
}

test "two runs at once lose no row, and record none twice" with scenarios {
  with_files(ada_and_ben(), () => {
    write_on("2027-01-08")
    check_concurrent(send_forms, each(send_forms, send_hangers))
  })
}
