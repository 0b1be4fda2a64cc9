// The warning about a home that was last told "lead-free", and may have lead.
import server/scenarios { CommandResult, run_command, write_file }
import ../example { example_files }
import ./commands { lead_warning, mail_packs, plan_on, send, with_files, written }
import ./houses { two_houses }
import ./sent_rows { SentRow, to_ada, write_sent }

fn wrong_advice() -> SentRow {
  SentRow { ..to_ada("follow-up advice", "2027-03-17"), planned: "no", said_lead_free: "yes" }
}

// A notice to the same home as `wrong_advice`, with its address spelled another way.
fn to_same_home(notice: Str, day: Str) -> SentRow {
  SentRow { ..to_ada(notice, day), address: "12 elm st.", city: "ALDER", planned: "no" }
}

test "the office is told of a wrong lead-free after its job is closed, in the order of homes.csv"
    with scenarios {
  var files = two_houses("copper", "copper", "copper", [
    "J1,closed,2027-03-15,2027-03-16,shared; branch12; branch14,",
  ])
  files.sections = files.sections.replace("iron", "lead")
  with_files(files, () => {
    write_sent([
      SentRow { ..wrong_advice(), name: "Ben Reyes", address: "14 Elm St" },
      wrong_advice(),
    ])
    expect run_command("{each("plan in", "write in --out out")} --today 2027-04-01")
      == CommandResult {
        stdout: "There are no open jobs.\n",
        stderr: lead_warning("12 Elm St, Alder") + lead_warning("14 Elm St, Alder"),
      }
  })
}

test "the office is told of a wrong lead-free after a correction takes the home out of its job"
    with scenarios {
  var files = two_houses("lead", "copper", "lead", ["J1,done,2027-03-15,2027-03-16,branch12,"])
  files.sections = files.sections.replace("branch12,shared", "branch12,main")
  files.homes = files.homes.replace("branch12", "shared")
  with_files(files, () => {
    write_sent([wrong_advice()])
    expect plan_on("2027-03-18") == CommandResult {
      stdout: "J1 (done), 2027-03-15 to 2027-03-16\n",
      stderr: "warning: J1: no home on record gets its water through branch12\n"
        + lead_warning("12 Elm St, Alder"),
    }
  })
}

test "the lead-free warning outlasts --job and a replacement that's due, and is on no page"
    with scenarios {
  var files = example_files()
  files.homes = files.homes.replace("11,Elm St,,", "11,Elm St,Apt 1,")
  files.jobs = files.jobs.replace("elm-tap; elm-shared; elm-12", "elm-11")
  warning = lead_warning("11 Elm St, Apt 1, Alder, OH 44001")
  with_files(files, () => {
    mail_packs("2027-01-08", "first", [
      "2027-01-08-letters", "2027-01-29-letters", "2027-03-01-letters",
    ])
    expect plan_on("2027-03-01").stderr == ""

    write_file(
      "in/sections.csv",
      files.sections.replace("elm-main,source,iron", "elm-main,source,"),
    )
    expect run_command("plan in --today 2027-03-01 --job OAK-1").stderr == warning
    expect run_command("write in --out out --today 2027-03-01").stderr == warning
    expect not written("2027-03-15-crew.html").contains("lead-free")

    expect send("out/2027-03-01-letters.html", "2027-03-01")
      == CommandResult { stdout: "Recorded 1 notice.\n" }
    expect plan_on("2027-03-01").stderr == ""
  })
}

test "only a shutoff notice or advice that's known to be later ends the lead-free warning"
    with scenarios {
  (day, job, notice, name, edition, said_lead_free, warns) = each(
    ("2027-03-18", "J2", "shutoff notice", "Lee Chan", 1, "no", false),
    ("2027-03-18", "J2", "follow-up advice", "Lee Chan", 1, "no", false),
    ("2027-03-18", "J2", "shutoff notice", "Lee Chan", 1, "yes", true),
    ("2027-03-18", "J1", "door hanger", "Ada Okafor", 1, "no", true),
    ("2027-03-18", "J1", "neighbor notice", "Ada Okafor", 1, "no", true),
    ("2027-03-16", "J1", "follow-up advice", "Ada Okafor", 2, "no", true),
    ("2027-03-17", "J1", "follow-up advice", "Ada Okafor", 2, "no", false),
    ("2027-03-17", "J1", "follow-up advice", "Ada Okafor", 1, "no", true),
    ("2027-03-17", "J1", "follow-up advice", "Lee Chan", 2, "no", true),
    ("2027-03-17", "J1", "shutoff notice", "Ada Okafor", 2, "no", true),
    ("2027-03-17", "J2", "follow-up advice", "Ada Okafor", 2, "no", true),
  )
  other = SentRow { ..to_same_home(notice, day), job, name, edition, said_lead_free }
  with_files(two_houses("lead", "lead", "lead", []), () => {
    for in_order in [[wrong_advice(), other], [other, wrong_advice()]] {
      write_sent(in_order)
      expect plan_on("2027-04-01").stderr
        == if warns { lead_warning("12 Elm St, Alder") } else { "" }
    }
  })
}

test "the lead-free warning ends with a later replacement to another name, or a corrected cell"
    with scenarios {
  with_files(two_houses("lead", "lead", "lead", []), () => {
    advice = to_same_home("follow-up advice", "2027-03-17")
    wrong = SentRow { ..advice, edition: 2, said_lead_free: "yes" }
    write_sent([wrong])
    expect plan_on("2027-04-01").stderr == lead_warning("12 Elm St, Alder")

    write_sent([SentRow { ..advice, name: "Lee Chan", edition: 3 }, wrong])
    expect plan_on("2027-04-01").stderr == ""

    write_sent([SentRow { ..wrong, said_lead_free: "no" }])
    expect plan_on("2027-04-01").stderr == ""
  })
}
