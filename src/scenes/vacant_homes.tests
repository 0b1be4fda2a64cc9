// What `mail_vacant` stops, and what a vacant home is still sent.
import server/scenarios { CommandResult, run_command, write_file }
import ../loading { Files }
import ./commands { due_on, plan_on, send, with_files, written }
import ./houses { ada_and_ben, shared_job }

// Ada and Ben, with two of Cy's houses beside them on copper pipes. Number 16 is empty.
fn street_with_empty_house(rules: Str) -> Files {
  var files = ada_and_ben()
  files.rules += "\nneighbor_distance = 2\n{rules}\n"
  files.owners += "\ncy,Cy Dunn,9 Mill Rd,Alder\n"
  files.sections += "\nbranch10,main,copper,cy,\nbranch16,main,copper,cy,\n"
  files.homes += "10,Elm St,,Alder,branch10,cy,tenant,Di Park\n16,Elm St,,Alder,branch16,cy,vacant,\n"
  files
}

test "an empty house beside the work gets no neighbor notice, if the rules say so" with scenarios {
  rule = each("mail_vacant = no", "mail_vacant = yes", "mail_vacant =", "")
  listing = """
    J1 (planned), 2027-03-15 to 2027-03-16
      2027-02-15  consent form      Ada Okafor, 12 Elm St
      2027-02-15  consent form      Ben Reyes, 14 Elm St
      2027-03-08  shutoff notice    Ben Reyes, 14 Elm St
      2027-03-08  shutoff notice    Ada Okafor, 12 Elm St
      2027-03-08  neighbor notice   Current resident, 16 Elm St
      2027-03-08  neighbor notice   Di Park, 10 Elm St
      2027-03-12  door hanger       Ben Reyes, 14 Elm St
      2027-03-12  door hanger       Ada Okafor, 12 Elm St
      2027-03-17  follow-up advice  Ben Reyes, 14 Elm St
      2027-03-17  follow-up advice  Ada Okafor, 12 Elm St

    """
  shorter = listing.replace("  2027-03-08  neighbor notice   Current resident, 16 Elm St\n", "")
  with_files(street_with_empty_house(rule), () => {
    expect plan_on("2027-01-08")
      == CommandResult { stdout: if rule == "mail_vacant = no" { shorter } else { listing } }
  })
}

test "a mail_vacant that's neither yes nor no stops the run" with scenarios {
  with_files(street_with_empty_house("mail_vacant = sometimes"), () => {
    expect plan_on("2027-01-08") == CommandResult {
      exit_code: 1,
      stderr: "rules.txt:11: mail_vacant: expected yes or no, but found \"sometimes\"\n",
    }
  })
}

test "an empty house's neighbor notice isn't printed, listed or counted until someone moves in"
    with scenarios {
  files = street_with_empty_house("mail_vacant = no")
  with_files(files, () => {
    first = run_command("write in --out out --today 2027-03-09")
    expect first.exit_code == 0
      and first.stderr.contains("neighbor notice is late for 1 recipient,")
    expect first.stdout == """
      2027-03-09-letters.html: 5 letters
      2027-03-12-hangers.html: 2 door hangers
      2027-03-15-crew.html: 1 crew sheet
      2027-03-17-letters.html: 2 letters

      """
    expect not written(each("2027-03-09-letters.html", "mailing-list.csv")).contains("16 Elm St")
    expect send("out/2027-03-09-letters.html", "2027-03-09").stdout == "Recorded 5 notices.\n"

    write_file("in/homes.csv", files.homes.replace("vacant", "tenant"))
    expect plan_on("2027-03-10") == CommandResult {
      stdout: """
        J1 (planned), 2027-03-15 to 2027-03-16
          2027-03-10  neighbor notice   Current resident, 16 Elm St (late)
          2027-03-12  door hanger       Ben Reyes, 14 Elm St
          2027-03-12  door hanger       Ada Okafor, 12 Elm St
          2027-03-17  follow-up advice  Ben Reyes, 14 Elm St
          2027-03-17  follow-up advice  Ada Okafor, 12 Elm St

        """,
      stderr: "warning: J1: neighbor notice is late for 1 recipient, unless already sent\n",
    }
  })
}

test "an empty house is left out of the advice that goes to everyone" with scenarios {
  var files = street_with_empty_house("follow_up_everyone = yes\nmail_vacant = no")
  files.jobs = files.jobs.replace(shared_job, "J2,done,2027-03-15,2027-03-16,,branch10; branch16")
  with_files(files, () => {
    expect plan_on("2027-03-17") == CommandResult {
      stdout: """
        J2 (done), 2027-03-15 to 2027-03-16
          2027-03-17  follow-up advice  Di Park, 10 Elm St

        """,
    }
  })
}

test "an empty house still gets its shutoff notice, and advice about lead or a new pipe"
    with scenarios {
  (material, work, gets_advice) =
    each(("copper", ",branch16", false), ("lead", ",branch16", true), ("copper", "branch16,", true))
  var files =
    street_with_empty_house("follow_up_everyone = yes\ntell_landlords = yes\nmail_vacant = no")
  files.owners = files.owners.replace("9 Mill Rd", "16 Elm St")
  files.sections = files.sections.replace("branch16,main,copper", "branch16,main,{material}")
  files.jobs = files.jobs.replace("shared; branch12,", work)
  var expected: List<Text> = [
    "2027-02-15 consent form Cy Dunn, 16 Elm St",
    "2027-03-08 shutoff notice Current resident, 16 Elm St",
    "2027-03-08 landlord notice Cy Dunn, 16 Elm St",
    "2027-03-08 neighbor notice Ben Reyes, 14 Elm St",
    "2027-03-12 door hanger Current resident, 16 Elm St",
  ]
  if gets_advice {
    expected.push("2027-03-17 follow-up advice Current resident, 16 Elm St")
  }

  with_files(files, () => { expect due_on("2027-01-08") == expected })
}
