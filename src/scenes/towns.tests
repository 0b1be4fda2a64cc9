// Generated towns go through the whole command, and are compared with the slow models in
// town.tests and office.tests.
import csv
import time
import zone
import server/scenarios { CommandResult, read_file, run_command, write_file }
import ../example { visible_text }
import ../fields
import ../office { Office, Turn }
import ../stamps { Stamp, read_stamps }
import ../town { Mail, Town }
import ./commands {
  bullets_in, lead_warning, pages_in, plan_on, send, unrecorded, with_files, write_records, written,
}
import ./sent_rows { sort_sent_by }

test "plan lists the mail that a town is owed, and gives all its warnings" (drawn: Town)
    with scenarios {
  town = drawn.with_work_recorded()
  with_files(town.files(), () => expect_plan(Office { town }))
}

test "a town's packs hold just the mail that it's owed, in the mailing list's order" (drawn: Town)
    with scenarios {
  town = drawn.with_work_recorded()
  with_files(town.files(), () => { _ = expect_packs(Office { town }, "out") })
}

test "a town is refused for just the replaced pipes that it lists as lead" (town: Town)
    with scenarios {
  mistakes = town.unrecorded_work()
    .map(it => unrecorded(it.job + 2, "J{it.job}", it.status.name, "s{it.pipe}", it.material.name))
  with_files(town.files(), () => {
    for command in ["plan in", "write in --out out"] {
      outcome = run_command("{command} --today {town.date(0)}")
      if mistakes.is_empty() {
        expect outcome.exit_code == 0
      } else {
        expect outcome == CommandResult { exit_code: 1, stderr: mistakes.join("") }
        expect read_file("out/mailing-list.csv") is none
      }
    }
  })
}

test "as the records change, the mail that's due and the owners who have signed match the model" (
  town: Town,
  turns: [Turn; 4],
) with scenarios {
  set_time_limit(120s)
  with_files(town.files(), () => {
    var office = Office { town }
    for at, turn in turns {
      office.change_records(turn)
      write_records(office.town.files())
      expect_plan(office)
      all_packs = expect_packs(office, "out{at}")

      office.today += turn.wait
      for name, contents in all_packs {
        if contents[0].when.date > office.date()
            or (turn.forgets_hangers and name.contains("hangers")) {
          continue
        }

        expect send("out{at}/{name}", "{office.date()}").stdout
          .starts_with("Recorded {contents.size} notice")
        office.sent += contents
      }

      if turn.sorts_rows { sort_sent_by(row => row.notice, is_descending: true) }
      office.take_replies(turn)
      if office.answers_file() is some(text) { write_file("in/answers.csv", text) }
    }
  })
}

fn expect_plan(office: Office) {
  outcome = plan_on("{office.date()}")
  expect outcome.exit_code == 0

  var listed = List<Text>(), standings = List<Text>(), job = ""
  for line in outcome.stdout.lines() {
    if line.starts_with("  2") {
      listed.push("{job} {fields.tidy(line)}")
    } else if line.starts_with(" ") {
      standings.push("{job}{line}")
    } else {
      job = line.cut(' ').0
    }
  }

  expect listed.sorted()
    == office.mail()
      .map(mail => {
        mark = if mail.when.is_late { " (late)" } else { "" }
        "{mail.job} {mail.when.date} {mail.title} {mail.to.name}, {mail.to.address}{mark}"
      })
      .sorted()
  expect standings == office.asked().map(it => "{it.job}  {it.word}: {it.name}")
  expect_warnings(outcome.stderr, office)
}

fn expect_warnings(stderr: Str, office: Office) {
  late =
    office.mail().filter(mail => mail.when.is_late).group_by(mail => "{mail.job}: {mail.title}")
  missing = office.town.missing_home_warnings()
  unsigned = office.asked().filter_map(it => office.warning_about(it)).map(it => "warning: {it}")
  misled = office.misled_homes().map(home => lead_warning(home))
  expect stderr.lines().size == late.size + missing.size + unsigned.size + misled.size
  expect stderr.ends_with(misled.join(""))
  expect stderr.lines().filter(line => line.contains(" has ")).map(line => copy line) == unsigned
  for kind, mail in late {
    expect stderr.contains("warning: {kind} is late for {mail.size} recipient")
  }

  for _, warning in missing { expect stderr.contains("warning: {warning}\n") }
}

// Writes the packs and checks them. Returns the mail in each, by its file's name.
fn expect_packs(office: Office, out: Str) -> Map<Text, List<Mail>> {
  outcome = run_command("write in --out {out} --today {office.date()}")
  expect outcome.exit_code == 0
  expect_warnings(outcome.stderr, office)

  expected_packs = listed_mail(office, out).group_by(
    mail => "{mail.when.date}-{if mail.title == "door hanger" { "hangers" } else { "letters" }}.html"
  )
  for name, contents in expected_packs {
    pages = pages_in(name, out)
    expect pages.size == contents.size
    for at, page in pages { expect_page(page, contents[at]) }

    stamped = read_stamps(written(name, out)) else panic("each page has a stamp")
    for at, mail in contents { expect_stamp(stamped[at], mail) }
  }

  crew_packs = office.town.planned_jobs(office.today).group_by(((_, date)) => "{date}-crew.html")
  for name, planned in crew_packs {
    sheets = pages_in(name, out)
    expect sheets.size == planned.size
    for at, (job, _) in planned { expect_crew_sheet(sheets[at], job, office) }
  }

  announced = outcome.stdout.lines().filter(line => line.has(':')).map(line => copy line.cut(':').0)
  expect announced.sorted() == (expected_packs.keys() + crew_packs.keys()).sorted()
  expected_packs
}

// Returns the model's mail in the order of the mailing list, which has to have it all, once.
fn listed_mail(office: Office, out: Str) -> List<Mail> {
  rows = csv.rows(written("mailing-list.csv", out), ',')
  owed = Map.of(office.mail(), mail => (mail.row(), mail))
  expect rows[1..].sorted() == owed.keys().sorted()
  rows[1..].map(row => owed[row])
}

const headings: Map<Text, Text> = Map.of_pairs([
  ("consent form", "We need your permission"),
  ("shutoff notice", "Your water will be shut off"),
  ("door hanger", "Your water will be shut off"),
  ("landlord notice", "Water will be shut off at a property that you own"),
  ("neighbor notice", "Water pipe work near your home"),
  ("follow-up advice", "What to do after the work"),
])

fn in_words(date: time.Date) -> Text { zone.format("%A, %B %-d, %Y", date.start_of_day()) }

fn expect_page(page: Str, mail: Mail) {
  text = visible_text(page)
  date = in_words(mail.when.date)
  note = mail.replaces.map(it => "This replaces our {mail.title} dated {in_words(it)}. ") else ""
  heading = "{note}{headings[mail.title]}"
  if mail.title == "door hanger" {
    expect text.starts_with("{mail.to.address} {heading}")
    expect text.ends_with("Job {mail.job}, {date}")
  } else {
    expect text.contains(
      "{date} Job {mail.job} {mail.to.name} {mail.to.address} {mail.to.city} {heading}"
    )
  }

  if mail.bullets.size > 0 { expect bullets_in(page) == mail.bullets.sorted() }
  expect text.contains("lead-free") == (mail.is_lead_free == true)
  expect text.contains("pipe that may contain lead") == (mail.is_lead_free == false)
  expect text.contains("We plan to replace a pipe") == (mail.gets_new_pipe == true)
  expect text.contains("is not being replaced") == (mail.gets_new_pipe == false)
}

fn expect_stamp(stamp: Stamp, mail: Mail) {
  summary = stamp.notice.summary
  expect (stamp.notice.date, summary.job, summary.kind.title)
    == (mail.when.date, mail.job, mail.title)
  expect [summary.to.name, summary.to.address, summary.to.city]
    == [mail.to.name, mail.to.address, mail.to.city]
  expect summary.items.size == mail.bullets.size
  expect summary.says_lead_free == (mail.is_lead_free == true)
  expect (stamp.deadline is some(day) and day >= mail.when.date) == not mail.when.is_late
}

fn expect_crew_sheet(sheet: Str, job: Str, office: Office) {
  town = office.town
  mail = town.mail().filter(it => it.job == job)
  expect sheet.contains("Crew sheet for job {job}<")
  expect sheet.contains(" is late for ")
    == office.mail().any(it => it.job == job and it.when.is_late)
  if town.missing_home_warnings().get(job) is some(warning) {
    expect sheet.count("<p class=\"callout\">{warning}.</p>") == 1
  } else {
    expect not sheet.contains("no home on record")
  }

  (permissions, some(rest)) = sheet.cut_text("<h2>Work</h2>") else panic("it lists the work")
  rows = permissions.split_text("<tr><td>").list()
  forms = mail.filter(it => it.title == "consent form")
  expect rows[1..].size == forms.size
  for form in forms {
    expect rows.any(row => row.contains(form.to.name) and bullets_in(row) == form.bullets.sorted())
  }

  asked = office.asked().filter(it => it.job == job)
  expect sheet.contains("Do not dig yet") == asked.any(it => it.word != "signed")
  expect permissions.count("class=\"box\"") == forms.size - asked.size
  for it in asked {
    expect permissions.contains("<td>{it.word}</td><td><strong>{it.name}<")
  }

  shutoffs = mail.filter(it => it.title == "shutoff notice")
  expect rest.contains("Homes that lose water: {shutoffs.size}<")
  for shutoff in shutoffs { expect rest.count(shutoff.to.address) == 1 }
}
