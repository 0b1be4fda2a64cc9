import csv
import ./example { example_files, load_today, visible_text }
import ./jobs
import ./loading { Files }
import ./samples { Sketch, SectionNumber, day, job_on, program_of, slow_feeders }

// Returns the text of the one notice with this title that goes to this address.
fn notice_to(address: Str, title: Str, program: Program = load_today(example_files())) -> Text {
  var pages = List<Text>()
  for plan in schedule.plan_jobs(program, []) {
    for delivery in plan.deliveries {
      to = delivery.notice.recipient(program.records())
      if to.address == address and delivery.notice.title() == title {
        pages.push(visible_text(render(program, plan, delivery).text()))
      }
    }
  }

  expect pages.size == 1
  pages[0]
}

test "a consent form is dated, and lists all that's asked of its owner" {
  form = notice_to("14 Elm St", "consent form")
  expect form.contains(
    "Friday, January 29, 2027 Job ELM-1 Luis & Marta Reyes 14 Elm St Alder, OH 44001"
  )
  shared_pipe = "pipe elm-shared (the shared pipe under the drive of 14 Elm St)"
  expect form.contains(
    "permission to: Replace {shared_pipe} Dig on the land over {shared_pipe} The work is free"
  )
  expect form.contains("return it by Monday, March 1, 2027 to 1 Waterworks Rd")
}

test "a late form doesn't ask to be returned in the past" {
  program = loading.load(example_files(), day("2027-03-01"))
  expect notice_to("14 Elm St", "consent form", program).contains("return it as soon as you can")
}

test "a shutoff notice says when, and whether the home's own pipe is replaced" {
  when = "from Monday, March 15, 2027 to Tuesday, March 16, 2027 (8 a.m. to 4 p.m.)"
  expect notice_to("14 Elm St", each("shutoff notice", "door hanger")).contains(when)
  expect notice_to("12 Elm St", "shutoff notice").contains("replace a pipe that runs to your home")
  expect notice_to("14 Elm St", "shutoff notice").contains("not the last length into your home")

  only_cut = example_with("elm-12,\n", "elm-12,elm-18\n")
  expect notice_to("18 Elm St", "shutoff notice", only_cut)
    .contains("Your own pipe is not being replaced")
}

test "advice that's printed ahead of the work doesn't take it as done" {
  advice = notice_to("12 Elm St", "follow-up advice")
  expect advice.contains("planned to replace all of that pipe") and not advice.contains("lead-free")
  expect advice.contains("For at least 6 months") and advice.contains("free filter pitcher")
}

test "advice after the work says lead-free, or names what's left" {
  expect notice_to("3 Oak Ave", "follow-up advice").contains("supply this home are lead-free")

  advice = notice_to("5 Oak Ave", "follow-up advice")
  expect advice.contains("pipe oak-5 (the branch to 5 Oak Ave): galvanized steel")
  expect not advice.contains("lead-free")
}

test "a long line of unknown pipes is cut short" {
  var files = example_files()
  files.sections =
    files.sections.replace("oak-main,source", "oak-main,up1") + "up7,source,,utility,,\n"
  for step in 1..7 { files.sections += "up{step},up{step + 1},,utility,,\n" }
  advice = notice_to("3 Oak Ave", "follow-up advice", load_today(files))
  expect advice.contains("pipe up5: unknown material more pipe further up the line")
}

test "a name can't add markup to a letter" {
  program = load_today(Files {
    ..example_files(),
    homes: example_files().homes.replace("Jo Park", "<b>Jo"),
  })

  expect notice_to("5 Oak Ave", "follow-up advice", program).contains("<b>Jo 5 Oak Ave")
}

test "no page says lead-free to a home that may have lead" (
  sketch: Sketch,
  replaces: List<SectionNumber>,
  cuts: List<SectionNumber>,
  is_done: Bool,
) {
  records = sketch.inventory()
  job = jobs.Job { ..job_on(replaces, cuts), status: if is_done { :done } else { :planned } }
  program = Program { ..program_of(records), jobs: [job] }

  plan = schedule.plan_jobs(program, [])[0]
  for delivery in plan.deliveries {
    may_say_so = match delivery.notice {
      :shutoff(home) | :follow_up(home) => slow_feeders(records, home)
        .all(id => sketch.sections[Int(id)].material is :copper | :plastic | :iron | :non_lead)
      else => false
    }

    expect render(program, plan, delivery).text().contains("lead-free") == may_say_so
  }
}

test "a tenant's letters go to the home, and the landlord's go out of town" {
  expect notice_to("16 Elm St, Apt 1", each("shutoff notice", "follow-up advice"))
    .contains("Job ELM-1 Sam Idris 16 Elm St, Apt 1 Alder, OH 44001")
  expect notice_to("900 Market St", each("consent form", "landlord notice"))
    .contains("Job ELM-1 Birch Rentals LLC 900 Market St Canton, OH 44702")
}

test "a landlord is warned of lead only at the homes that may have it" {
  var files = example_files()
  files.homes += "20,Elm St,,\"Alder, OH 44001\",elm-18,birch,tenant,\n"
  files.jobs = files.jobs.replace("elm-12,", "elm-12,elm-18")
  expect notice_to("900 Market St", "landlord notice", load_today(files)).contains(
    [
      "4 p.m.). 20 Elm St",
      "16 Elm St, Apt 1 (its supply may contain lead)",
      "16 Elm St, Apt 2 (its supply may contain lead)",
      "16 Elm St, Apt 10 (its supply may contain lead)",
      "We are writing",
    ].join(" ")
  )
}

test "a landlord's letter lists their homes" {
  letter = notice_to("900 Market St", "landlord notice")
  expect letter.contains("16 Elm St, Apt 2 (its supply may contain lead) 16 Elm St, Apt 10")
  expect not letter.contains("Oak Ave")
}

test "the homes next door and across the street hear of the digging" {
  expect notice_to(each("11 Elm St", "18 Elm St"), "neighbor notice")
    .contains("work near your home from Monday, March 15")
}

// The example, with one piece of text in its files replaced.
fn example_with(before: Str, after: Str) -> Program {
  files = example_files()
  load_today(Files {
    rules: files.rules.replace(before, after),
    owners: files.owners,
    sections: files.sections.replace(before, after),
    homes: files.homes.replace(before, after),
    jobs: files.jobs.replace(before, after),
  })
}

test "a pipe that's only cut is never said to be replaced" {
  program = example_with("elm-12,\n", "elm-12,elm-16\n")
  notice = notice_to("16 Elm St, Apt 1", "shutoff notice", program)
  expect notice.contains("not the last length into your home")
  expect notice.contains("leaves the following in place") and notice.contains("pipe elm-16")
}

test "a home with two feeds is told if either is replaced" {
  program = example_with("elm-12,okafor", "elm-11;elm-12,okafor")
  expect notice_to("12 Elm St", "shutoff notice", program)
    .contains("replace a pipe that runs to your")
}

test "a one-day job with no hours gives just its day" {
  program = example_with("2027-03-16,8 a.m. to 4 p.m.", "2027-03-15,")
  expect notice_to("14 Elm St", each("shutoff notice", "door hanger"), program)
    .contains("without water on Monday, March 15, 2027. ")
}

test "advice says that the work is finished only if it is, and when the records were read" {
  expect notice_to("12 Elm St", "follow-up advice").contains("prepared before it was finished")
  expect notice_to("3 Oak Ave", "follow-up advice")
    .contains("We finished work on the pipes that supply your home on Thursday, January 7, 2027.")
  expect notice_to(each("12 Elm St", "3 Oak Ave"), "follow-up advice")
    .contains("As of Friday, January 8, 2027, our records show")
}

test "the rules add a paragraph to the shutoff notice, and can leave out the filter" {
  program =
    example_with("filter_months = 6", "filter_months = 0\nshutoff_wording = We bring water.")
  expect notice_to("12 Elm St", "shutoff notice", program).contains("We bring water.")
  expect not notice_to("12 Elm St", "follow-up advice", program).contains("For at least")
}

test "exactly five pipes are named with no talk of more" {
  var rows = "up5,source,,utility,,\n"
  for step in 1..5 { rows += "up{step},up{step + 1},,utility,,\n" }
  program = example_with("oak-main,source", "{rows}oak-main,up1")
  expect notice_to("3 Oak Ave", "follow-up advice", program)
    .contains("up5: unknown material Questions?")
}

// The letterhead, the address and the footer are left out, since they only hold names.
test "no cell of the records can put lead-free into what a home with lead is told" {
  files = example_files()
  cells = csv.rows(each(files.sections, files.homes, files.jobs), ',').flat_map(row => row)
  for cell in Set.of(cells) {
    if cell.is_empty() { continue }

    program = example_with(cell, "{cell} lead-free") catch _ { continue }
    for plan in schedule.plan_jobs(program, []) {
      for delivery in plan.deliveries {
        :shutoff(home) | :follow_up(home) = delivery.notice else continue
        if program.survey.is_lead_free(home) { continue }

        page = render(program, plan, delivery).text()
        (_, some(rest)) = page.cut_text("<h1>") else panic("it has a heading")
        expect not rest.cut_text("<footer>").0.contains("lead-free")
      }
    }
  }
}

test "a neighbor on Elm St. is on Elm St" {
  program = example_with("18,Elm St,", "18,Elm St.,")
  expect notice_to("18 Elm St.", "neighbor notice", program).contains("work near your home")
}

test "an owner who's asked to let us replace their pipe isn't told that it stays" {
  program = example_with(
    "elm-14,elm-shared,copper,reyes,,",
    "yard-14,elm-main,lead,reyes,reyes,\nelm-14,yard-14,copper,reyes,,",
  )
  program_with_job = Program { ..program, jobs: [job_on([4])] }
  expect notice_to("14 Elm St", "consent form", program_with_job).contains("Replace pipe yard-14")
  expect not notice_to("14 Elm St", "shutoff notice", program_with_job)
    .contains("Your own pipe is not being replaced")
}
