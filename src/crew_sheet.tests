import ./example { example_files, visible_text }
import ./loading { Files }
import ./samples { day }
import ./schedule

fn sheet_for(job: Str, today: Str, files: Files = example_files()) -> Text {
  program = loading.load(files, day(today))
  visible_text(render(program, schedule.plan_jobs(program, [job])[0]).text())
}

test "the sheet lists each owner once, with all that they have to allow" {
  shared_pipe = "pipe elm-shared (the shared pipe under the drive of 14 Elm St)"
  expect sheet_for("ELM-1", "2027-01-08").contains(
    [
      "Signed Owner Permission to",
      "Ada Okafor 12 Elm St 555-0112 Replace {shared_pipe} Replace pipe elm-12 (the branch to 12 Elm St)",
      "Enter 12 Elm St to connect the new pipe",
      "Luis & Marta Reyes 14 Elm St 555-0114 Replace {shared_pipe} Dig on the land over {shared_pipe}",
      "Birch Rentals LLC 900 Market St 555-0190 Replace {shared_pipe}",
      "Work",
    ].join(" ")
  )
}

test "the sheet shows where the job leaves pipe that may have lead" {
  sheet = sheet_for("ELM-1", "2027-01-08")
  expect sheet.contains("Homes that lose water: 5") and sheet.contains("12 Elm St owner None")
  expect sheet.contains("Apt 10 vacant pipe elm-16 (the branch to 16 Elm St): unknown material")
}

test "the crew is told of a late notice" {
  expect not sheet_for("ELM-1", "2027-01-29").contains("is late")
  expect sheet_for("ELM-1", "2027-01-30").contains("consent form is late for 3 recipients")
}

test "work on the utility's own pipe needs no permission" {
  var files = example_files()
  files.jobs += "MAIN,planned,2027-04-01,2027-04-01,,,oak-main"
  sheet = sheet_for("MAIN", "2027-01-08", files)
  expect sheet.contains("None are needed.") and sheet.contains("Cut and rejoin pipe oak-main")
}
