// Helpers for the scenes in this folder, which run the real main on a simulated machine.
import server/scenarios { CommandResult, read_file, run_command, write_file }
import ../example { example_files }
import ../fields
import ../loading { Files }
import ../main

// Runs a test's commands on a machine that has these files in the folder `in`.
pub fn with_files(files: Files, scene: fn()) {
  scenarios.run(
    main.main,
    autostart: false,
    files: [
      ("in/rules.txt", files.rules),
      ("in/owners.csv", files.owners),
      ("in/sections.csv", files.sections),
      ("in/homes.csv", files.homes),
      ("in/jobs.csv", files.jobs),
    ],
    scene,
  )
}

pub fn with_example(scene: fn()) { with_files(example_files(), scene) }

pub fn write_records(files: Files) {
  write_file("in/owners.csv", files.owners)
  write_file("in/sections.csv", files.sections)
  write_file("in/homes.csv", files.homes)
  write_file("in/jobs.csv", files.jobs)
}

pub fn write_answers(rows: [Text]) {
  write_file("in/answers.csv", "job,owner,form_date,answer\n{rows.join("\n")}\n")
}

pub fn plan_on(today: Str) -> CommandResult { run_command("plan in --today {today}") }

pub fn due_on(today: Str) -> List<Text> {
  outcome = plan_on(today)
  expect outcome.exit_code == 0
  outcome.stdout.lines().filter(line => line.starts_with("  2")).map(line => fields.tidy(line))
}

pub const write_example = "write in --out out --today 2027-01-08"

pub fn write_on(today: Str, out: Str = "out") {
  expect run_command("write in --out {out} --today {today}").exit_code == 0
}

pub fn send(pack: Str, today: Str) -> CommandResult {
  run_command("sent in {pack} --today {today}")
}

// Writes the packs, and records those of these days as sent on their days.
pub fn mail_packs(today: Str, out: Str, packs: [Str]) {
  write_on(today, out)
  for pack in packs { expect send("{out}/{pack}.html", pack[..10]).exit_code == 0 }
}

pub fn written(name: Str, out: Str = "out") -> Text {
  read_file("{out}/{name}") else panic("{name} wasn't written")
}

pub fn pages_in(name: Str, out: Str = "out") -> List<Text> {
  pack = written(name, out)
  pack.split_text("<section ").list()[1..].map(page => "<section {page}")
}

pub fn bullets_in(page: Str) -> List<Text> {
  page.split_text("<li>").map(part => copy part.cut('<').0)[1..].sorted()
}

pub fn unrecorded(line: Int, job: Str, status: Str, pipe: Str, material: Str) -> Text {
  mistake = "job {job} is {status}, but sections.csv gives \"{pipe}\" as {material}"
  remedies = "record its new material, or move it to cut if it stayed"
  "jobs.csv:{line}: replace: {mistake}, so {remedies}\n"
}

pub fn lead_warning(address: Str) -> Text {
  "warning: {address} was told lead-free, but its supply may have lead\n"
}
