import csv
import ./example { example_files, load_today }
import ./letters
import ./samples { day, owner_ids, section_ids }
import ./schedule

fn mistakes_in(files: Files) -> List<Text> {
  _ = load_today(files) catch e { return e.problems.map(problem => problem.text()) }
  []
}

fn with_sections(rows: Str) -> Files {
  Files { ..example_files(), sections: example_files().sections + rows }
}

test "the example's links are resolved" {
  records = load_today(example_files()).records()
  expect records.sections[1].owners.is_empty()
  expect records.sections[2] == Section {
    name: "elm-shared",
    fed_by: section_ids([1]),
    material: :lead,
    owners: owner_ids([0, 1, 2]),
    land_owners: owner_ids([1]),
    location: "the shared pipe under the drive of 14 Elm St",
  }

  expect records.homes[3] == Home {
    address: Address { number: "16", street: "Elm St", unit: "Apt 1", city: "Alder, OH 44001" },
    fed_by: section_ids([5]),
    owners: owner_ids([2]),
    occupancy: :tenant,
    resident: "Sam Idris",
  }
}

test "a blank material is unknown" {
  records = load_today(with_sections("x,source,,utility,,\ny,x,Non-Lead,utility,,")).records()
  expect records.sections.last_items(2).map(it => it.material) == [:unknown, :non_lead]
}

test "a section with a mistake is refused" {
  expect mistakes_in(with_sections("x,;,led,,nobody,\ny,elm-99,lead,tran,,a lead-free pipe")) == [
    "sections.csv:14: fed_by: can't be blank",
    "sections.csv:14: material: expected one of lead, unknown, galvanized, copper, plastic, iron, non_lead, but found \"led\"",
    "sections.csv:14: owner: can't be blank",
    "sections.csv:14: land_owner: \"nobody\" isn't in owners.csv",
    "sections.csv:15: fed_by: \"elm-99\" isn't in sections.csv",
    "sections.csv:15: location: can't say \"lead-free\", since it may be sent to a home that isn't",
  ]
}

test "a loop is allowed only if water reaches it" {
  expect mistakes_in(with_sections("x,y;source,iron,utility,,\ny,x,iron,utility,,")).is_empty()
  expect mistakes_in(with_sections("x,y,iron,utility,,\ny,x,iron,utility,,")) == [
    "sections.csv:14: fed_by: doesn't lead back to \"source\"",
    "sections.csv:15: fed_by: doesn't lead back to \"source\"",
  ]
}

test "a home has to be on a listed section, and nobody is listed twice" {
  var files = example_files()
  files.owners += "birch2,BIRCH  RENTALS LLC,900 Market St,\"Canton, OH 44702\",\n"
  files.homes += "12,elm st,,\"Alder, OH 44001\",source,okafor,rented,\n"
  expect mistakes_in(files) == [
    "homes.csv:11: fed_by: \"source\" isn't in sections.csv",
    "homes.csv:11: occupancy: expected owner, tenant or vacant, but found \"rented\"",
    "homes.csv:11: 12 elm st, Alder, OH 44001 is listed twice",
    "owners.csv:8: BIRCH RENTALS LLC, 900 Market St, Canton, OH 44702 is listed twice",
  ]
}

test "a misspelled heading is refused" {
  var files = example_files()
  files.sections = files.sections.replace("land_owner", "landowner")
  expect mistakes_in(files) == ["sections.csv: there's no land_owner column"]
}

fn with_jobs(rows: Str) -> Files {
  Files { ..example_files(), jobs: example_files().jobs + rows }
}

test "a section that's both replaced and cut is only replaced" {
  program = load_today(with_jobs("J,Planned,2027-01-08,2027-01-08,,elm-16,ELM-16; elm-14"))
  expect program.jobs[2] == Job {
    name: "J",
    first_day: day("2027-01-08"),
    last_day: day("2027-01-08"),
    replaces: section_ids([5]),
    only_cuts: section_ids([4]),
  }
}

test "no job changes what a pipe is made of" {
  job = each(
    "planned,2027-01-08,2027-01-08,,elm-14;elm-shared,elm-16",
    "done,2027-01-08,2027-01-08,,elm-14,elm-shared;elm-16",
    "closed,2027-01-08,2027-01-08,,elm-14,elm-shared;elm-16",
  )
  sections = load_today(with_jobs("J,{job}")).records().sections
  expect sections[2..6].map(it => it.material) == [:lead, :lead, :copper, :unknown]
}

test "a job with a mistake is refused" {
  rows = """
    elm-1,,2027-02-30,2027-03-01,,,
    A,planned,2027-03-02,2027-03-01,,elm-16,elm-61
    B,done,2027-01-08,2027-01-09,,elm-16,
    C,planned,2027-01-07,2027-01-07,,elm-16,
    D,planned,9999-12-31,9999-12-31,,elm-16,
    """
  expect mistakes_in(with_jobs(rows)) == [
    "jobs.csv:4: job: \"elm-1\" is listed twice",
    "jobs.csv:4: status: expected planned, done or closed, but found nothing",
    "jobs.csv:4: first_day: expected a date such as 2027-03-15, but found \"2027-02-30\"",
    "jobs.csv:4: the job has no section to replace or cut",
    "jobs.csv:5: cut: \"elm-61\" isn't in sections.csv",
    "jobs.csv:5: last_day is before first_day",
    "jobs.csv:6: the job can't be finished, since its last_day is still to come",
    "jobs.csv:7: the job's days have passed, so mark it done or give it new ones",
    "jobs.csv:8: the follow-up would be after the year 9999",
  ]
}

test "the walk can only list streets that have homes" {
  var files = example_files()
  files.rules += "street_order = oak ave; Elm Street"
  expect mistakes_in(files) == ["rules.txt: street_order: \"Elm Street\" isn't in homes.csv"]
}

type FileName = rules | owners | sections | homes | jobs

test "a damaged file is refused, or else all its letters can be written" (
  which: FileName,
  position: u16,
  new_byte: u8?,
) {
  var files = example_files()
  edit text = files.file(which)
  var bytes = copy text.bytes
  at = Int(position) % bytes.size
  if new_byte is some(byte) { bytes[at] = byte } else { bytes.truncate(at) }
  text = bytes.utf8_lossy()

  program = load_today(files) catch mistakes {
    expect not mistakes.problems.is_empty()
    return
  }

  for plan in schedule.plan_jobs(program, []) {
    for delivery in plan.deliveries {
      expect letters.render(program, plan, delivery).text().ends_with("</section>")
    }
  }
}

fn Files.file(edit self, which: FileName) -> edit Text {
  match which {
    :rules => @rules
    :owners => @owners
    :sections => @sections
    :homes => @homes
    :jobs => @jobs
  }
}

// Returns the example with one cell changed. Row 0 has the headings.
fn with_cell(which: FileName, row: Int, column: Str, value: Str) -> Files {
  var files = example_files(), sheet = csv.Writer.for_programs(',')
  var rows = csv.rows(files.file(which), ',')
  at = rows[0].find_where(heading => heading == column) else panic("there's no such column")
  rows[row][at] = value
  for cells in rows { sheet.write_row(cells) }
  files.file(which) = sheet.take_text()
  files
}

test "no column that a notice depends on can be left out" {
  (which, columns) = each(
    (FileName.owners, "owner name address city"),
    (FileName.sections, "section fed_by material owner land_owner"),
    (FileName.homes, "number street unit city fed_by owner occupancy"),
    (FileName.jobs, "job status first_day last_day replace cut"),
  )
  for column in columns.words() {
    expect mistakes_in(with_cell(which, 0, column, "notes"))
      == ["{which.name}.csv: there's no {column} column"]
  }
}

test "no cell that a notice depends on can be blank" {
  (which, columns) = each(
    (FileName.owners, "name address city"),
    (FileName.sections, "fed_by owner"),
    (FileName.homes, "street city fed_by owner"),
    (FileName.jobs, "job"),
  )
  for column in columns.words() {
    expect mistakes_in(with_cell(which, 2, column, " "))
      == ["{which.name}.csv:3: {column}: can't be blank"]
  }
}

test "one wrong name in any list stops the run" {
  (which, column, good, target) = each(
    (FileName.sections, "fed_by", "elm-main", "sections"),
    (FileName.sections, "owner", "tran", "owners"),
    (FileName.sections, "land_owner", "tran", "owners"),
    (FileName.homes, "fed_by", "elm-12", "sections"),
    (FileName.homes, "owner", "tran", "owners"),
    (FileName.jobs, "replace", "elm-12", "sections"),
    (FileName.jobs, "cut", "elm-18", "sections"),
  )
  expect mistakes_in(with_cell(which, 2, column, "{good}; typo"))
    == ["{which.name}.csv:3: {column}: \"typo\" isn't in {target}.csv"]
}

test "namesakes at other addresses, and one address in two cities, aren't repeats" {
  var files = example_files()
  files.owners += "tran2,Minh Tran,1 Ash St,\"Alder, OH 44001\",\ntran3,Minh Tran,18 Elm St,Canton,\n"
  files.homes += "12,Elm St,,Canton,elm-12,tran2,owner,\n"
  expect mistakes_in(files).is_empty()
}

test "a closed job can't count work that's still to come" {
  expect mistakes_in(with_cell(:jobs, 2, "status", "closed"))
    == ["jobs.csv:3: the job can't be finished, since its last_day is still to come"]
}

test "a job's hours can't call a supply lead-free" {
  expect mistakes_in(with_cell(:jobs, 2, "hours", "lead-free by 4 p.m."))
    == ["jobs.csv:3: hours: can't say \"lead-free\", since it may be sent to a home that isn't"]
}

test "the walk follows the rules' street_order" {
  var files = example_files()
  (elm, oak) = (inventory.HomeId(0), inventory.HomeId(7))
  by_name = load_today(files).walk
  expect by_name.position(elm) < by_name.position(oak)

  files.rules += "street_order = oak ave"
  as_listed = load_today(files).walk
  expect as_listed.position(oak) < as_listed.position(elm)
}

test "a cut that has spilled into a column with no heading stops the run" {
  jobs = """
    ,job,notes,,status,first_day,last_day,replace,cut,
    1,J,shared line,ask Bo,planned,2027-03-15,2027-03-15,,elm-11,elm-18
    """
  expect mistakes_in(Files { ..example_files(), jobs })
    == ["jobs.csv:2: \"elm-18\" has no heading, so move it into cut or give its column one"]
  expect mistakes_in(Files { ..example_files(), jobs: jobs.replace(",elm-18", ";elm-18,") })
    .is_empty()
}

test "ditto marks can't fold two jobs into one" {
  jobs = """
    job,status,first_day,last_day,hours,replace,cut
    A,planned,2027-03-15,2027-03-15,8 to 4,,elm-11
    B,planned,2027-03-16,2027-03-16,",,elm-18
    C,planned,2027-03-17,2027-03-17,",,oak-3
    """
  expect mistakes_in(Files { ..example_files(), jobs })
    == ["jobs.csv:3: a stray \" seems to join this row to the next, so remove it or the line break"]
}

test "a second cut in a numbered column stops the run" {
  jobs = """
    job,status,first_day,last_day,replace,cut,Cut 2
    J,planned,2027-03-15,2027-03-15,,elm-11,oak-3
    """
  expect mistakes_in(Files { ..example_files(), jobs })
    == ["jobs.csv:2: \"oak-3\" is in a second cut column, which isn't read, so move it into cut"]
}

test "no more of a required column can hide under a numbered heading" {
  (which, columns) = each(
    (FileName.owners, "owner name address city"),
    (FileName.sections, "section fed_by material owner land_owner"),
    (FileName.homes, "number street unit city fed_by owner occupancy"),
    (FileName.jobs, "job status first_day last_day replace cut"),
  )
  suffix = each("2", " 2", "_10", ".1", " #2", " (2)")
  for column in columns.words() {
    expect mistakes_in(with_column(which, "{column}{suffix}", "more")).size == 1
    expect mistakes_in(with_column(which, "{column}{suffix}", "")).is_empty()
    expect mistakes_in(with_column(which, "{column} notes{suffix}", "more")).is_empty()
  }
}

// Returns the example with one more column, which has the value in its first row.
fn with_column(which: FileName, heading: Str, value: Str) -> Files {
  var files = example_files(), text = ""
  for at, line in files.file(which).lines() {
    text += "{if at == 0 { heading } else if at == 1 { value } else { "" }},{line}\n"
  }

  files.file(which) = text
  files
}

test "a new pipe can be dug up again, but lead that's found there is the finished job's mistake" {
  files = with_jobs("OAK-2,planned,2027-03-15,2027-03-15,,oak-shared,")
  expect mistakes_in(files).is_empty()

  sections = files.sections.replace("oak-main,copper", "oak-main,lead")
  expect mistakes_in(Files { ..files, sections }) == [
    "jobs.csv:2: replace: job OAK-1 is done, but sections.csv gives \"oak-shared\" as lead, so record its new material, or move it to cut if it stayed",
  ]
}

test "a pipe's name can't call it lead-free" {
  expect mistakes_in(with_sections("lead-free-tap,elm-main,,utility,,")) == [
    "sections.csv:14: section: can't say \"lead-free\", since it may be sent to a home that isn't",
  ]
}

test "an owner can't be listed again with other punctuation" {
  var files = example_files()
  files.owners += "birch2,\"Birch Rentals, L.L.C.\",900 Market St.,Canton OH 44702,\n"
  expect mistakes_in(files)
    == ["owners.csv:8: Birch Rentals, L.L.C., 900 Market St., Canton OH 44702 is listed twice"]
}

type Style = periods | initials | commas | no_commas | apostrophes

fn Style.respell(self, text: Str) -> Text {
  match self {
    :periods => "{text.replace(" ", ". ")}."
    :initials => text.replace("St", "S.t.").replace("OH", "O.H.")
    :commas => text.replace(" ", ",")
    :no_commas => text.replace(",", "")
    :apostrophes => text.replace("l", "l'").replace("a", "a\u{2019}")
  }
}

fn cell_at(which: FileName, row: Int, column: Str) -> Text {
  var files = example_files()
  rows = csv.rows(files.file(which), ',')
  rows[row][rows[0].find_where(heading => heading == column) else panic("there's no such column")]
}

test "punctuation never makes a second owner or home" {
  (which, column) = each(
    (FileName.owners, "name"),
    (FileName.owners, "address"),
    (FileName.owners, "city"),
    (FileName.homes, "street"),
    (FileName.homes, "unit"),
    (FileName.homes, "city"),
  )
  row = each(1..7)
  written = cell_at(which, row, column)
  if written.is_empty() { return }

  var files = example_files()
  var respelled = with_cell(which, row, column, each(Style.all).respell(written))
  prefix = if which == :owners { "other-" } else { "" }
  files.file(which) += "{prefix}{respelled.file(which).lines()[row]}\n"
  expect mistakes_in(files) is [mistake] and mistake.ends_with(" is listed twice")
}

test "punctuation never moves a home to another street" {
  (row, column) = (each(1..10), each("street", "city"))
  style = each(Style.all)
  var plain = example_files()
  var respelled = with_cell(:homes, row, column, style.respell(cell_at(:homes, row, column)))
  plain.rules += "street_order = Oak Ave"
  respelled.rules += "street_order = {style.respell("Oak Ave")}"

  (expected, found) = (load_today(plain), load_today(respelled))
  expect schedule.plan_jobs(found, []).map(plan => plan.deliveries)
    == schedule.plan_jobs(expected, []).map(plan => plan.deliveries)
  for home: inventory.HomeId, _ in found.records().homes {
    expect found.walk.position(home) == expected.walk.position(home)
  }
}

test "punctuation inside a number still tells homes apart" {
  var files = example_files()
  for unit in ["11", "1.1", "1-1"] {
    files.homes += "20,Elm St,{unit},Alder,elm-12,tran,tenant,\n"
  }

  expect mistakes_in(files).is_empty()
}
