// Turns the text of the program's files into checked records.
import time
import unicode
import ./answers { Answers, read_answers }
import ./calendar { Calendar }
import ./fields { Field, Place, Problems, keyword }
import ./history { History }
import ./inventory {
  Address, Home, Inventory, Material, Occupancy, Owner, OwnerId, Section, SectionId, postal_key,
}
import ./jobs { Job, Status }
import ./network { Network }
import ./policy { Policy }
import ./program { Program }
import ./sent_file { read_sent }
import ./sheets { Names, Row, read_rows }
import ./supply { Survey, is_suspect }

// What feeds the topmost sections. It's spelled out, since a blank could hide a lead pipe upstream.
const source = "source"
const utility = "utility"

// The columns that each file has to have.
const owner_columns = ["owner", "name", "address", "city"]
const section_columns = ["section", "fed_by", "material", "owner", "land_owner"]
const home_columns = ["number", "street", "unit", "city", "fed_by", "owner", "occupancy"]
const job_columns = ["job", "status", "first_day", "last_day", "replace", "cut"]
const answer_columns = ["job", "owner", "form_date", "answer"]

pub data Files {
  rules: Text,
  owners: Text,
  sections: Text,
  homes: Text,
  jobs: Text,
  sent: Text = "",
  answers: Text? = none,
}

type Directory { owners: Names, sections: Names }

fn Directory.find_owners(self, field: Field, edit problems: Problems) -> List<OwnerId> {
  @owners.find_all(field, utility, edit problems).map(position => OwnerId(position))
}

fn Directory.find_sections(
  self,
  field: Field,
  reserved: Str?,
  edit problems: Problems,
) -> List<SectionId> {
  @sections.find_all(field, reserved, edit problems).map(position => SectionId(position))
}

fn required_list(row: Row, column: Str, edit problems: Problems) -> Field {
  field = row.field(column)
  if field.items().is_empty() { field.reject(edit problems, "can't be blank") }
  field
}

fn read_owner(row: Row, edit problems: Problems) -> Owner {
  Owner {
    short_name: row.field("owner").text,
    name: row.field("name").required(edit problems),
    address: row.field("address").required(edit problems),
    city: row.field("city").required(edit problems),
    phone: row.field("phone").text,
  }
}

fn read_material(field: Field, edit problems: Problems) -> Material {
  if Material.from_name(keyword(field.text)) is some(material) { return material }
  if not field.text.is_empty() {
    field.expected(edit problems, "one of {Material.all.map(it => it.name).join(", ")}")
  }

  :unknown
}

fn read_section(row: Row, directory: Directory, edit problems: Problems) -> Section {
  Section {
    name: row.field("section").wording(edit problems),
    fed_by: directory.find_sections(
      required_list(row, "fed_by", edit problems),
      source,
      edit problems,
    ),
    material: read_material(row.field("material"), edit problems),
    owners: directory.find_owners(required_list(row, "owner", edit problems), edit problems),
    land_owners: directory.find_owners(row.field("land_owner"), edit problems),
    location: row.field("location").wording(edit problems),
  }
}

// Whether this row of sections.csv gives a material that may have lead.
spec fn lists_lead(row: Row) -> Bool {
  keyword(row.field("material").text) is "lead" | "unknown" | "galvanized" | ""
}

fn read_sections(rows: [Row], directory: Directory, edit problems: Problems) -> List<Section> {
  claim result.size == rows.size
  claim every at, row in rows {
    if lists_lead(row) { result[at].material is :lead | :unknown | :galvanized }
  }

  rows.map(row => read_section(row, directory, edit problems))
}

fn read_occupancy(field: Field, edit problems: Problems) -> Occupancy {
  if Occupancy.from_name(keyword(field.text)) is some(occupancy) { return occupancy }
  field.expected(edit problems, "owner, tenant or vacant")
  :tenant
}

fn read_home(row: Row, directory: Directory, edit problems: Problems) -> Home {
  Home {
    address: Address {
      number: row.field("number").text,
      street: row.field("street").required(edit problems),
      unit: row.field("unit").text,
      city: row.field("city").required(edit problems),
    },
    fed_by: directory.find_sections(
      required_list(row, "fed_by", edit problems),
      none,
      edit problems,
    ),
    owners: directory.find_owners(required_list(row, "owner", edit problems), edit problems),
    occupancy: read_occupancy(row.field("occupancy"), edit problems),
    resident: row.field("resident").text,
  }
}

fn read_status(field: Field, edit problems: Problems) -> Status? {
  status = Status.from_name(keyword(field.text))
  if status is none { field.expected(edit problems, "planned, done or closed") }
  status
}

fn read_job(row: Row, directory: Directory, edit problems: Problems) -> Job? {
  claim problems.found.size >= old problems.found.size
  claim result is not none or problems.found.size > old problems.found.size

  status = read_status(row.field("status"), edit problems)
  first_day = row.field("first_day").date(edit problems)
  last_day = row.field("last_day").date(edit problems)
  hours = row.field("hours").wording(edit problems)
  replaces = directory.find_sections(row.field("replace"), none, edit problems)
  cuts = directory.find_sections(row.field("cut"), none, edit problems)
  if row.field("replace").items().is_empty() and row.field("cut").items().is_empty() {
    problems.add(row.place, "the job has no section to replace or cut")
  }

  Job {
    name: row.field("job").text,
    first_day: try first_day,
    last_day: try last_day,
    hours,
    replaces,
    only_cuts: Set.of(cuts).difference(Set.of(replaces)).keys(),
    status: try status,
  }
}

fn date_mistake(job: Job, rules: Policy, days: Calendar) -> Str? {
  if job.last_day < job.first_day {
    "last_day is before first_day"
  } else if job.status != :planned and job.last_day > days.today {
    "the job can't be finished, since its last_day is still to come"
  } else if job.status == :planned and job.last_day < days.today {
    "the job's days have passed, so mark it done or give it new ones"
  } else if days.days_after(job.last_day, rules.follow_up_days) is none {
    "the follow-up would be after the year 9999"
  } else {
    none
  }
}

// An owner who was listed under two names would get two consent forms.
fn reject_repeats(rows: [Row], descriptions: [Text], edit problems: Problems) {
  var seen = Set<Text>()
  for at, description in descriptions {
    if not seen.add(postal_key(description)) {
      problems.add(rows[at].place, "{description} is listed twice")
    }
  }
}

fn reject_unknown_streets(rules: Policy, homes: [Home], edit problems: Problems) {
  streets = Set.of(homes.map(home => postal_key(home.address.street)))
  for street in rules.street_order {
    if not streets.has(postal_key(street)) {
      problems.add(
        Place { file: policy.file_name },
        "street_order: \"{street}\" isn't in homes.csv",
      )
    }
  }
}

// Sections that only feed each other have lost a link, which may be to a cut or to a lead pipe.
fn reject_dry_sections(rows: [Row], pipes: Network, edit problems: Problems) {
  var topmost = List<SectionId>()
  for at, row in rows {
    if row.field("fed_by").items().any(item => unicode.name_key(item.text) == source) {
      topmost.push(SectionId(at))
    }
  }

  with_water = pipes.sections_below(topmost)
  for at, row in rows {
    if not with_water.has(SectionId(at)) {
      row.field("fed_by").reject(edit problems, "doesn't lead back to \"{source}\"")
    }
  }
}

// Whether sections.csv rules out lead in each pipe that the job has already replaced.
spec fn is_work_recorded(records: Inventory, job: Job) -> Bool {
  job.status == :planned or every id in job.replaces { not is_suspect(records, id) }
}

// Either the job or sections.csv is wrong, and only the office can tell which.
fn reject_unrecorded_work(
  rows: [Row],
  records: Inventory,
  all_jobs: [Job],
  edit problems: Problems,
) {
  claim problems.found.is_empty()
    == ((old problems).found.is_empty()
      and every job in all_jobs { is_work_recorded(records, job) })

  for at, job in all_jobs {
    if job.status == :planned { continue }

    for id in job.replaces {
      pipe = records.sections[id]
      if not pipe.material.may_have_lead { continue }

      rows[at].field("replace").reject(
        edit problems,
        "job {job.name} is {job.status.name}, but sections.csv gives \"{pipe.name}\" as {pipe.material.name}, so record its new material, or move it to cut if it stayed",
      )
    }
  }
}

// The rows of the CSV files, before any is compared with another file's.
data Tables {
  owners: List<Row>,
  sections: List<Row>,
  homes: List<Row>,
  jobs: List<Row>,
  answers: List<Row>?,
  history: History,
}

// The first stage finds the mistakes in a file's shape, such as a missing column, and any in
// sent.csv.
fn parse_tables(files: Files) -> Tables {
  var problems = Problems()
  tables = Tables {
    owners: read_rows("owners.csv", files.owners, owner_columns, edit problems),
    sections: read_rows("sections.csv", files.sections, section_columns, edit problems),
    homes: read_rows("homes.csv", files.homes, home_columns, edit problems),
    jobs: read_rows("jobs.csv", files.jobs, job_columns, edit problems),
    answers: files.answers.map(
      text => read_rows("answers.csv", text, answer_columns, edit problems)
    ),
    history: History(read_sent(files.sent, edit problems).rows),
  }

  problems.fail_if_any()
  tables
}

fn read_inventory(tables: Tables, directory: Directory, edit problems: Problems) -> Inventory {
  owners = tables.owners.map(row => read_owner(row, edit problems))
  sections = read_sections(tables.sections, directory, edit problems)
  homes = tables.homes.map(row => read_home(row, directory, edit problems))
  reject_repeats(
    tables.owners,
    owners.map(it => "{it.name}, {it.address}, {it.city}"),
    edit problems,
  )
  reject_repeats(tables.homes, homes.map(it => it.address.in_full()), edit problems)
  Inventory { owners, sections, homes }
}

fn read_jobs(
  rows: [Row],
  directory: Directory,
  rules: Policy,
  days: Calendar,
  edit problems: Problems,
) -> List<Job> {
  claim result.size == rows.size or not problems.found.is_empty()

  var all_jobs = List<Job>()
  for row in rows {
    job = read_job(row, directory, edit problems) else continue
    if date_mistake(job, rules, days) is some(mistake) { problems.add(row.place, mistake) }
    all_jobs.push(job)
  }

  all_jobs
}

// What the tables say, with an id in place of each name that refers to another row.
data Linked { records: Inventory, jobs: List<Job>, answers: Answers? }

// The second stage finds the mistakes in each row, such as a wrong date or a name that isn't
// listed.
fn link_tables(tables: Tables, rules: Policy, days: Calendar) -> Linked {
  claim if succeeds {
    result.records.sections.size == tables.sections.size
      and result.records.homes.size == tables.homes.size
      and result.jobs.size == tables.jobs.size
  }

  claim if succeeds {
    every at, row in tables.sections {
      if lists_lead(row) {
        result.records.sections[at].material is :lead | :unknown | :galvanized
      }
    }
  }

  var problems = Problems()
  directory = Directory {
    owners: Names("owners.csv", tables.owners, "owner", utility, edit problems),
    sections: Names("sections.csv", tables.sections, "section", source, edit problems),
  }

  records = read_inventory(tables, directory, edit problems)
  reject_unknown_streets(rules, records.homes, edit problems)

  job_names = Names("jobs.csv", tables.jobs, "job", none, edit problems)
  answers = tables.answers.map(
    rows => read_answers(rows, job_names, directory.owners, tables.history, edit problems)
  )
  all_jobs = read_jobs(tables.jobs, directory, rules, days, edit problems)
  problems.fail_if_any()
  Linked { records, jobs: all_jobs, answers }
}

// The last stage finds the mistakes that only show once every pipe's feeds and material are known.
fn check_pipes(tables: Tables, pipes: Network, all_jobs: [Job]) {
  var problems = Problems()
  reject_unrecorded_work(tables.jobs, pipes.inventory, all_jobs, edit problems)
  reject_dry_sections(tables.sections, pipes, edit problems)
  problems.fail_if_any()
}

// Each stage reports all its mistakes, but ends the load if it has any, since later ones would only
// be their echoes.
pub fn load(files: Files, today: time.Date) -> Program {
  // No home or job that was read is left out.
  claim if succeeds {
    any read_rows(file: name) returned rows {
      name == "homes.csv" and rows.size == result.records().homes.size
    }
  }

  claim if succeeds {
    any read_rows(file: name) returned rows { name == "jobs.csv" and rows.size == result.jobs.size }
  }

  // A pipe counts as lead if sections.csv says so, whatever the other files say.
  claim if succeeds {
    any read_rows(file: name, text: contents) returned rows {
      name == "sections.csv" and contents == files.sections and every at, row in rows {
        if lists_lead(row) { is_suspect(result.records(), SectionId(at)) }
      }
    }
  }

  // No finished job is taken to have replaced a pipe that still counts as lead.
  claim if succeeds {
    every job in result.jobs { is_work_recorded(result.records(), job) }
  }

  claim if succeeds { result.days.today == today }

  rules = policy.parse(files.rules)
  days = Calendar { today, holidays: rules.holidays }
  tables = parse_tables(files)
  linked = link_tables(tables, rules, days)
  survey = Survey(take linked.records)
  check_pipes(tables, survey.network, linked.jobs)

  // This frees the rows before the indexes are built.
  Tables { history, .. } = take tables
  Program(rules, days, survey, take linked.jobs, history, take linked.answers)
}
