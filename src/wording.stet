// Phrases that the letters, the hangers and the crew sheets share.
import markup
import time
import zone
import ./consent { Permission }
import ./inventory { HomeId, Inventory, Section, SectionId }
import ./jobs { Job }
import ./network { Route }
import ./program { Program }
import ./schedule { Plan }
import ./supply { brings_lead }
import ./suspects { pipes_named }

pub fn long_date(date: time.Date) -> Text { zone.format("%A, %B %-d, %Y", date.start_of_day()) }

// Completes a sentence such as "We will be working …".
pub fn work_days(job: Job) -> Text {
  if job.first_day == job.last_day { return "on {long_date(job.first_day)}" }
  "from {long_date(job.first_day)} to {long_date(job.last_day)}"
}

pub fn shutoff_times(job: Job) -> Text {
  if job.hours.is_empty() { work_days(job) } else { "{work_days(job)} ({job.hours})" }
}

pub fn pipe_name(section: Section) -> Text {
  if section.location.is_empty() { return "pipe {section.name}" }
  "pipe {section.name} ({section.location})"
}

pub fn permission_text(records: Inventory, permission: Permission) -> Text {
  match permission {
    :replace_pipe(id) => "Replace {pipe_name(records.sections[id])}"
    :cut_pipe(id) => "Cut and rejoin {pipe_name(records.sections[id])}"
    :dig_land(id) => "Dig on the land over {pipe_name(records.sections[id])}"
    :enter_home(id) => "Enter {records.homes[id].address.line()} to connect the new pipe"
  }
}

pub fn bullets(items: [Text]) -> Html {
  entries: List<Html> = items.map(item => "<li>{item}</li>")
  "<ul>{entries}</ul>"
}

// Describes the pipes that may have lead and will still feed the home after the job.
pub fn pipes_staying(program: Program, plan: Plan, home: HomeId) -> List<Text> {
  records = program.records()
  staying = program.suspects.above(program.survey.network, home, plan.remaining)
  var lines = staying.first_items(pipes_named)
    .map(id => "{pipe_name(records.sections[id])}: {records.sections[id].material.description}")
  if staying.size > pipes_named { lines.push("more pipe further up the line") }
  lines
}

// This is the only place where a letter says "lead-free".
fn lead_free_statement(as_of: Str) -> Html {
  """
    <p>As of {as_of}, our records show that <strong>the pipes that supply this home are lead-free.</strong>
    Faucets, solder and plumbing inside the building can still contain lead.</p>
    """
}

// Says what the home's supply is made of. It goes by the records, and never by the job's dates.
pub fn supply_statement(program: Program, plan: Plan, home: HomeId) -> Html {
  claim every route: Route {
    if brings_lead(program.records(), route, home) { lead_free_statement never called }
  }

  as_of = long_date(program.days.today)
  if program.survey.is_lead_free(home) { return lead_free_statement(as_of) }

  staying = pipes_staying(program, plan, home)
  outlook: Html = if staying.is_empty() {
    "<p>This job is planned to replace all of that pipe. Until we write to confirm that it has, use a filter for drinking and cooking.</p>"
  } else {
    "<p>This job leaves the following in place, so keep using a filter for drinking and cooking:</p>{bullets(staying)}"
  }

  """
    <p>As of {as_of}, our records show that <strong>this home's water runs through pipe that may contain lead.</strong></p>
    {outlook}
    """
}
