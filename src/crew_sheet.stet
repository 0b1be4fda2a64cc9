// Writes the sheet that a crew checks before it digs. It's made from all the notices that the job
// owes, so it can't disagree with them, and leaves out nobody whose notice has already gone.
import markup
import ./consent { Permission }
import ./inventory { Inventory, OwnerId, SectionId }
import ./program { Program }
import ./schedule { Plan }
import ./standings { Standing }
import ./warnings { job_warnings }
import ./wording { bullets, long_date, permission_text, pipe_name, pipes_staying, shutoff_times }

const tick_box: Html = "<span class=\"box\"></span>"

fn grid(headings: [Str], rows: [Html], if_empty: Str) -> Html {
  if rows.is_empty() { return "<p>{if_empty}</p>" }
  cells: List<Html> = headings.map(heading => "<th>{heading}</th>")
  "<table><thead><tr>{cells}</tr></thead><tbody>{Html.join(rows)}</tbody></table>"
}

fn work_row(records: Inventory, action: Str, id: SectionId) -> Html {
  section = records.sections[id]
  "<tr><td>{action}</td><td>{pipe_name(section)}</td><td>{section.material.description}</td></tr>\n"
}

fn permission_row(
  records: Inventory,
  id: OwnerId,
  form: Set<Permission>,
  standing: Standing?,
) -> Html {
  owner = records.owners[id]
  mark: Html = if standing is some(it) { "{it.name}" } else { tick_box }
  requests = bullets(form.map(permission => permission_text(records, permission)))
  "<tr><td>{mark}</td><td><strong>{owner.name}</strong><br>{owner.address}<br>{owner.phone}</td><td>{requests}</td></tr>\n"
}

fn hold_notice(plan: Plan) -> Html {
  if plan.standings.all(((_, standing)) => standing == :signed) { return "" }
  "<h1 class=\"callout\">Do not dig yet</h1>"
}

pub fn render(program: Program, plan: Plan) -> Html {
  records = program.records()
  job = plan.job
  work = job.replaces.map(id => work_row(records, "Replace", id))
    + job.only_cuts.map(id => work_row(records, "Cut and rejoin", id))

  standings = Map.of_pairs(plan.standings)
  var permissions = List<Html>(), homes = List<Html>()
  for notice in plan.owed {
    if notice is :consent(owner, form) {
      permissions.push(permission_row(records, owner, form, standings.get(owner)))
    }

    if notice is :shutoff(id) {
      home = records.homes[id]
      staying = pipes_staying(program, plan, id)
      remaining: Html = if staying.is_empty() { "None" } else { bullets(staying) }
      homes.push(
        "<tr><td>{tick_box}</td><td>{home.address.line()}</td><td>{home.occupancy.name}</td><td>{remaining}</td></tr>\n"
      )
    }
  }

  warnings: List<Html> =
    job_warnings(plan, records).map(warning => "<p class=\"callout\">{warning}.</p>")
  """
    <section class="crew">
    <header><strong>{program.rules.program}</strong>, {program.rules.phone}. Prepared on {long_date(program.days.today)}.</header>
    {hold_notice(plan)}<h1>Crew sheet for job {job.name}</h1>
    <p>Water is off {shutoff_times(job)}.</p>
    {warnings}
    <h2>Permissions to have in hand before you dig</h2>
    {grid(["Signed", "Owner", "Permission to"], permissions, "None are needed.")}
    <h2>Work</h2>
    {grid(["Action", "Section", "Material on record"], work, "None.")}
    <h2>Homes that lose water: {homes.size}</h2>
    {grid(["Water back", "Home", "Occupancy", "Pipe left that may have lead"], homes, "None are on record.")}
    </section>
    """
}
