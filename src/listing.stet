// Words what `plan` prints for a job.
import ./program { Program }
import ./schedule { Plan }

pub fn list_plan(program: Program, plan: Plan) -> List<Text> {
  var lines: List<Text> = [
    "{plan.job.name} ({plan.job.status.name}), {plan.job.first_day} to {plan.job.last_day}",
  ]
  for delivery in plan.deliveries {
    to = delivery.notice.recipient(program.records())
    title = delivery.notice.title().pad_end(16)
    mark = if delivery.timing.is_late { " (late)" } else { "" }
    lines.push("  {delivery.timing.date}  {title}  {to.name}, {to.address}{mark}")
  }

  for (owner, standing) in plan.standings {
    lines.push("  {standing.name}: {program.records().owners[owner].name}")
  }

  lines
}
