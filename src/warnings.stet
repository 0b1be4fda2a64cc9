// Words the warnings that the office and the crew are given. None of them is in a letter.
import time
import ./inventory { HomeId, Inventory }
import ./schedule { Plan }
import ./stamps { Stamp }

fn recipients(count: Int) -> Text { count.with_noun("recipient", "recipients") }

spec fn has_late_notice(plan: Plan) -> Bool {
  any delivery in plan.deliveries { delivery.timing.is_late }
}

// Says which of the job's notices can no longer go out in time.
fn late_warnings(plan: Plan) -> List<Text> {
  claim result.is_empty() == not has_late_notice(plan)

  var counts = Map<Text, Int>()
  for at, delivery in plan.deliveries {
    invariant counts.is_empty() == every i in 0..at { not plan.deliveries[i].timing.is_late }

    if delivery.timing.is_late { counts.increment(delivery.notice.title()) }
  }

  counts.map((title, count) => {
    "{plan.job.name}: {title} is late for {recipients(count)}, unless already sent"
  })
}

// It's only a warning, since such a pipe may serve a shop or an empty lot.
fn missing_home_warning(plan: Plan, records: Inventory) -> Text {
  names = plan.pipes_without_homes.map(id => records.sections[id].name)
  "{plan.job.name}: no home on record gets its water through {names.join(", ")}"
}

fn answer_warnings(plan: Plan, records: Inventory) -> List<Text> {
  plan.standings.filter_map(((owner, standing)) => match standing {
    :refused => "{plan.job.name}: {records.owners[owner].name} has refused"
    :waiting if plan.is_past_return_day =>
      "{plan.job.name}: {records.owners[owner].name} has not signed"
    :waiting | :signed => none
  })
}

// All that the office and the crew have to be told about the job.
pub fn job_warnings(plan: Plan, records: Inventory) -> List<Text> {
  claim result.is_empty()
    == (not has_late_notice(plan)
      and plan.pipes_without_homes.is_empty()
      and answer_warnings(plan, records).is_empty())
  claim every warning in late_warnings(plan) { result.has(warning) }
  claim plan.pipes_without_homes.is_empty() or result.has(missing_home_warning(plan, records))

  var found = late_warnings(plan)
  if not plan.pipes_without_homes.is_empty() { found.push(missing_home_warning(plan, records)) }
  found + answer_warnings(plan, records)
}

pub fn misled_warning(records: Inventory, id: HomeId) -> Text {
  "{records.homes[id].address.in_full()} was told lead-free, but its supply may have lead"
}

// Says which of the notices that `sent` has just recorded went out after their deadlines.
pub fn sent_late_warnings(added: [Stamp], today: time.Date) -> List<Text> {
  var counts = Map<Text, Int>()
  for stamp in added {
    summary = stamp.notice.summary
    if stamp.is_late_on(today) { counts.increment("{summary.job}: {summary.kind.title}") }
  }

  counts.map((what, count) => "{what} went out late for {recipients(count)}")
}
