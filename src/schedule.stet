// Lists every notice to send, for the chosen jobs.
import time
import unicode
import ./calendar { Timing }
import ./history { may_be_last, may_be_taken_back, topic_of }
import ./inventory { HomeId, Inventory, OwnerId, SectionId }
import ./jobs { Job }
import ./network { is_below, serves_a_home }
import ./notices { Notice, notices_for }
import ./printed { is_still_true, summarize }
import ./program { Program }
import ./sent_file { Sent }
import ./standings { Standing, standings_for }
import ./suspects { Remaining }

pub data Delivery {
  notice: Notice,
  timing: Timing,
  replaces: time.Date? = none,  // the date on an earlier notice that no longer holds
  edition: Int = 1,
}

// A job, all the notices that it owes, and those that are still to send in the order of their
// dates.
pub data Plan {
  job: Job,
  replaced: Set<SectionId>,
  below_new_pipe: Set<HomeId>,
  remaining: Remaining,
  pipes_without_homes: List<SectionId>,
  owed: List<Notice>,
  deliveries: List<Delivery>,
  standings: List<(OwnerId, Standing)>,
  is_past_return_day: Bool,
}

pub data NoSuchJob { name: Text }

// Whether the plan has just the pipes that an open job leaves dry, and that lead to no home.
spec fn Plan.has_pipes_without_homes(self, records: Inventory) -> Bool {
  every id: SectionId {
    @pipes_without_homes.has(id)
      == (@job.status != :closed
        and is_below(records, @job.replaces + @job.only_cuts, id)
        and not serves_a_home(records, id))
  }
}

// Whether the row may have been the last notice like this one to go out.
spec fn may_be_last_like(program: Program, job: Job, notice: Notice, row: Sent) -> Bool {
  summary = summarize(program, job, notice)
  may_be_last(program.history.rows, row, topic_of(summary), summary.to.name)
}

fn find_last_sent(program: Program, job: Job, notice: Notice) -> List<Size> {
  claim every at: Size {
    result.has(at)
      == (program.history.rows.get(at) is some(row) and may_be_last_like(program, job, notice, row))
  }

  // This only saves the time that a summary takes.
  if program.history.rows.is_empty() { return [] }

  now = summarize(program, job, notice)
  program.history.find_last(topic_of(now), now.to.name)
}

// Whether the notice in this row can stand for this one.
spec fn stands_for(program: Program, job: Job, notice: Notice, row: Sent) -> Bool {
  is_still_true(row.notice, program.records(), job, notice)
    and not (notice is :shutoff(_) | :hanger(_) and may_be_taken_back(program.history.rows, row))
}

fn holds(program: Program, job: Job, notice: Notice, row: Sent) -> Bool {
  claim result == stands_for(program, job, notice, row)

  // Advice from before the work ended never stands for the advice that's owed after it.
  claim if result and notice is :follow_up(_) { row.notice.date >= job.last_day }

  row.notice.still_holds(summarize(program, job, notice))
    and not (notice is :shutoff(_) | :hanger(_)
      and program.history.may_have_neighbor_notice_after(row))
}

// Whether a notice like it was sent, and whichever was the last still holds.
fn is_covered(program: Program, job: Job, notice: Notice) -> Bool {
  spec rows = program.history.rows
  claim result
    == ((any row in rows { may_be_last_like(program, job, notice, row) }) and every row in rows {
      if may_be_last_like(program, job, notice, row) { stands_for(program, job, notice, row) }
    })

  last = find_last_sent(program, job, notice)
  not last.is_empty() and last.all(at => holds(program, job, notice, program.history.rows[at]))
}

spec fn needs_replacing(program: Program, job: Job, notice: Notice, row: Sent) -> Bool {
  may_be_last_like(program, job, notice, row) and not stands_for(program, job, notice, row)
}

// The date on the notice that this one replaces, or the latest if it could be any of several.
fn replaced_date(program: Program, job: Job, notice: Notice) -> time.Date? {
  claim if result is some(date) {
    any row in program.history.rows {
      needs_replacing(program, job, notice, row) and row.notice.date == date
    }
  }

  claim every row in program.history.rows {
    if needs_replacing(program, job, notice, row) {
      result is some(date) and row.notice.date <= date
    }
  }

  rows = program.history.rows[..]
  outdated =
    find_last_sent(program, job, notice).filter(at => not holds(program, job, notice, rows[at]))
  prove every at, row in rows {
    outdated.has(at) == needs_replacing(program, job, notice, row)
  }

  latest = try outdated.max_by(at => rows[at].notice.date.day_number())
  rows[latest].notice.date
}

// The order of sent.csv's rows changes neither whether a notice is due, nor what it replaces.
pub proof fn row_order_changes_no_notice(
  program: Program,
  sorted: Program,
  job: Job,
  notice: Notice,
) {
  require identical(sorted, Program { ..program, history: sorted.history })
  require is_permutation(sorted.history.rows, program.history.rows)

  claim if is_covered(program, job, notice) returns before
      and is_covered(sorted, job, notice) returns after {
    after == before
  }

  claim if replaced_date(program, job, notice) returns before
      and replaced_date(sorted, job, notice) returns after {
    after == before
  }

  each_row_is_judged_alike(program, sorted, job, notice)
  each_row_is_judged_alike(sorted, program, job, notice)
}

proof fn each_row_is_judged_alike(program: Program, sorted: Program, job: Job, notice: Notice) {
  require identical(sorted.survey, program.survey)
  require is_permutation(sorted.history.rows, program.history.rows)

  claim every row in program.history.rows {
    any same in sorted.history.rows {
      same.notice.date == row.notice.date
        and may_be_last_like(sorted, job, notice, same)
          == may_be_last_like(program, job, notice, row)
        and stands_for(sorted, job, notice, same) == stands_for(program, job, notice, row)
    }
  }

  rows = program.history.rows
  prove identical(summarize(sorted, job, notice), summarize(program, job, notice))
  prove every row in rows {
    any same in sorted.history.rows { identical(same, row) }
  }

  prove every row in sorted.history.rows {
    any same in rows { identical(same, row) }
  }

  prove every row: Sent {
    may_be_last_like(sorted, job, notice, row) == may_be_last_like(program, job, notice, row)
  }

  prove every row: Sent {
    stands_for(sorted, job, notice, row) == stands_for(program, job, notice, row)
  }
}

fn still_due(program: Program, job: Job, owed: [Notice]) -> List<Notice> {
  claim identical(result, owed.filter(notice => not is_covered(program, job, notice)))

  owed.filter(notice => not is_covered(program, job, notice))
}

fn delivery_of(program: Program, job: Job, notice: Notice) -> Delivery {
  claim identical(result.notice, notice) and notice.is_well_timed(result.timing, program, job)

  // A replacement gives the last one's date, and goes out today unless it's a hanger or advice.
  claim result.replaces == replaced_date(program, job, notice)
  claim if result.replaces is not none {
    notice is :hanger(_) | :follow_up(_) or result.timing.date == program.days.today
  }

  replaces = replaced_date(program, job, notice)
    else return Delivery { notice, timing: notice.timing(program, job) }
  Delivery {
    notice,
    timing: notice.replacement_timing(program, job),
    replaces,
    edition: program.history.next_edition(topic_of(summarize(program, job, notice))),
  }
}

fn plan_job(program: Program, job: Job) -> Plan {
  // Dating the notices neither loses nor repeats one that's still due.
  claim identical(result.owed, notices_for(program, job))
  claim is_permutation(result.deliveries.map(it => it.notice), still_due(program, job, result.owed))
  claim every it in result.deliveries { it.notice.is_well_timed(it.timing, program, job) }
  claim every it in result.deliveries { identical(it, delivery_of(program, job, it.notice)) }
  claim result.standings == standings_for(program, job, result.owed)
  claim result.job == job
  claim result.has_pipes_without_homes(program.records())

  owed = notices_for(program, job)
  due = still_due(program, job, owed)
  deliveries = due.map(notice => delivery_of(program, job, notice))
  prove identical(deliveries.map(it => it.notice), due)
  Plan {
    job,
    replaced: Set.of(job.replaces),
    below_new_pipe: program.survey.network.homes_below(job.replaces),
    remaining: program.suspects.after_replacing(program.survey.network, job.replaces),
    pipes_without_homes: if job.status == :closed {
      []
    } else {
      program.survey.pipes_without_homes(job.cuts())
    },
    standings: standings_for(program, job, owed),
    is_past_return_day: time.days_between(program.days.today, job.first_day)
      < program.rules.consent_return_days,
    owed,
    deliveries: deliveries.sorted_by(delivery => delivery.timing.date),
  }
}

spec fn is_named(job: Job, name: Str) -> Bool {
  unicode.name_key(job.name) == unicode.name_key(name)
}

// Plans the jobs with these names, or all that aren't closed if there are no names.
pub fn plan_jobs(program: Program, names: [Text]) -> List<Plan> {
  // Every open job is planned once, or else every job that's asked for.
  claim if names.is_empty() {
    succeeds and result.map(plan => plan.job) == program.jobs.filter(job => job.status != :closed)
  }

  claim if succeeds and not names.is_empty() {
    result.map(plan => plan.job)
      == program.jobs.filter(job => names.any(name => is_named(job, name)))
  }

  claim fails == any name in names { not program.jobs.any(job => is_named(job, name)) }

  // Each plan has its job's notices that are still due, once each, and dated by their own rules.
  claim if succeeds {
    every plan in result {
      identical(plan.owed, notices_for(program, plan.job))
        and is_permutation(
          plan.deliveries.map(it => it.notice),
          still_due(program, plan.job, plan.owed),
        )
    }
  }

  claim if succeeds {
    every plan in result {
      every it in plan.deliveries { it.notice.is_well_timed(it.timing, program, plan.job) }
    }
  }

  claim if succeeds {
    every plan in result {
      every it in plan.deliveries { identical(it, delivery_of(program, plan.job, it.notice)) }
    }
  }

  claim if succeeds {
    every plan in result {
      plan.standings == standings_for(program, plan.job, plan.owed)
    }
  }

  claim if succeeds {
    every plan in result { plan.has_pipes_without_homes(program.records()) }
  }

  for name in names {
    key = unicode.name_key(name)
    if not program.jobs.any(job => unicode.name_key(job.name) == key) { fail NoSuchJob { name } }
  }

  wanted = Set.of(names.map(name => unicode.name_key(name)))
  prove wanted.is_empty() == names.is_empty()
  prove every job in program.jobs {
    wanted.has(unicode.name_key(job.name)) == names.any(name => is_named(job, name))
  }

  program.jobs
    .filter(job => if wanted.is_empty() {
      job.status != :closed
    } else {
      wanted.has(unicode.name_key(job.name))
    })
    .map(job => plan_job(program, job))
}

pub spec fn Plan.has_late_notice(self) -> Bool {
  any delivery in @deliveries { delivery.timing.is_late }
}

// Says which of the job's notices can no longer go out in time.
fn Plan.late_warnings(self) -> List<Text> {
  claim result.is_empty() == not @has_late_notice()

  var counts = Map<Text, Int>()
  for at, delivery in @deliveries {
    invariant counts.is_empty() == every i in 0..at { not @deliveries[i].timing.is_late }

    if delivery.timing.is_late { counts.increment(delivery.notice.title()) }
  }

  counts.map(
    (
      title,
      count,
    ) => "{@job.name}: {title} is late for {count.with_noun("recipient", "recipients")}, unless already sent"
  )
}

// It's only a warning, since such a pipe may serve a shop or an empty lot.
fn Plan.missing_home_warning(self, records: Inventory) -> Text {
  names = @pipes_without_homes.map(id => records.sections[id].name)
  "{@job.name}: no home on record gets its water through {names.join(", ")}"
}

fn Plan.answer_warnings(self, records: Inventory) -> List<Text> {
  @standings.filter_map(((owner, standing)) => match standing {
    :refused => "{@job.name}: {records.owners[owner].name} has refused"
    :waiting if @is_past_return_day => "{@job.name}: {records.owners[owner].name} has not signed"
    :waiting | :signed => none
  })
}

// All that the office and the crew have to be told about the job.
pub fn Plan.warnings(self, records: Inventory) -> List<Text> {
  claim result.is_empty()
    == (not @has_late_notice()
      and @pipes_without_homes.is_empty()
      and @answer_warnings(records).is_empty())
  claim every warning in @late_warnings() { result.has(warning) }
  claim @pipes_without_homes.is_empty() or result.has(@missing_home_warning(records))

  var warnings = @late_warnings()
  if not @pipes_without_homes.is_empty() { warnings.push(@missing_home_warning(records)) }
  warnings + @answer_warnings(records)
}

pub fn Plan.listing(self, program: Program) -> List<Text> {
  var lines: List<Text> = ["{@job.name} ({@job.status.name}), {@job.first_day} to {@job.last_day}"]
  for delivery in @deliveries {
    to = delivery.notice.recipient(program.records())
    title = delivery.notice.title().pad_end(16)
    mark = if delivery.timing.is_late { " (late)" } else { "" }
    lines.push("  {delivery.timing.date}  {title}  {to.name}, {to.address}{mark}")
  }

  for (owner, standing) in @standings {
    lines.push("  {standing.name}: {program.records().owners[owner].name}")
  }

  lines
}
