// Lists every notice to send, for the chosen jobs.
import unicode
import ./calendar { Timing }
import ./inventory { HomeId, SectionId }
import ./jobs { Job }
import ./loading { Program }
import ./notices { Notice, notices_for }
import ./suspects { Remaining }

pub data Delivery { notice: Notice, timing: Timing }

// A job, and its notices in the order of their dates.
pub data Plan {
  job: Job,
  replaced: Set<SectionId>,
  below_new_pipe: Set<HomeId>,
  remaining: Remaining,
  deliveries: List<Delivery>,
}

pub data NoSuchJob { name: Text }

fn plan_job(program: Program, job: Job) -> Plan {
  // Dating the notices neither loses nor repeats one.
  claim is_permutation(result.deliveries.map(it => it.notice), notices_for(program, job))
  claim every it in result.deliveries { it.notice.is_well_timed(it.timing, program, job) }
  claim result.job == job

  deliveries = notices_for(program, job)
    .map(notice => Delivery { notice, timing: notice.timing(program, job) })
  Plan {
    job,
    replaced: Set.of(job.replaces),
    below_new_pipe: program.survey.network.homes_below(job.replaces),
    remaining: program.suspects.after_replacing(program.survey.network, job.replaces),
    deliveries: deliveries.sorted_by(delivery => delivery.timing.date),
  }
}

spec fn is_named(job: Job, name: Str) -> Bool {
  unicode.name_key(job.name) == unicode.name_key(name)
}

// Plans the jobs with these names, or all that aren't closed if there are no names.
pub fn plan_jobs(program: Program, names: [Text]) -> List<Plan> {
  // Every open job is planned once, or else every job that's asked for.
  claim if names.is_empty() {
    succeeds and result.map(plan => plan.job) == program.jobs.filter(job => job.status != :closed)
  }

  claim if succeeds and not names.is_empty() {
    result.map(plan => plan.job)
      == program.jobs.filter(job => names.any(name => is_named(job, name)))
  }

  claim fails == any name in names { not program.jobs.any(job => is_named(job, name)) }

  // Each plan has its job's notices, once each, and dated by their own rules.
  claim if succeeds {
    every plan in result {
      is_permutation(plan.deliveries.map(it => it.notice), notices_for(program, plan.job))
    }
  }

  claim if succeeds {
    every plan in result {
      every it in plan.deliveries { it.notice.is_well_timed(it.timing, program, plan.job) }
    }
  }

  for name in names {
    key = unicode.name_key(name)
    if not program.jobs.any(job => unicode.name_key(job.name) == key) { fail NoSuchJob { name } }
  }

  wanted = Set.of(names.map(name => unicode.name_key(name)))
  program.jobs
    .filter(job => if wanted.is_empty() {
      job.status != :closed
    } else {
      wanted.has(unicode.name_key(job.name))
    })
    .map(job => plan_job(program, job))
}

pub spec fn Plan.has_late_notice(self) -> Bool {
  any delivery in @deliveries { delivery.timing.is_late }
}

// Says which of the job's notices can no longer go out in time.
pub fn Plan.late_warnings(self) -> List<Text> {
  claim result.is_empty() == not @has_late_notice()

  var counts = Map<Text, Int>()
  for at, delivery in @deliveries {
    invariant counts.is_empty() == every i in 0..at { not @deliveries[i].timing.is_late }

    if delivery.timing.is_late { counts.increment(delivery.notice.title()) }
  }

  counts.map(
    (
      title,
      count,
    ) => "{@job.name}: {title} is late for {count.with_noun("recipient", "recipients")}, unless already sent"
  )
}

pub fn Plan.listing(self, program: Program) -> List<Text> {
  var lines: List<Text> = ["{@job.name} ({@job.status.name}), {@job.first_day} to {@job.last_day}"]
  for delivery in @deliveries {
    to = delivery.notice.recipient(program.survey.network.inventory)
    title = delivery.notice.title().pad_end(16)
    mark = if delivery.timing.is_late { " (late)" } else { "" }
    lines.push("  {delivery.timing.date}  {title}  {to.name}, {to.address}{mark}")
  }

  lines
}
