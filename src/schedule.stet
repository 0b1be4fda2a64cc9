// Builds a plan for each chosen job, with the notices that are still to send and their dates.
import time
import unicode
import ./calendar { Timing }
import ./earlier_mail { replaced_date, still_due }
import ./inventory { HomeId, Inventory, OwnerId, SectionId }
import ./jobs { Job }
import ./network { is_below, serves_a_home }
import ./notices { Notice, notices_for }
import ./printed { topic_of }
import ./program { Program }
import ./standings { Standing, standings_for }
import ./summaries { summarize }
import ./suspects { Remaining }

pub data Delivery {
  notice: Notice,
  timing: Timing,
  replaces: time.Date? = none,  // the date on an earlier notice that no longer holds
  edition: Int = 1,
}

// A job, all the notices that it owes, and those that are still to send in the order of their
// dates.
pub data Plan {
  job: Job,
  replaced: Set<SectionId>,
  below_new_pipe: Set<HomeId>,
  remaining: Remaining,
  pipes_without_homes: List<SectionId>,
  owed: List<Notice>,
  deliveries: List<Delivery>,
  standings: List<(OwnerId, Standing)>,
  is_past_return_day: Bool,
}

pub data NoSuchJob { name: Text }

// Whether the plan has just the pipes that an open job leaves dry, and that lead to no home.
spec fn Plan.has_pipes_without_homes(self, records: Inventory) -> Bool {
  every id: SectionId {
    @pipes_without_homes.has(id)
      == (@job.status != :closed
        and is_below(records, @job.replaces + @job.only_cuts, id)
        and not serves_a_home(records, id))
  }
}

fn delivery_of(program: Program, job: Job, notice: Notice) -> Delivery {
  claim identical(result.notice, notice) and notice.is_well_timed(result.timing, program, job)

  // A replacement gives the last one's date, and goes out today unless it's a hanger or advice.
  claim result.replaces == replaced_date(program, job, notice)
  claim if result.replaces is not none {
    notice is :hanger(_) | :follow_up(_) or result.timing.date == program.days.today
  }

  replaces = replaced_date(program, job, notice)
    else return Delivery { notice, timing: notice.timing(program, job) }
  Delivery {
    notice,
    timing: notice.replacement_timing(program, job),
    replaces,
    edition: program.history.next_edition(topic_of(summarize(program, job, notice))),
  }
}

fn plan_job(program: Program, job: Job) -> Plan {
  // Dating the notices neither loses nor repeats one that's still due.
  claim identical(result.owed, notices_for(program, job))
  claim is_permutation(result.deliveries.map(it => it.notice), still_due(program, job, result.owed))
  claim every it in result.deliveries { it.notice.is_well_timed(it.timing, program, job) }
  claim every it in result.deliveries { identical(it, delivery_of(program, job, it.notice)) }
  claim result.standings == standings_for(program, job, result.owed)
  claim result.job == job
  claim result.has_pipes_without_homes(program.records())

  owed = notices_for(program, job)
  due = still_due(program, job, owed)
  deliveries = due.map(notice => delivery_of(program, job, notice))
  prove identical(deliveries.map(it => it.notice), due)
  Plan {
    job,
    replaced: Set.of(job.replaces),
    below_new_pipe: program.survey.network.homes_below(job.replaces),
    remaining: program.suspects.after_replacing(program.survey.network, job.replaces),
    pipes_without_homes: if job.status == :closed {
      []
    } else {
      program.survey.pipes_without_homes(job.cuts())
    },
    standings: standings_for(program, job, owed),
    is_past_return_day: time.days_between(program.days.today, job.first_day)
      < program.rules.consent_return_days,
    owed,
    deliveries: deliveries.sorted_by(delivery => delivery.timing.date),
  }
}

spec fn is_named(job: Job, name: Str) -> Bool {
  unicode.name_key(job.name) == unicode.name_key(name)
}

// Plans the jobs with these names, or all that aren't closed if there are no names.
pub fn plan_jobs(program: Program, names: [Text]) -> List<Plan> {
  // Every open job is planned once, or else every job that's asked for.
  claim if names.is_empty() {
    succeeds and result.map(plan => plan.job) == program.jobs.filter(job => job.status != :closed)
  }

  claim if succeeds and not names.is_empty() {
    result.map(plan => plan.job)
      == program.jobs.filter(job => names.any(name => is_named(job, name)))
  }

  claim fails == any name in names { not program.jobs.any(job => is_named(job, name)) }

  // Each plan has its job's notices that are still due, once each, and dated by their own rules.
  claim if succeeds {
    every plan in result {
      identical(plan.owed, notices_for(program, plan.job))
        and is_permutation(
          plan.deliveries.map(it => it.notice),
          still_due(program, plan.job, plan.owed),
        )
    }
  }

  claim if succeeds {
    every plan in result {
      every it in plan.deliveries { it.notice.is_well_timed(it.timing, program, plan.job) }
    }
  }

  claim if succeeds {
    every plan in result {
      every it in plan.deliveries { identical(it, delivery_of(program, plan.job, it.notice)) }
    }
  }

  claim if succeeds {
    every plan in result {
      plan.standings == standings_for(program, plan.job, plan.owed)
    }
  }

  claim if succeeds {
    every plan in result { plan.has_pipes_without_homes(program.records()) }
  }

  for name in names {
    key = unicode.name_key(name)
    if not program.jobs.any(job => unicode.name_key(job.name) == key) { fail NoSuchJob { name } }
  }

  wanted = Set.of(names.map(name => unicode.name_key(name)))
  prove wanted.is_empty() == names.is_empty()
  prove every job in program.jobs {
    wanted.has(unicode.name_key(job.name)) == names.any(name => is_named(job, name))
  }

  program.jobs
    .filter(job => if wanted.is_empty() {
      job.status != :closed
    } else {
      wanted.has(unicode.name_key(job.name))
    })
    .map(job => plan_job(program, job))
}
