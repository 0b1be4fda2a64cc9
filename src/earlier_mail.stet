// Judges what was sent: whether a notice still holds, and so which are still due and what they
// replace.
import time
import ./history { may_be_last, may_be_taken_back }
import ./inventory { Inventory }
import ./jobs { Job }
import ./mail_order { Sent }
import ./notices { Notice }
import ./printed { Printed, topic_of }
import ./program { Program }
import ./summaries { gives_times, rental_item, request_item, summarize }
import ./supply { may_get_lead }

// Whether someone who was sent `earlier` isn't misled about this notice's subject, or missing any
// of it.
spec fn is_still_true(earlier: Printed, records: Inventory, job: Job, notice: Notice) -> Bool {
  opaque  // Only the proof of `still_holds` needs these cases, and they slow the others down.

  said = earlier.summary
  match notice {
    :consent(_, form) => every permission in form {
      said.items.has(request_item(records, permission))
    }
    :landlord(_, homes) => gives_times(said, job)
      and every home in homes { said.items.has(rental_item(records, home)) }
    :neighbor(_) | :hanger(_) => gives_times(said, job)
    :shutoff(home) =>
      gives_times(said, job) and not (said.says_lead_free and may_get_lead(records, home))
    :follow_up(home) => not (said.is_planned and job.status != :planned)
      and not (job.last_day > earlier.date)
      and not (said.says_lead_free and may_get_lead(records, home))
  }
}

// Whether the notice in this row can stand for this one.
spec fn stands_for(program: Program, job: Job, notice: Notice, row: Sent) -> Bool {
  is_still_true(row.notice, program.records(), job, notice)
    and not (notice is :shutoff(_) | :hanger(_) and may_be_taken_back(program.history.rows, row))
}

fn still_holds(program: Program, job: Job, notice: Notice, row: Sent) -> Bool {
  claim result == stands_for(program, job, notice, row)

  // Advice from before the work ended never stands for the advice that's owed after it.
  claim if result and notice is :follow_up(_) { row.notice.date >= job.last_day }

  said = row.notice.summary
  now = summarize(program, job, notice)
  history = program.history
  has_times =
    said.first_day == now.first_day and said.last_day == now.last_day and said.hours == now.hours
  is_supply_right = now.says_lead_free or not said.says_lead_free
  match now.kind {
    :consent => said.items.has_all(now.items)
    :landlord => has_times and said.items.has_all(now.items)
    :neighbor => has_times
    :hanger => has_times and not history.may_have_neighbor_notice_after(row)
    :shutoff => has_times and is_supply_right and not history.may_have_neighbor_notice_after(row)
    :follow_up => is_supply_right
      and (now.is_planned or not said.is_planned)
      and now.last_day <= row.notice.date
  }
}

// Whether the row may have been the last notice like this one to go out.
spec fn may_be_last_like(program: Program, job: Job, notice: Notice, row: Sent) -> Bool {
  summary = summarize(program, job, notice)
  may_be_last(program.history.rows, row, topic_of(summary), summary.to.name)
}

fn find_last_sent(program: Program, job: Job, notice: Notice) -> List<Size> {
  claim every at: Size {
    result.has(at)
      == (program.history.rows.get(at) is some(row) and may_be_last_like(program, job, notice, row))
  }

  // This only saves the time that a summary takes.
  if program.history.rows.is_empty() { return [] }

  now = summarize(program, job, notice)
  program.history.find_last(topic_of(now), now.to.name)
}

// Whether a notice like it was sent, and whichever was the last still holds.
fn is_covered(program: Program, job: Job, notice: Notice) -> Bool {
  spec rows = program.history.rows
  claim result
    == ((any row in rows { may_be_last_like(program, job, notice, row) }) and every row in rows {
      if may_be_last_like(program, job, notice, row) { stands_for(program, job, notice, row) }
    })

  last = find_last_sent(program, job, notice)
  not last.is_empty()
    and last.all(at => still_holds(program, job, notice, program.history.rows[at]))
}

pub fn still_due(program: Program, job: Job, owed: [Notice]) -> List<Notice> {
  claim identical(result, owed.filter(notice => not is_covered(program, job, notice)))

  owed.filter(notice => not is_covered(program, job, notice))
}

spec fn needs_replacing(program: Program, job: Job, notice: Notice, row: Sent) -> Bool {
  may_be_last_like(program, job, notice, row) and not stands_for(program, job, notice, row)
}

// The date on the notice that this one replaces, or the latest if it could be any of several.
pub fn replaced_date(program: Program, job: Job, notice: Notice) -> time.Date? {
  claim if result is some(date) {
    any row in program.history.rows {
      needs_replacing(program, job, notice, row) and row.notice.date == date
    }
  }

  claim every row in program.history.rows {
    if needs_replacing(program, job, notice, row) {
      result is some(date) and row.notice.date <= date
    }
  }

  rows = program.history.rows[..]
  outdated = find_last_sent(program, job, notice)
    .filter(at => not still_holds(program, job, notice, rows[at]))
  prove every at, row in rows {
    outdated.has(at) == needs_replacing(program, job, notice, row)
  }

  latest = try outdated.max_by(at => rows[at].notice.date.day_number())
  rows[latest].notice.date
}

// The order of sent.csv's rows changes neither whether a notice is due, nor what it replaces.
pub proof fn row_order_changes_no_notice(
  program: Program,
  sorted: Program,
  job: Job,
  notice: Notice,
) {
  require identical(sorted, Program { ..program, history: sorted.history })
  require is_permutation(sorted.history.rows, program.history.rows)

  claim if is_covered(program, job, notice) returns before
      and is_covered(sorted, job, notice) returns after {
    after == before
  }

  claim if replaced_date(program, job, notice) returns before
      and replaced_date(sorted, job, notice) returns after {
    after == before
  }

  each_row_is_judged_alike(program, sorted, job, notice)
  each_row_is_judged_alike(sorted, program, job, notice)
}

proof fn each_row_is_judged_alike(program: Program, sorted: Program, job: Job, notice: Notice) {
  require identical(sorted.survey, program.survey)
  require is_permutation(sorted.history.rows, program.history.rows)

  claim every row in program.history.rows {
    any same in sorted.history.rows {
      same.notice.date == row.notice.date
        and may_be_last_like(sorted, job, notice, same)
          == may_be_last_like(program, job, notice, row)
        and stands_for(sorted, job, notice, same) == stands_for(program, job, notice, row)
    }
  }

  rows = program.history.rows
  prove identical(summarize(sorted, job, notice), summarize(program, job, notice))
  prove every row in rows {
    any same in sorted.history.rows { identical(same, row) }
  }

  prove every row in sorted.history.rows {
    any same in rows { identical(same, row) }
  }

  prove every row: Sent {
    may_be_last_like(sorted, job, notice, row) == may_be_last_like(program, job, notice, row)
  }
}
