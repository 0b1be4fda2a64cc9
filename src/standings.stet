// Works out whether each owner whom a job asks has signed, has refused or is still waited for.
import time
import unicode
import ./answers { Answer, Answers, forms_dated, has_answer, is_form }
import ./consent { Permission }
import ./inventory { OwnerId }
import ./jobs { Job }
import ./notices { Notice }
import ./printed { bears_name }
import ./program { Program }
import ./summaries { request_item, summarize }

pub type Standing = signed | refused | waiting

// Whether a form of that date was sent, and whichever of them the owner signed, it bore their
// present name and listed all of these requests.
spec fn is_good_form(
  program: Program,
  job: Job,
  id: OwnerId,
  asked: Set<Permission>,
  date: time.Date,
) -> Bool {
  records = program.records()
  rows = program.history.rows
  records.owners.get(Int(id)) is some(owner)
    and (any at: Size {
      is_form(program.history, at, job.name, owner.short_name, date)
    })
    and every at: Size {
      if is_form(program.history, at, job.name, owner.short_name, date) {
        bears_name(rows[at].notice.summary, owner.name) and every permission in asked {
          rows[at].notice.summary.items.has(request_item(records, permission))
        }
      }
    }
}

// An answer gives only its form's date, so a signature has to be good for every form of that date.
fn signature_counts(
  program: Program,
  job: Job,
  owner: OwnerId,
  asked: Set<Permission>,
  form_date: time.Date,
) -> Bool {
  claim result == is_good_form(program, job, owner, asked, form_date)

  now = summarize(program, job, :consent(owner, asked))
  forms = forms_dated(program.history, now.job, now.owner, form_date)
  not forms.is_empty() and forms.all(at => {
    form = program.history.rows[at].notice.summary
    bears_name(form, now.to.name) and form.items.has_all(now.items)
  })
}

spec fn has_refusal(answers: Answers, job: Str, owner: OwnerId) -> Bool {
  any answer: Answer {
    has_answer(answers, job, owner, answer) and not answer.is_signed
  }
}

fn standing_of(program: Program, job: Job, owner: OwnerId, asked: Set<Permission>) -> Standing {
  claim (result == :refused)
    == (program.answers is some(answers) and has_refusal(answers, job.name, owner))
  claim (result == :signed)
    == (program.answers is some(answers)
      and not has_refusal(answers, job.name, owner)
      and any answer: Answer {
        has_answer(answers, job.name, owner, answer)
          and is_good_form(program, job, owner, asked, answer.form_date)
      })

  given = program.answers?.get((unicode.name_key(job.name), owner)) else return :waiting
  if given.any(answer => not answer.is_signed) {
    :refused
  } else if given.any(answer => signature_counts(program, job, owner, asked, answer.form_date)) {
    :signed
  } else {
    :waiting
  }
}

// Has each owner whom these notices ask, in the order of owners.csv, or nobody if the office keeps
// no answers.
pub fn standings_for(program: Program, job: Job, owed: [Notice]) -> List<(OwnerId, Standing)> {
  claim if program.answers is not none {
    every notice in owed {
      if notice is :consent(owner, asked) {
        result.has((owner, standing_of(program, job, owner, asked)))
      }
    }
  }

  claim every (owner, standing) in result {
    any notice in owed {
      notice is :consent(to, asked)
        and to == owner
        and standing == standing_of(program, job, owner, asked)
    }
  }

  if program.answers is none { return [] }
  owed
    .filter_map(notice => if notice is :consent(owner, asked) {
      (owner, standing_of(program, job, owner, asked))
    } else {
      none
    })
    .sorted_by(((owner, _)) => Int(owner))
}
