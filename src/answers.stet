// Reads answers.csv, and works out where each owner who is asked stands.
import time
import unicode
import ./consent { Permission }
import ./fields { Field, Problems, keyword }
import ./history { History, Topic, bears_name, is_about }
import ./inventory { OwnerId }
import ./jobs { Job }
import ./loading { Program }
import ./notices { Notice }
import ./printed { request_item, summarize }
import ./sheets { Names, Row }

pub data Answer { form_date: time.Date, is_signed: Bool }

// All of each owner's answers, by the key of their job's name. The office may sort its rows, so
// their order means nothing.
pub type Answers = Map<(Text, OwnerId), Set<Answer>>

pub type Standing = signed | refused | waiting

fn form_topic(job: Str, owner: Str) -> Topic {
  Topic { job: unicode.name_key(job), kind: :consent, whom: unicode.name_key(owner) }
}

// Whether this row of sent.csv is a form of that date, to that owner, for that job.
spec fn is_form(history: History, at: Size, job: Str, owner: Str, date: time.Date) -> Bool {
  is_about(history.rows, at, form_topic(job, owner)) and history.rows[at].notice.date == date
}

// There can be several, if the job changed on the day that its forms went out.
fn forms_dated(history: History, job: Str, owner: Str, date: time.Date) -> List<Size> {
  claim every at: Size { result.has(at) == is_form(history, at, job, owner, date) }

  history.about(form_topic(job, owner)).filter(at => history.rows[at].notice.date == date)
}

fn read_is_signed(field: Field, edit problems: Problems) -> Bool {
  word = keyword(field.text)
  if word is not "signed" | "refused" { field.expected(edit problems, "signed or refused") }
  word == "signed"
}

// A row whose job, owner or date can't be read is a mistake, which stops the run.
spec fn keeps_refusal(answers: Answers, row: Row, jobs: Names, owners: Names) -> Bool {
  every owner: OwnerId {
    if keyword(row.field("answer").text) == "refused"
        and jobs.position_of(row.field("job")) is not none
        and owners.position_of(row.field("owner")) == Int(owner)
        and time.Date.parse(row.field("form_date").text) is some(form_date) {
      has_answer(answers, row.field("job").text, owner, Answer { form_date, is_signed: false })
    }
  }
}

pub fn read_answers(
  rows: [Row],
  jobs: Names,
  owners: Names,
  history: History,
  edit problems: Problems,
) -> Answers {
  // No refusal is lost, whatever rows come before or after it.
  claim every row in rows { keeps_refusal(result, row, jobs, owners) }

  var answers: Answers = Map()
  for at, row in rows {
    invariant every i in 0..at { keeps_refusal(answers, rows[i], jobs, owners) }

    job = row.field("job")
    owner = row.field("owner")
    found = (
      jobs.find(job, edit problems),
      owners.find(owner, edit problems),
      row.field("form_date").date(edit problems),
    )
    is_signed = read_is_signed(row.field("answer"), edit problems)
    (some(_), some(position), some(form_date)) = found else continue

    if forms_dated(history, job.text, owner.text, form_date).is_empty() {
      problems.add(
        row.place,
        "sent.csv has no consent form dated {form_date} to \"{owner.text}\" for job {job.text}",
      )
    }

    answers.get_or_insert((unicode.name_key(job.text), OwnerId(position)), Set())
      .add(Answer { form_date, is_signed })
  }

  answers
}

// Whether a form of that date was sent, and whichever of them the owner signed, it bore their
// present name and listed all of these requests.
spec fn is_good_form(
  program: Program,
  job: Job,
  id: OwnerId,
  asked: Set<Permission>,
  date: time.Date,
) -> Bool {
  records = program.survey.network.inventory
  rows = program.history.rows
  records.owners.get(Int(id)) is some(owner)
    and (any at: Size {
      is_form(program.history, at, job.name, owner.short_name, date)
    })
    and every at: Size {
      if is_form(program.history, at, job.name, owner.short_name, date) {
        bears_name(rows[at].notice.summary, owner.name) and every permission in asked {
          rows[at].notice.summary.items.has(request_item(records, permission))
        }
      }
    }
}

// An answer gives only its form's date, so a signature has to be good for every form of that date.
fn signature_counts(
  program: Program,
  job: Job,
  owner: OwnerId,
  asked: Set<Permission>,
  form_date: time.Date,
) -> Bool {
  claim result == is_good_form(program, job, owner, asked, form_date)

  now = summarize(program, job, :consent(owner, asked))
  forms = forms_dated(program.history, now.job, now.owner, form_date)
  not forms.is_empty() and forms.all(at => {
    form = program.history.rows[at].notice.summary
    bears_name(form, now.to.name) and form.items.has_all(now.items)
  })
}

spec fn has_answer(answers: Answers, job: Str, owner: OwnerId, answer: Answer) -> Bool {
  answers.get((unicode.name_key(job), owner)) is some(given) and given.has(answer)
}

spec fn has_refusal(answers: Answers, job: Str, owner: OwnerId) -> Bool {
  any answer: Answer {
    has_answer(answers, job, owner, answer) and not answer.is_signed
  }
}

fn standing_of(program: Program, job: Job, owner: OwnerId, asked: Set<Permission>) -> Standing {
  claim (result == :refused)
    == (program.answers is some(answers) and has_refusal(answers, job.name, owner))
  claim (result == :signed)
    == (program.answers is some(answers)
      and not has_refusal(answers, job.name, owner)
      and any answer: Answer {
        has_answer(answers, job.name, owner, answer)
          and is_good_form(program, job, owner, asked, answer.form_date)
      })

  given = program.answers?.get((unicode.name_key(job.name), owner)) else return :waiting
  if given.any(answer => not answer.is_signed) {
    :refused
  } else if given.any(answer => signature_counts(program, job, owner, asked, answer.form_date)) {
    :signed
  } else {
    :waiting
  }
}

// Has each owner whom these notices ask, in the order of owners.csv, or nobody if the office keeps
// no answers.
pub fn standings_for(program: Program, job: Job, owed: [Notice]) -> List<(OwnerId, Standing)> {
  claim if program.answers is not none {
    every notice in owed {
      if notice is :consent(owner, asked) {
        result.has((owner, standing_of(program, job, owner, asked)))
      }
    }
  }

  claim every (owner, standing) in result {
    any notice in owed {
      notice is :consent(to, asked)
        and to == owner
        and standing == standing_of(program, job, owner, asked)
    }
  }

  if program.answers is none { return [] }
  owed
    .filter_map(notice => if notice is :consent(owner, asked) {
      (owner, standing_of(program, job, owner, asked))
    } else {
      none
    })
    .sorted_by(((owner, _)) => Int(owner))
}
