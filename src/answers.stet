// Reads answers.csv, and checks that each answer is to a form that was sent.
import time
import unicode
import ./fields { Field, Problems, keyword }
import ./history { History, is_about }
import ./inventory { OwnerId }
import ./printed { Topic }
import ./sheets { Names, Row }

pub data Answer { form_date: time.Date, is_signed: Bool }

// All of each owner's answers, by the key of their job's name. The office may sort its rows, so
// their order means nothing.
pub type Answers = Map<(Text, OwnerId), Set<Answer>>

pub spec fn has_answer(answers: Answers, job: Str, owner: OwnerId, answer: Answer) -> Bool {
  answers.get((unicode.name_key(job), owner)) is some(given) and given.has(answer)
}

fn form_topic(job: Str, owner: Str) -> Topic {
  Topic { job: unicode.name_key(job), kind: :consent, whom: unicode.name_key(owner) }
}

// Whether this row of sent.csv is a form of that date, to that owner, for that job.
pub spec fn is_form(history: History, at: Size, job: Str, owner: Str, date: time.Date) -> Bool {
  is_about(history.rows, at, form_topic(job, owner)) and history.rows[at].notice.date == date
}

// There can be several, if the job changed on the day that its forms went out.
pub fn forms_dated(history: History, job: Str, owner: Str, date: time.Date) -> List<Size> {
  claim every at: Size { result.has(at) == is_form(history, at, job, owner, date) }

  history.about(form_topic(job, owner)).filter(at => history.rows[at].notice.date == date)
}

fn read_is_signed(field: Field, edit problems: Problems) -> Bool {
  word = keyword(field.text)
  if word is not "signed" | "refused" { field.expected(edit problems, "signed or refused") }
  word == "signed"
}

// A row whose job, owner or date can't be read is a mistake, which stops the run.
spec fn keeps_refusal(answers: Answers, row: Row, jobs: Names, owners: Names) -> Bool {
  every owner: OwnerId {
    if keyword(row.field("answer").text) == "refused"
        and jobs.position_of(row.field("job")) is not none
        and owners.position_of(row.field("owner")) == Int(owner)
        and time.Date.parse(row.field("form_date").text) is some(form_date) {
      has_answer(answers, row.field("job").text, owner, Answer { form_date, is_signed: false })
    }
  }
}

pub fn read_answers(
  rows: [Row],
  jobs: Names,
  owners: Names,
  history: History,
  edit problems: Problems,
) -> Answers {
  // No refusal is lost, whatever rows come before or after it.
  claim every row in rows { keeps_refusal(result, row, jobs, owners) }

  var answers: Answers = Map()
  for at, row in rows {
    invariant every i in 0..at { keeps_refusal(answers, rows[i], jobs, owners) }

    job = row.field("job")
    owner = row.field("owner")
    found = (
      jobs.find(job, edit problems),
      owners.find(owner, edit problems),
      row.field("form_date").date(edit problems),
    )
    is_signed = read_is_signed(row.field("answer"), edit problems)
    (some(_), some(position), some(form_date)) = found else continue

    if forms_dated(history, job.text, owner.text, form_date).is_empty() {
      problems.add(
        row.place,
        "sent.csv has no consent form dated {form_date} to \"{owner.text}\" for job {job.text}",
      )
    }

    answers.get_or_insert((unicode.name_key(job.text), OwnerId(position)), Set())
      .add(Answer { form_date, is_signed })
  }

  answers
}
