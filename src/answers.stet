// Reads answers.csv, and works out where each owner who is asked stands.
import time
import unicode
import ./consent { Permission }
import ./fields { Field, Problems, keyword }
import ./history { History, Topic, bears_name }
import ./inventory { OwnerId }
import ./jobs { Job }
import ./loading { Program }
import ./notices { Notice }
import ./printed { summarize }
import ./sent_file { Sent }
import ./sheets { Names, Row }

pub data Answer { form_date: time.Date, is_signed: Bool }

// Each owner's last answer, by the key of its job's name.
pub type Answers = Map<(Text, OwnerId), Answer>

pub type Standing = signed | refused | waiting

// There can be several, if the job changed on the day that its forms went out.
fn forms_dated(history: History, job: Str, owner: Str, date: time.Date) -> List<Sent> {
  topic = Topic { job: unicode.name_key(job), kind: :consent, whom: unicode.name_key(owner) }
  history.about(topic).filter(row => row.notice.date == date)
}

fn read_is_signed(field: Field, edit problems: Problems) -> Bool {
  word = keyword(field.text)
  if word is not "signed" | "refused" { field.expected(edit problems, "signed or refused") }
  word == "signed"
}

pub fn read_answers(
  rows: [Row],
  jobs: Names,
  owners: Names,
  history: History,
  edit problems: Problems,
) -> Answers {
  var answers: Answers = Map()
  for row in rows {
    job = row.field("job")
    owner = row.field("owner")
    found = (
      jobs.find(job, edit problems),
      owners.find(owner, edit problems),
      row.field("form_date").date(edit problems),
    )
    is_signed = read_is_signed(row.field("answer"), edit problems)
    (some(_), some(position), some(form_date)) = found else continue

    if forms_dated(history, job.text, owner.text, form_date).is_empty() {
      problems.add(
        row.place,
        "sent.csv has no consent form dated {form_date} to \"{owner.text}\" for job {job.text}",
      )
    }

    answers[(unicode.name_key(job.text), OwnerId(position))] = Answer { form_date, is_signed }
  }

  answers
}

// An answer gives only its form's date, so a signature has to be good for every form of that date.
fn standing_of(
  program: Program,
  answers: Answers,
  job: Job,
  owner: OwnerId,
  asked: Set<Permission>,
) -> Standing {
  answer = answers.get((unicode.name_key(job.name), owner)) else return :waiting
  if not answer.is_signed { return :refused }

  now = summarize(program, job, :consent(owner, asked))
  forms = forms_dated(program.history, now.job, now.owner, answer.form_date)
  is_covered = not forms.is_empty()
    and forms.all(
      form => bears_name(form.notice.summary, now.to.name)
        and form.notice.summary.items.has_all(now.items)
    )
  if is_covered { :signed } else { :waiting }
}

// Has each owner whom these notices ask, in the order of owners.csv, or nobody if the office keeps
// no answers.
pub fn standings_for(program: Program, job: Job, owed: [Notice]) -> List<(OwnerId, Standing)> {
  answers = program.answers else return []
  owed
    .filter_map(notice => if notice is :consent(owner, asked) {
      (owner, standing_of(program, answers, job, owner, asked))
    } else {
      none
    })
    .sorted_by(((owner, _)) => Int(owner))
}
