// A slow model of an office that changes its records, writes packs and mails them, turn after
// turn. It follows the rules in README.md and NOTES.md, and mustn't call the program's own code.
import time { Date }
import ./town { Edit, Mail, Town, When }

type Wait = Int where 0 <= it <= 6

// The records change, the packs are written, some days pass, and those that are due by then go out.
// Then some owners answer.
pub data Turn {
  edits: [Edit?; 2],
  wait: Wait,
  finishes_work: Bool,
  forgets_hangers: Bool,
  sorts_rows: Bool,
  replies: [Reply?; 3],
}

// `form` picks one of all the forms that have been sent.
pub data Reply { form: u8, is_signed: Bool }

pub data Answer { form: Mail, is_signed: Bool }

pub data Office { town: Town, today: Int = 0, sent: List<Mail> = [], answers: List<Answer> = [] }

pub fn Office.date(self) -> Date { @town.date(@today) }

pub fn Office.change_records(edit self, turn: Turn) {
  for change in turn.edits {
    if change is some(it) { @town.apply(it) }
  }

  @town = @town.without_overdue_jobs(@today, turn.finishes_work).with_work_recorded()
}

fn listed(mail: Mail) -> List<Text> { mail.bullets.map(it => copy it.cut_text(" (its supply").0) }

fn holds(earlier: Mail, now: Mail) -> Bool {
  if now.title is "shutoff notice" | "landlord notice" | "neighbor notice" | "door hanger"
      and earlier.times != now.times {
    return false
  }

  if listed(now).any(item => not listed(earlier).has(item)) { return false }
  if earlier.is_lead_free == true and now.is_lead_free != true { return false }
  if now.title != "follow-up advice" { return true }
  if now.last_day is some(day) and day > earlier.when.date { return false }
  not (earlier.is_planned and not now.is_planned)
}

fn takes_back(later: Mail, earlier: Mail) -> Bool {
  earlier.title is "shutoff notice" | "door hanger"
    and later.title == "neighbor notice"
    and (later.job, later.to.address, later.to.city)
      == (earlier.job, earlier.to.address, earlier.to.city)
}

// What `plan` and `write` have to give today.
pub fn Office.mail(self) -> List<Mail> {
  var due = List<Mail>()
  for mail in @town.mail(@today) {
    at = @sent.find_last_where(
      it => (it.job, it.title) == (mail.job, mail.title) and it.to == mail.to
    ) else {
      due.push(mail)
      continue
    }

    earlier = @sent[at]
    if holds(earlier, mail) and not @sent[at + 1..].any(it => takes_back(it, earlier)) { continue }

    date = if mail.title is "door hanger" | "follow-up advice" { mail.when.date } else { @date() }
    due.push(Mail { ..mail, when: When { ..mail.when, date }, replaces: earlier.when.date })
  }

  due
}

// The address and city of each home whose last word on its supply was a "lead-free" that's now
// wrong.
pub fn Office.misled_homes(self) -> List<Text> {
  @town.homes_that_may_have_lead()
    .filter(
      home => @sent.last_where(
        it => it.is_lead_free is not none
          and (it.to.address, it.to.city) == (home.address, home.city)
      ) is some(letter) and letter.is_lead_free == true
    )
    .map(home => "{home.address}, {home.city}")
}

pub fn Office.take_replies(edit self, turn: Turn) {
  forms = @sent.filter(mail => mail.title == "consent form")
  for reply in turn.replies {
    if reply is some(it) and forms.size > 0 {
      @answers.push(Answer { form: forms[Int(it.form) % forms.size], is_signed: it.is_signed })
    }
  }
}

// The office starts answers.csv with its first answer.
pub fn Office.answers_file(self) -> Text? {
  if @answers.is_empty() { return none }

  var text = "job,owner,form_date,answer\n"
  for answer in @answers {
    form = answer.form
    owner = form.to.address.replace("PO Box ", "o")
    text += "{form.job},{owner},{form.when.date},{if answer.is_signed { "signed" } else { "refused" }}\n"
  }

  text
}

fn goes_to_same_owner(a: Mail, b: Mail) -> Bool {
  (a.job, a.title) == (b.job, b.title) and a.to.address == b.to.address
}

fn is_good_for(form: Mail, asked: Mail) -> Bool {
  form.to.name == asked.to.name and asked.bullets.all(request => form.bullets.has(request))
}

// The model knows which form was signed, and the program has to allow for any of that date.
fn Office.counts(self, signed_form: Mail, asked: Mail) -> Bool {
  is_in_doubt = @sent.any(
    it => goes_to_same_owner(it, asked)
      and it.when.date == signed_form.when.date
      and not is_good_for(it, asked)
  )
  is_good_for(signed_form, asked) and not is_in_doubt
}

fn Office.word_for(self, asked: Mail) -> Text {
  given = @answers.filter(it => goes_to_same_owner(it.form, asked))
  if given.any(it => not it.is_signed) { return "refused" }
  if given.any(it => @counts(it.form, asked)) { "signed" } else { "waiting" }
}

pub data Asked { job: Text, name: Text, word: Text }

// Each owner whom a job asks, by job and then in the order of owners.csv.
pub fn Office.asked(self) -> List<Asked> {
  if @answers.is_empty() { return [] }

  @town.mail(@today)
    .filter(mail => mail.title == "consent form")
    .map(form => Asked { job: form.job, name: form.to.name, word: @word_for(form) })
}

pub fn Office.warning_about(self, asked: Asked) -> Text? {
  if asked.word == "refused" { return "{asked.job}: {asked.name} has refused" }

  job = asked.job.trim_prefix("J").to_int() else panic("jobs are numbered")
  if asked.word == "waiting" and @today > @town.return_day(job) {
    return "{asked.job}: {asked.name} has not signed"
  }

  none
}
