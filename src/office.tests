// A slow model of an office that changes its records, writes packs and mails them, round after
// round. It follows the rules in README.md and NOTES.md, and mustn't call the program's own code.
import time { Date }
import ./town { Edit, Mail, Town, When }

type Wait = Int where 0 <= it <= 6

// The records change, the packs are written, some days pass, and those that are due by then go out.
pub data Round { edits: [Edit?; 2], wait: Wait, finishes_work: Bool, forgets_hangers: Bool }

pub data Office { town: Town, today: Int = 0, sent: List<Mail> = [] }

pub fn Office.date(self) -> Date { @town.date(@today) }

pub fn Office.change_records(edit self, round: Round) {
  for change in round.edits {
    if change is some(it) { @town.apply(it) }
  }

  @town = @town.without_overdue_jobs(@today, round.finishes_work).with_work_recorded()
}

fn listed(mail: Mail) -> List<Text> { mail.bullets.map(it => copy it.cut_text(" (its supply").0) }

fn holds(earlier: Mail, now: Mail) -> Bool {
  if now.title is "shutoff notice" | "landlord notice" | "neighbor notice" | "door hanger"
      and earlier.times != now.times {
    return false
  }

  if listed(now).any(item => not listed(earlier).has(item)) { return false }
  if earlier.is_lead_free == true and now.is_lead_free != true { return false }
  not (now.title == "follow-up advice" and earlier.is_planned and not now.is_planned)
}

// What `plan` and `write` have to give today.
pub fn Office.mail(self) -> List<Mail> {
  var due = List<Mail>()
  for mail in @town.mail(@today) {
    earlier = @sent.last_where(
      it => (it.job, it.title) == (mail.job, mail.title) and it.to == mail.to
    ) else {
      due.push(mail)
      continue
    }

    if holds(earlier, mail) { continue }

    date = if mail.title is "door hanger" | "follow-up advice" { mail.when.date } else { @date() }
    due.push(Mail { ..mail, when: When { ..mail.when, date }, replaces: earlier.when.date })
  }

  due
}
