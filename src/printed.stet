// What a notice said, and to whom, in terms that outlast any change to the records that it came
// from.
import time
import unicode
import ./inventory { full_address, postal_key }

pub table NoticeKind | title: Str {
  consent            | "consent form"
  shutoff            | "shutoff notice"
  landlord           | "landlord notice"
  neighbor           | "neighbor notice"
  hanger             | "door hanger"
  follow_up          | "follow-up advice"
}

pub data Recipient { name: Text, address: Text, city: Text }

// Whom a notice is for, and all that it says that a change to the records could make untrue.
pub data Summary {
  job: Text,
  kind: NoticeKind,
  to: Recipient,
  owner: Text,  // the owner's short name, or blank in a notice to a home
  first_day: time.Date,
  last_day: time.Date,
  hours: Text,
  is_planned: Bool,
  says_lead_free: Bool,
  items: Set<Text>,  // a consent form's requests, or a landlord's homes
}

// A replacement has a higher `edition` than any notice before it. If a job moves and then moves
// back within a day, nothing else tells the third notice from the first.
pub data Printed { date: time.Date, edition: Int, summary: Summary }

// A kind of notice, for a job, to an owner or a home, however their names are spelled.
pub data Topic { job: Text, kind: NoticeKind, whom: Text }

pub fn home_key(address: Str, city: Str) -> Text { postal_key(full_address(address, city)) }

pub fn topic_of(summary: Summary) -> Topic {
  Topic {
    job: unicode.name_key(summary.job),
    kind: summary.kind,
    whom: if summary.kind is :consent | :landlord {
      unicode.name_key(summary.owner)
    } else {
      home_key(summary.to.address, summary.to.city)
    },
  }
}

// Whether the notice bore this name. A new owner or tenant hasn't seen the last one's mail.
pub fn bears_name(summary: Summary, name: Str) -> Bool {
  postal_key(summary.to.name) == postal_key(name)
}
