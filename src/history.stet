// Finds the rows of sent.csv that are about one job and one owner or home.
import unicode
import ./inventory { postal_key }
import ./notices { NoticeKind }
import ./printed { Printed, Summary }
import ./sent_file { Sent }

// A kind of notice, for a job, to an owner or a home, however their names are spelled.
pub data Topic { job: Text, kind: NoticeKind, whom: Text }

pub fn topic_of(summary: Summary) -> Topic {
  Topic {
    job: unicode.name_key(summary.job),
    kind: summary.kind,
    whom: if summary.kind is :consent | :landlord {
      unicode.name_key(summary.owner)
    } else {
      postal_key("{summary.to.address}, {summary.to.city}")
    },
  }
}

pub type History { pub readonly rows: List<Sent>, positions: Map<Topic, List<Size>> }

pub fn History.new(take rows: List<Sent>) -> History {
  var positions = Map<Topic, List<Size>>()
  for at, row in rows {
    positions.get_or_insert(topic_of(row.notice.summary), []).push(at)
  }

  History { rows, positions }
}

// Returns them in the file's order.
pub fn History.about(self, topic: Topic) -> List<Sent> {
  found = @positions.get(topic) else return []
  found.map(at => @rows[at])
}

pub fn History.has(self, notice: Printed) -> Bool {
  @about(topic_of(notice.summary)).any(row => row.notice == notice)
}

// Whether the notice bore this name. A new owner or tenant hasn't seen the last one's mail.
pub fn bears_name(summary: Summary, name: Str) -> Bool {
  postal_key(summary.to.name) == postal_key(name)
}

// The last notice of this kind that went to the same owner or home for this job, under this name.
pub fn History.last_like(self, now: Summary) -> Sent? {
  var latest: Sent? = none
  for row in @about(topic_of(now)) {
    if not bears_name(row.notice.summary, now.to.name) { continue }
    if latest is some(other) and other.day > row.day { continue }
    latest = row
  }

  latest
}

pub fn History.next_edition(self, now: Summary) -> Int {
  1 + (@about(topic_of(now)).map(row => row.notice.edition).max() else 0)
}
