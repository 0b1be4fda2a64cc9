// Finds the rows of sent.csv that are about one job and one owner or home.
import unicode
import ./inventory { postal_key }
import ./notices { NoticeKind }
import ./printed { Printed, Summary }
import ./sent_file { Sent }

// A kind of notice, for a job, to an owner or a home, however their names are spelled.
pub data Topic { job: Text, kind: NoticeKind, whom: Text }

pub fn topic_of(summary: Summary) -> Topic {
  Topic {
    job: unicode.name_key(summary.job),
    kind: summary.kind,
    whom: if summary.kind is :consent | :landlord {
      unicode.name_key(summary.owner)
    } else {
      postal_key("{summary.to.address}, {summary.to.city}")
    },
  }
}

pub type History { pub readonly rows: List<Sent>, positions: Map<Topic, List<Size>> }

pub fn History.new(take rows: List<Sent>) -> History {
  var positions = Map<Topic, List<Size>>()
  for at, row in rows {
    positions.get_or_insert(topic_of(row.notice.summary), []).push(at)
  }

  History { rows, positions }
}

// Returns them in the file's order.
pub fn History.about(self, topic: Topic) -> List<Sent> {
  found = @positions.get(topic) else return []
  found.map(at => @rows[at])
}

pub fn History.has(self, notice: Printed) -> Bool {
  @about(topic_of(notice.summary)).any(row => row.notice == notice)
}
