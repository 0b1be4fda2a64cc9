// Finds the rows of sent.csv that are about one job and one owner or home.
import unicode
import ./inventory { postal_key }
import ./notices { NoticeKind }
import ./printed { Printed, Summary }
import ./sent_file { Sent, round_after }

// A kind of notice, for a job, to an owner or a home, however their names are spelled.
pub data Topic { job: Text, kind: NoticeKind, whom: Text }

pub fn topic_of(summary: Summary) -> Topic {
  Topic {
    job: unicode.name_key(summary.job),
    kind: summary.kind,
    whom: if summary.kind is :consent | :landlord {
      unicode.name_key(summary.owner)
    } else {
      postal_key("{summary.to.address}, {summary.to.city}")
    },
  }
}

pub type History {
  pub readonly rows: List<Sent>,
  pub readonly round: Int,  // the one that's under way
  positions: Map<Topic, List<Size>>,
}
  claim every topic: Topic, at: Size {
    is_indexed(@positions, topic, at) == is_about(@rows, at, topic)
  }

spec fn is_indexed(positions: Map<Topic, List<Size>>, topic: Topic, at: Size) -> Bool {
  positions.get(topic) is some(found) and found.has(at)
}

pub spec fn is_about(rows: [Sent], at: Int, topic: Topic) -> Bool {
  rows.get(at) is some(row) and topic_of(row.notice.summary) == topic
}

pub fn History.new(take rows: List<Sent>) -> History {
  claim identical(result.rows, old rows)

  var positions = Map<Topic, List<Size>>()
  for next, row in rows {
    invariant every topic: Topic, at: Size {
      is_indexed(positions, topic, at) == (at < next and is_about(rows, at, topic))
    }

    positions.get_or_insert(topic_of(row.notice.summary), []).push(next)
  }

  History { round: round_after(rows), rows, positions }
}

// Returns the rows' positions.
pub fn History.about(self, topic: Topic) -> [Size] {
  claim every at: Size { result.has(at) == is_about(@rows, at, topic) }

  @positions.get(topic) else []
}

pub fn History.has(self, notice: Printed) -> Bool {
  @about(topic_of(notice.summary)).any(at => @rows[at].notice == notice)
}

// Whether the notice bore this name. A new owner or tenant hasn't seen the last one's mail.
pub fn bears_name(summary: Summary, name: Str) -> Bool {
  postal_key(summary.to.name) == postal_key(name)
}

spec fn History.is_like(self, at: Size, topic: Topic, name: Str) -> Bool {
  is_about(@rows, at, topic) and bears_name(@rows[at].notice.summary, name)
}

spec fn History.is_no_later(self, at: Size, other: Size) -> Bool {
  @rows.get(at) is some(row)
    and @rows.get(other) is some(other_row)
    and (row.day.day_number() < other_row.day.day_number()
      or (row.day.day_number() == other_row.day.day_number() and at <= other))
}

// The day decides before the position does, so that the office can sort the rows.
fn History.is_after(self, at: Size, other: Size) -> Bool {
  (@rows[at].day.day_number(), at) > (@rows[other].day.day_number(), other)
}

// The position of the last notice on this topic that was sent under this name.
pub fn History.find_last(self, topic: Topic, name: Str) -> Size? {
  claim if result is some(at) { @is_like(at, topic, name) }
  claim every other: Size {
    if @is_like(other, topic, name) { result is some(at) and @is_no_later(other, at) }
  }

  var latest: Size? = none
  found = @about(topic)
  for done, at in found {
    invariant every other in found[..done] {
      if @is_like(other, topic, name) { latest is some(best) and @is_no_later(other, best) }
    }

    if not bears_name(@rows[at].notice.summary, name) { continue }
    if latest is some(best) and @is_after(best, at) { continue }

    latest = at
  }

  latest
}

// Whether this row's home was later sent its job's neighbor notice, under any name. That notice
// says that the home keeps its water.
pub fn History.has_neighbor_notice_after(self, at: Size) -> Bool {
  spec warned = topic_of(@rows[at].notice.summary)
  claim result == any other: Size {
    is_about(@rows, other, Topic { job: warned.job, kind: :neighbor, whom: warned.whom })
      and not @is_no_later(other, at)
  }

  topic = Topic { ..topic_of(@rows[at].notice.summary), kind: :neighbor }
  @about(topic).any(other => @is_after(other, at))
}

pub fn History.next_edition(self, topic: Topic) -> Int {
  1 + (@about(topic).map(at => @rows[at].notice.edition).max() else 0)
}
