// Finds the rows of sent.csv that are about one owner or home, and which of them came last.
import ./mail_order { Round, Sent, follows, round_after }
import ./printed { Printed, Topic, bears_name, home_key, topic_of }

pub type History {
  pub readonly rows: List<Sent>,
  pub readonly round: Round,  // the one that's under way
  positions: Map<Topic, List<Size>>,
  supply_letters: Map<Text, List<Size>>,  // by home, for all jobs
}
  claim every topic: Topic, at: Size {
    is_indexed(@positions, topic, at) == is_about(@rows, at, topic)
  }
  claim every home: Text, at: Size {
    is_indexed(@supply_letters, home, at)
      == (@rows.get(at) is some(row) and describes_supply(row, home))
  }

spec fn is_indexed<K: Key>(positions: Map<K, List<Size>>, key: K, at: Size) -> Bool {
  positions.get(key) is some(found) and found.has(at)
}

// Only these two letters say whether a home's supply is lead-free.
spec fn describes_supply(row: Sent, home: Str) -> Bool {
  summary = row.notice.summary
  summary.kind is :shutoff | :follow_up and home_key(summary.to.address, summary.to.city) == home
}

pub spec fn is_about(rows: [Sent], at: Int, topic: Topic) -> Bool {
  rows.get(at) is some(row) and topic_of(row.notice.summary) == topic
}

pub fn History.new(take rows: List<Sent>) -> History {
  claim identical(result.rows, old rows)

  var positions = Map<Topic, List<Size>>(), supply_letters = Map<Text, List<Size>>()
  for next, row in rows {
    invariant every topic: Topic, at: Size {
      is_indexed(positions, topic, at) == (at < next and is_about(rows, at, topic))
    }

    invariant every home: Text, at: Size {
      is_indexed(supply_letters, home, at) == (at < next and describes_supply(rows[at], home))
    }

    topic = topic_of(row.notice.summary)
    if topic.kind is :shutoff | :follow_up {
      supply_letters.get_or_insert(topic.whom, []).push(next)
    }

    positions.get_or_insert(topic, []).push(next)
  }

  History { round: round_after(rows.map(row => row.recorded_in)), rows, positions, supply_letters }
}

// Returns the rows' positions.
pub fn History.about(self, topic: Topic) -> [Size] {
  claim every at: Size { result.has(at) == is_about(@rows, at, topic) }

  @positions.get(topic) else []
}

pub fn History.has(self, notice: Printed) -> Bool {
  @about(topic_of(notice.summary)).any(at => @rows[at].notice == notice)
}

// Of the rows at these positions, returns those that none of the others is known to follow.
fn History.last_of(self, found: [Size]) -> List<Size> {
  proved require every at in found { at < @rows.size }
  claim every at: Size {
    result.has(at)
      == (found.has(at) and every other in found { not follows(@rows[other], @rows[at]) })
  }

  claim result.is_empty() == found.is_empty()

  // Nothing follows this one.
  spec top = found.max_by(
    at => (@rows[at].day.day_number(), @rows[at].recorded_in, @rows[at].notice.edition)
  )
  prove if top is some(at) {
    every other in found { not follows(@rows[other], @rows[at]) }
  }

  found.filter(at => not found.any(other => follows(@rows[other], @rows[at])))
}

spec fn is_like(row: Sent, topic: Topic, name: Str) -> Bool {
  topic_of(row.notice.summary) == topic and bears_name(row.notice.summary, name)
}

pub spec fn may_be_last(rows: [Sent], row: Sent, topic: Topic, name: Str) -> Bool {
  is_like(row, topic, name)
    and not any other in rows { is_like(other, topic, name) and follows(other, row) }
}

// The position of each notice that may have been the last on this topic under this name.
pub fn History.find_last(self, topic: Topic, name: Str) -> List<Size> {
  claim every at: Size {
    result.has(at) == (@rows.get(at) is some(row) and may_be_last(@rows, row, topic, name))
  }

  claim result.is_empty() == every row in @rows { not is_like(row, topic, name) }

  found = @about(topic).filter(at => bears_name(@rows[at].notice.summary, name))
  prove every at: Size {
    found.has(at) == (@rows.get(at) is some(row) and is_like(row, topic, name))
  }

  prove every at, row in @rows { found.has(at) == is_like(row, topic, name) }
  @last_of(found)
}

pub spec fn may_be_last_word(rows: [Sent], row: Sent, home: Str) -> Bool {
  describes_supply(row, home)
    and not any other in rows { describes_supply(other, home) and follows(other, row) }
}

// The position of each letter that may have been the last to tell this home about its supply, for
// any job and under any name.
pub fn History.last_words_on_supply(self, home: Str) -> List<Size> {
  claim every at: Size {
    result.has(at) == (@rows.get(at) is some(row) and may_be_last_word(@rows, row, home))
  }

  claim result.is_empty() == every row in @rows { not describes_supply(row, home) }

  @last_of(@supply_letters.get(home) else [])
}

pub spec fn may_be_taken_back(rows: [Sent], row: Sent) -> Bool {
  warned = topic_of(row.notice.summary)
  any other in rows {
    topic_of(other.notice.summary) == Topic { job: warned.job, kind: :neighbor, whom: warned.whom }
      and not follows(row, other)
  }
}

// Whether this row's home may later have been sent its job's neighbor notice, under any name. That
// notice says that the home keeps its water.
pub fn History.may_have_neighbor_notice_after(self, row: Sent) -> Bool {
  claim result == may_be_taken_back(@rows, row)

  topic = Topic { ..topic_of(row.notice.summary), kind: :neighbor }
  @about(topic).any(other => not follows(row, @rows[other]))
}

pub fn History.next_edition(self, topic: Topic) -> Int {
  1 + (@about(topic).map(at => @rows[at].notice.edition).max() else 0)
}
