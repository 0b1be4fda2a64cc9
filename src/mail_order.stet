// Says which of two notices went out later. The office may sort sent.csv, so a row's position means
// nothing. The day that it was sent decides, and within a day, its rounds do.
//
// Each run of `sent` that adds rows ends a round. A pack notes the round in which it's written, and
// a row the one in which it's recorded. A notice that was written after another was recorded must
// have gone out after it. Otherwise either could have gone first, and callers allow for both
// orders.
//
// Packs and rows from before there were rounds lack one or both. `last_round` says when such a row
// counts as recorded, and `follows_by_edition` makes up for not knowing when it was written.
import time
import ./printed { Printed, bears_name, topic_of }

pub type Round = Int where it >= 1

// A notice that went out, which is one row of sent.csv.
pub data Sent { day: time.Date, notice: Printed, written_in: Round?, recorded_in: Round }

// The round that's under way once these have ended.
pub fn round_after(ended: [Round]) -> Round {
  if ended.max() is some(last) { last + 1 } else { 1 }
}

// The last round to have ended, given the one in which each row says that it was recorded. A row
// that doesn't say may have been added at any time, so those rows make up a round after all the
// others.
pub fn last_round(recorded: [Round?]) -> Round? {
  known = recorded.filter_map(round => round)
  if known.size < recorded.size { round_after(known) } else { known.max() }
}

// Being written later usually means being recorded later too. But deleting rows frees their rounds'
// numbers, so a pack can be recorded in a lower round than it was written in. It would then follow
// itself, and mail that really came after it.
fn follows_by_round(written_in: Round, recorded_in: Round, other: Sent) -> Bool {
  written_in > other.recorded_in and recorded_in > other.recorded_in
}

// A replacement's edition is higher than any before it on its topic, but a first notice to a new
// name is edition 1 whenever it's written.
fn follows_by_edition(row: Sent, other: Sent) -> Bool {
  row.recorded_in >= other.recorded_in
    and row.notice.edition > other.notice.edition
    and topic_of(row.notice.summary) == topic_of(other.notice.summary)
    and (other.notice.edition > 1 or bears_name(other.notice.summary, row.notice.summary.to.name))
}

// Whether this notice is known to have gone out after the other.
pub fn follows(row: Sent, other: Sent) -> Bool {
  claim if row.day != other.day { result == (row.day > other.day) }
  claim if row.day == other.day and row.written_in is some(round) and round <= row.recorded_in {
    result == (round > other.recorded_in)
  }

  // Notices can't follow each other in a circle, whatever their cells say.
  claim if result and row.day == other.day {
    (row.recorded_in, row.notice.edition) > (other.recorded_in, other.notice.edition)
  }

  if row.day != other.day { return row.day > other.day }
  match row.written_in {
    some(written_in) => follows_by_round(written_in, row.recorded_in, other)
    none => follows_by_edition(row, other)
  }
}
