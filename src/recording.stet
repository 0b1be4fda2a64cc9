// Records a pack's notices as sent. It goes by the pack alone, and never by the other records.
import time
import ./fields { Problems }
import ./history { History }
import ./mail_order { Sent }
import ./packs
import ./sent_file { read_sent, with_rounds, with_rows }
import ./stamps { Stamp, read_stamps }

pub type WrongPack = not_a_pack | too_early(time.Date)

// Returns the notices in the pack that has this file name and this text.
pub fn notices_to_record(name: Str, text: Str, today: time.Date) -> List<Stamp> {
  claim if succeeds {
    every stamp in result { stamp.notice.date <= today }
  }

  stamps = read_stamps(text) else fail WrongPack.not_a_pack
  if stamps.is_empty() { fail WrongPack.not_a_pack }

  for stamp in stamps {
    notice = stamp.notice
    if packs.file_for(notice.date, notice.summary.kind) != name { fail WrongPack.not_a_pack }
    if notice.date > today { fail WrongPack.too_early(notice.date) }
  }

  stamps
}

// The new text of sent.csv, and the notices that it didn't have before.
pub data Recording { text: Text, added: List<Stamp> }

pub fn record(before: Str, stamps: [Stamp], today: time.Date) -> Recording {
  var problems = Problems()
  file = read_sent(before, edit problems)
  problems.fail_if_any()

  history = History(take file.rows)
  added = stamps.filter(stamp => not history.has(stamp.notice))
  rows = added.map(stamp => Sent {
    day: today,
    notice: stamp.notice,
    written_in: stamp.written_in(),
    recorded_in: history.round,
  })

  Recording { text: with_rows(with_rounds(before, file.rounds_to_save), rows), added }
}
