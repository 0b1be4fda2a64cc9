// Each notice in a pack is followed by a comment that sums it up. The pack alone then says what was
// printed, whatever becomes of the records, or of the mailing list in a spreadsheet.
import bytes { Bytes }
import codec
import time
import ./mail_order { Round }
import ./printed { Printed }
import ./program { Program }
import ./schedule { Delivery, Plan }
import ./summaries { summarize }

// `deadline` is as `Notice.deadline` gave it. Older packs have no `round`, and its default is part
// of the saved format, so it's only read through `written_in`.
pub type Stamp { pub readonly notice: Printed, pub readonly deadline: time.Date?, round: Int = 0 }

pub Stamp is Bytes { is_saved = true }

pub fn Stamp.written_in(self) -> Round? { Round.of(@round) }

const opening = "<!-- notice "
const closing = " -->"

pub fn stamp_for(program: Program, plan: Plan, delivery: Delivery) -> Stamp {
  Stamp {
    notice: Printed {
      date: delivery.timing.date,
      edition: delivery.edition,
      summary: summarize(program, plan.job, delivery.notice),
    },
    deadline: delivery.notice.deadline(program, plan.job),
    round: program.history.round,
  }
}

pub fn Stamp.is_late_on(self, day: time.Date) -> Bool {
  if @deadline is some(last_day) { day > last_day } else { true }
}

// Base64 has no character that could end the comment.
pub fn Stamp.line(self) -> Text { "{opening}{codec.base64(bytes.encode(self))}{closing}\n" }

// Returns none unless each page has its stamp.
pub fn read_stamps(pack: Str) -> List<Stamp>? {
  var stamps = List<Stamp>()
  for line in pack.lines() {
    rest = line.strip_prefix(opening) else continue
    encoded = try codec.from_base64(try rest.strip_suffix(closing))
    stamps.push(try bytes.try_decode<Stamp>(encoded))
  }

  if stamps.size == pack.count("</section>") { stamps } else { none }
}
