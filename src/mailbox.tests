// A slow model of the letters that one home gets, while the office writes several packs a day and
// mails them in any order. It follows README.md, and mustn't call the program's own code.

// What the records say of the home and of the only job.
pub data Records {
  is_first_job: Bool,
  loses_water: Bool,
  takes_longer: Bool,
  has_lead: Bool,
  is_named: Bool,
}

pub fn Records.job(self) -> Text {
  if @is_first_job { "J1" } else { "J2" }
}

pub fn Records.title(self) -> Text {
  if @loses_water { "shutoff notice" } else { "neighbor notice" }
}

type Change = job | water | days | lead | name

pub fn Records.apply(edit self, change: Change) {
  match change {
    :job => @is_first_job = not @is_first_job
    :water => @loses_water = not @loses_water
    :days => @takes_longer = not @takes_longer
    :lead => @has_lead = not @has_lead
    :name => @is_named = not @is_named
  }
}

type Age = Int where 0 <= it <= 2
type Column = Int where 0 <= it <= 14
type Pause = Int where 0 <= it <= 3

// The records change, sent.csv is sorted, and a pack is written. Then the one that was written
// `mails` packs ago goes out. If `pause` is 3, the day ends.
pub data Step { changes: [Change?; 2], mails: Age?, sorts_by: Column, pause: Pause }

// `written` and `recorded` count steps. Within a step, writing comes first.
pub data Letter { from: Records, written: Int, recorded: Int = 0, day: Int = 0 }

fn Letter.is_known_to_follow(self, other: Letter) -> Bool {
  @day > other.day or (@day == other.day and @written > other.recorded)
}

// Every order in which these letters could have gone out.
fn orders(letters: [Letter]) -> List<List<Letter>> {
  if letters.is_empty() { return [[]] }

  var found = List<List<Letter>>()
  for at, first in letters {
    if letters.any(other => first.is_known_to_follow(other)) { continue }
    for rest in orders(letters[..at] + letters[at + 1..]) { found.push([first] + rest) }
  }

  found
}

fn calls_for_notice(in_order: [Records], now: Records) -> Bool {
  at = in_order.find_last_where(
    it => (it.job(), it.title(), it.is_named) == (now.job(), now.title(), now.is_named)
  ) else return true

  earlier = in_order[at]
  if earlier.takes_longer != now.takes_longer { return true }
  now.loses_water
    and ((now.has_lead and not earlier.has_lead)
      or in_order[at + 1..].any(it => it.job() == now.job() and not it.loses_water))
}

pub fn is_notice_due(letters: [Letter], now: Records) -> Bool {
  orders(letters).any(order => calls_for_notice(order.map(it => it.from), now))
}

pub fn may_be_misled(letters: [Letter], now: Records) -> Bool {
  now.has_lead
    and orders(letters).any(
      order => order.last_where(it => it.from.loses_water) is some(last) and not last.from.has_lead
    )
}
