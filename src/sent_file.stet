// Reads and adds to sent.csv, which has a row for each notice that went out.
import csv
import ./fields { Field, Problems, keyword }
import ./mail_order { Round, Sent, last_round }
import ./printed { NoticeKind, Printed, Recipient, Summary }
import ./sheets { Row, read_rows }

pub const file_name = "sent.csv"

table Column {
  sent
  job
  notice
  name
  address
  city
  dated
  owner
  edition
  first_day
  last_day
  hours
  planned
  said_lead_free
  listed
  written_in_round
  recorded_in_round
}

// Older files don't have these.
const round_columns: List<Column> = [:written_in_round, :recorded_in_round]

// What the file has for a round that isn't known. A blank cell means the same.
const no_round = 0

fn yes_or_no(answer: Bool) -> Text {
  if answer { "yes" } else { "no" }
}

fn cell_of(row: Sent, column: Column) -> Text {
  summary = row.notice.summary
  match column {
    :sent => row.day.text()
    :job => summary.job
    :notice => summary.kind.title
    :name => summary.to.name
    :address => summary.to.address
    :city => summary.to.city
    :dated => row.notice.date.text()
    :owner => summary.owner
    :edition => "{row.notice.edition}"
    :first_day => summary.first_day.text()
    :last_day => summary.last_day.text()
    :hours => summary.hours
    :planned => yes_or_no(summary.is_planned)
    :said_lead_free => yes_or_no(summary.says_lead_free)
    :listed => summary.items.keys().join("; ")
    :written_in_round => "{row.written_in else no_round}"
    :recorded_in_round => "{row.recorded_in}"
  }
}

// Takes off any mark that kept a spreadsheet from running the cell as a formula.
fn field_of(row: Row, column: Column) -> Field {
  Field { place: row.place, name: column.name, text: csv.unescape_formula(row.cell(column.name)) }
}

fn read_kind(field: Field, edit problems: Problems) -> NoticeKind? {
  word = keyword(field.text)
  for kind in NoticeKind.all {
    if keyword(kind.title) == word { return kind }
  }

  field.expected(edit problems, "one of {NoticeKind.all.map(kind => kind.title).join(", ")}")
  none
}

// A blank can't mean no here, since it could hide that a notice has become untrue.
fn read_flag(field: Field, edit problems: Problems) -> Bool {
  _ = field.required(edit problems)
  field.is_yes(edit problems)
}

fn read_round(field: Field, edit problems: Problems) -> Round? {
  Round.of(try field.optional_count(edit problems))
}

fn read_row(row: Row, last: Round, edit problems: Problems) -> Sent? {
  day = field_of(row, :sent).date(edit problems)
  job = field_of(row, :job).required(edit problems)
  kind = read_kind(field_of(row, :notice), edit problems)
  to = Recipient {
    name: field_of(row, :name).required(edit problems),
    address: field_of(row, :address).required(edit problems),
    city: field_of(row, :city).required(edit problems),
  }

  date = field_of(row, :dated).date(edit problems)
  owner = if kind is some(:consent | :landlord) {
    field_of(row, :owner).required(edit problems)
  } else {
    ""
  }

  edition = field_of(row, :edition).count(edit problems)
  first_day = field_of(row, :first_day).date(edit problems)
  last_day = field_of(row, :last_day).date(edit problems)
  is_planned = read_flag(field_of(row, :planned), edit problems)
  says_lead_free = read_flag(field_of(row, :said_lead_free), edit problems)
  written_in = read_round(field_of(row, :written_in_round), edit problems)
  recorded_in = read_round(field_of(row, :recorded_in_round), edit problems) else last
  summary = Summary {
    job,
    kind: try kind,
    to,
    owner,
    first_day: try first_day,
    last_day: try last_day,
    hours: field_of(row, :hours).text,
    is_planned,
    says_lead_free,
    items: Set.of(field_of(row, :listed).items().map(item => item.text)),
  }

  notice = Printed { date: try date, edition: try edition, summary }
  Sent { day: try day, notice, written_in, recorded_in }
}

pub type RoundsByLine = Map<Int, Round>

// A row that's read as being in the last round has to be saved with it before more are added, or it
// would be read as coming after those too.
pub data SentFile { rows: List<Sent> = [], rounds_to_save: RoundsByLine = Map() }

fn parse_round(cell: Str) -> Round? { Round.of(try Size.of(try cell.parse_digits(10))) }

pub fn read_sent(text: Str, edit problems: Problems) -> SentFile {
  if text.is_blank() { return SentFile {} }

  required = Column.all.filter(column => not round_columns.has(column)).map(column => column.name)
  rows = read_rows(file_name, text, required, edit problems)
  cells = rows.map(row => row.cell(Column.recorded_in_round.name))
  last = last_round(cells.map(cell => parse_round(csv.unescape_formula(cell))))
    else return SentFile {}

  // A round that has a spreadsheet's mark on it is read, but is then saved over as a blank one is.
  var rounds_to_save: RoundsByLine = Map()
  for at, cell in cells {
    if parse_round(cell) is not none { continue }
    line = rows[at].place.line else panic("a row is on a line")
    rounds_to_save[line] = last
  }

  SentFile { rows: rows.filter_map(row => read_row(row, last, edit problems)), rounds_to_save }
}

fn columns_of(reader: csv.Reader) -> List<Column?> {
  reader.names.map(name => Column.from_name(keyword(name)))
}

// Returns `text` with any round columns that it lacks, and with the rounds that `read_sent` found
// it to need.
pub fn with_rounds(text: Str, to_save: RoundsByLine) -> Text {
  if text.is_blank() { return text }

  {
    var reader = csv.named_reader(text, ',')
    var columns = columns_of(reader), changes = List<csv.Change>()
    for column in round_columns {
      if columns.has(column) { continue }
      changes.push(:set(reader.row_number, columns.size, column.name))
      columns.push(column)
    }

    while reader.next() {
      for at, column in columns {
        if column is some(:recorded_in_round) and to_save.get(reader.line) is some(round) {
          changes.push(:set(reader.row_number, at, "{round}"))
        } else if at >= reader.row.size {
          changes.push(:set(reader.row_number, at, " "))  // An empty cell wouldn't be added.
        }
      }
    }

    csv.with_changes(text, csv.Writer.for_people(','), changes)
  } catch _ {
    panic("the text has been read already")
  }
}

// Returns `text` with these rows at its end. It has to be a text that `read_sent` accepts. The
// office may have moved its columns, or added some of its own.
pub fn with_rows(text: Str, rows: [Sent]) -> Text {
  // Without this mark, Excel garbles accented names.
  before: Text = if text.is_blank() {
    "\u{feff}{Column.all.map(column => column.name).join(",")}\r\n"
  } else {
    text
  }

  {
    columns = columns_of(csv.named_reader(before, ','))
    formats = columns.map(column => if column is some(:sent | :dated | :first_day | :last_day) {
      csv.ColumnFormat.general
    } else {
      :words
    })

    added = rows.map(
      row => csv.Change.append(columns.map(column => column.map(it => cell_of(row, it)) else ""))
    )
    csv.with_changes(before, csv.Writer.for_people(',', formats), added)
  } catch _ {
    panic("the text has been read already")
  }
}
