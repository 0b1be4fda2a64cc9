// Lets a scene read and edit sent.csv, as the office would. It mustn't call the program's own code.
import csv
import server/scenarios { read_file, write_file }

// The fields are the file's columns. The defaults suit `shared_job`.
pub data SentRow {
  sent: Text,
  job: Text = "J1",
  notice: Text,
  name: Text,
  address: Text,
  city: Text = "Alder",
  dated: Text,
  owner: Text = "",
  edition: Int = 1,
  first_day: Text = "2027-03-15",
  last_day: Text = "2027-03-16",
  hours: Text = "",
  planned: Text = "yes",
  said_lead_free: Text = "no",
  listed: Text = "",
  written_in_round: Int? = none,
  recorded_in_round: Int? = none,
}

SentRow is csv.Csv

// A notice that was dated and sent on that day.
pub fn to_ada(notice: Str, day: Str) -> SentRow {
  SentRow { sent: day, notice, name: "Ada Okafor", address: "12 Elm St", dated: day }
}

pub fn to_ben(notice: Str, day: Str) -> SentRow {
  SentRow { ..to_ada(notice, day), name: "Ben Reyes", address: "14 Elm St" }
}

pub fn form_to_ada(day: Str, listed: Str) -> SentRow {
  SentRow { ..to_ada("consent form", day), owner: "ada", listed }
}

pub fn form_to_ben(day: Str, listed: Str) -> SentRow {
  SentRow { ..to_ben("consent form", day), owner: "ben", listed }
}

// The forms for `shared_job`.
pub fn first_forms() -> List<SentRow> {
  [
    form_to_ada("2027-02-15", "replace shared; replace branch12; enter 12 elm st alder"),
    form_to_ben("2027-02-15", "replace shared"),
  ]
}

pub fn SentRow.in_rounds(self, written: Int, recorded: Int) -> SentRow {
  SentRow { ..self, written_in_round: written, recorded_in_round: recorded }
}

pub fn SentRow.cells(self) -> List<Text> {
  cells: List<Text> = [
    @sent,
    @job,
    @notice,
    @name,
    @address,
    @city,
    @dated,
    @owner,
    "{@edition}",
    @first_day,
    @last_day,
    @hours,
    @planned,
    @said_lead_free,
    @listed,
  ]
  cells + [@written_in_round, @recorded_in_round].map(round => round.map(it => "{it}") else "")
}

pub fn sent_file_text() -> Text { read_file("in/sent.csv") else panic("there's no sent.csv") }

// Returns no rows if there's no sent.csv yet.
pub fn sent_rows() -> List<SentRow> {
  text = read_file("in/sent.csv") else return []
  csv.decode<SentRow>(text, ',', csv.RecordOptions { trim_cells: true })
}

// If no row has a round, the file is an older one, without those columns.
pub fn write_sent(rows: [SentRow]) {
  var headings = csv.column_names<SentRow>(), sheet = csv.Writer.for_programs(',', line_ending: :lf)
  if rows.all(row => row.written_in_round is none and row.recorded_in_round is none) {
    headings.retain(heading => not heading.ends_with("_round"))
  }

  sheet.write_row(headings)
  for row in rows { sheet.write_row(row.cells()[..headings.size]) }
  write_file("in/sent.csv", sheet.take_text())
}

// Saves any sent.csv with its rows in the order of one column, as a spreadsheet would.
pub fn sort_sent_by(column: fn(SentRow) -> Text, is_descending: Bool) {
  rows = sent_rows().sorted_by(row => column(row))
  if not rows.is_empty() {
    write_sent(if is_descending { rows.reversed() } else { rows })
  }
}

// Deletes their lines as a text editor would, and leaves the last line unended.
pub fn delete_sent_rows(is_unwanted: fn(SentRow) -> Bool) {
  var lines = sent_file_text().lines().map(line => copy line)
  for at, row in reverse sent_rows() {
    if is_unwanted(row) { lines.remove(at + 1) }
  }

  write_file("in/sent.csv", lines.join("\n"))
}
