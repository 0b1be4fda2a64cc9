import ./fields { tidy }
import ./samples { day }

fn form() -> Sent {
  summary = Summary {
    job: "J1",
    kind: :consent,
    to: Recipient { name: "Ada Okafor", address: "12 Elm St", city: "Alder, OH" },
    owner: "ada",
    first_day: day("2027-03-15"),
    last_day: day("2027-03-16"),
    hours: "8 to 4",
    is_planned: true,
    says_lead_free: false,
    items: Set.of(["replace shared", "dig over shared"]),
  }

  notice = Printed { date: day("2027-02-15"), edition: 2, summary }
  Sent { day: day("2027-02-16"), notice, written_in: 3, recorded_in: 4 }
}

fn file_of(text: Str) -> SentFile {
  var problems = Problems()
  file = read_sent(text, edit problems)
  expect problems.found.is_empty()
  file
}

fn rows_in(text: Str) -> List<Sent> { file_of(text).rows }
fn with_rounds_saved(text: Str) -> Text { with_rounds(text, file_of(text).rounds_to_save) }

fn mistakes_in(text: Str) -> List<Text> {
  var problems = Problems()
  _ = read_sent(text, edit problems)
  problems.found.map(problem => problem.text())
}

test "a new file has headings, and a readable row for each notice" {
  text = with_rows("", [form()])
  expect text.starts_with("\u{feff}")
  expect csv.rows(text, ',').map(cells => cells.join("|")) == [
    "sent|job|notice|name|address|city|dated|owner|edition|first_day|last_day|hours|planned|said_lead_free|listed|written_in_round|recorded_in_round",
    "2027-02-16|J1|consent form|Ada Okafor|12 Elm St|Alder, OH|2027-02-15|ada|2|2027-03-15|2027-03-16|8 to 4|yes|no|replace shared; dig over shared|3|4",
  ]
  expect rows_in(each("", "\r\n")).is_empty()
}

fn reads_back(kind: NoticeKind, word: Str, flag: Bool) -> Bool {
  var row = form()
  row.notice.summary = Summary {
    ..row.notice.summary,
    job: word,
    kind,
    to: Recipient { name: word, address: word, city: word },
    owner: if kind is :consent | :landlord { word } else { "" },
    hours: word,
    is_planned: flag,
    says_lead_free: not flag,
    items: Set.of(["cut {word}".replace(";", ","), "cut b"]),
  }

  rows_in(with_rows(with_rows("", [row]), [form(), row])) == [row, form(), row]
}

test "a row reads back as it was written" (kind: NoticeKind, text: Text, flag: Bool) {
  expect tidy(text).is_empty() or reads_back(kind, tidy(text), flag)
}

test "a row that a spreadsheet would run or change reads back as it was written" {
  word = each("=1+1", "'=1", "007", "'007", "3-4", "-x", "a, @b", "a;=b", "true", "'tis", "\"")
  expect reads_back(each(NoticeKind.consent, :hanger), word, true)
}

test "a name can't become a formula" {
  var row = form()
  row.notice.summary.to.name = "=1+1"
  expect with_rows("", [row]).contains("'=1+1")
}

test "rows are added under the office's own headings, and the rest stays as it was" {
  var sheet = csv.Writer.for_programs(',', line_ending: :lf)
  for at, cells in csv.rows(with_rows("", [form()]), ',') {
    sheet.write_row([if at == 0 { "Notes" } else { "by hand" }] + cells.reversed())
  }

  edited = copy sheet.take_text().replace("first_day", "First day").trim()
  text = with_rows(edited, [form()])
  expect text.starts_with("{edited}\n") and rows_in(text) == [form(), form()]
}

test "a cell that can't be read is a mistake" {
  text = with_rows("", [form()])
  expect mistakes_in(text.replace("2027-02-16", "2/16/2027"))
    == ["sent.csv:2: sent: expected a date such as 2027-03-15, but found \"2/16/2027\""]
  expect mistakes_in(text.replace("consent form", "form"))[0].contains("one of consent form, shut")
  expect mistakes_in(text.replace("yes", "maybe"))[0].contains("expected yes or no")
  expect mistakes_in(text.replace(`"4"`, "x"))
    == ["sent.csv:2: recorded_in_round: expected a whole number, but found \"x\""]
  expect mistakes_in(text.replace("said_lead_free", "said"))
    .has("sent.csv: there's no said_lead_free column")
  expect mistakes_in("{text}2027-02-16,J1\r\n")
    == ["sent.csv:3: a row has a different number of cells than the header"]
}

test "only a form's hours, its list and its rounds may be blank" {
  column = each(Column.all)
  var rows = csv.rows(with_rows("", [form()]), ','), sheet = csv.Writer.for_programs(',')
  rows[1][Int(column)] = ""
  for cells in rows { sheet.write_row(cells) }
  expect mistakes_in(sheet.take_text()).size
    == Int(column is not :hours | :listed | :written_in_round | :recorded_in_round)
}

test "an older file gains the round columns, and keeps the office's own cells and gaps" {
  rows = csv.rows(with_rows("", [form()]), ',').map(cells => copy cells[..cells.size - 2])
  var sheet = csv.Writer.for_programs(',')
  for cells in [rows[0] + ["Round"], List<Text>.filled(16, ""), rows[1] + ["=1+1"]] {
    sheet.write_row(cells)
  }

  older = sheet.take_text() + each("", "\r\n")
  expect rows_in(older) == [Sent { ..form(), written_in: none, recorded_in: 1 }]

  text = with_rows(with_rounds_saved(older), [form()])
  expect rows_in(text) == rows_in(older) + [form()]
  for at, line in older.lines() { expect text.lines()[at].starts_with(line) }
}

test "a row with no round counts as the latest, until it's given that round" {
  numbered = with_rows("", [form()])
  text = numbered + numbered.lines()[1].replace(`"3","4"`, each(",", "0,0"))
  expect rows_in(text) == [form(), Sent { ..form(), written_in: none, recorded_in: 5 }]
  expect rows_in(with_rows(with_rounds_saved(text), [Sent { ..form(), recorded_in: 6 }]))[..2]
    == rows_in(text)
  expect with_rounds_saved(numbered) == numbered
}
