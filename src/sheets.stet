// Reads the rows of a CSV file, and the names by which other rows refer to them.
import csv
import unicode
import ./fields { Field, Place, Problems, keyword, tidy }

pub type Row { pub readonly place: Place, cells: Map<Text, Text> }

// A column that's left out reads as a blank one.
pub fn Row.cell(self, column: Str) -> Str { @cells.get(column) else "" }

pub fn Row.field(self, column: Str) -> Field {
  Field { place: @place, name: column, text: @cell(column) }
}

// Other columns are allowed, so `required` has to list each one whose absence could cost somebody a
// notice. A misspelled heading would otherwise go unnoticed.
pub fn read_rows(file: Str, text: Str, required: [Str], edit problems: Problems) -> List<Row> {
  parse_rows(file, text, required, edit problems) catch e {
    problems.add(Place { file, line: e.line }, "{e.kind.message()}")
    []
  }
}

const numbering = ascii_set("0123456789_.#()")

// The "cut" of "cut2", "cut_2" or "cut_(2)".
fn unnumbered(heading: Str) -> Str { heading.trim_chars(numbering) }

// A value with no heading may be the rest of a list in the nearest column on its left.
fn spills_from(headings: [Text], at: Size) -> Str? {
  if not headings[at].is_empty() { return none }
  unnumbered(try headings[..at].last_where(heading => not heading.is_empty()))
}

const stray_quote = "a stray \" seems to join this row to the next, so remove it or the line break"

// Two stray quotes, such as ditto marks, make one cell of all that lies between them. Joined rows
// only have the right number of cells if those hold a whole row's commas.
fn may_be_joined(cells: [Text]) -> Bool {
  cells.any(cell => cell.has('\n')) and cells.sum(cell => cell.count(",")) >= cells.size - 1
}

fn parse_rows(file: Str, text: Str, required: [Str], edit problems: Problems) -> List<Row> {
  var reader = csv.named_reader(text, ',')
  if reader.names.any(name => name.has('\n')) {
    problems.add(Place { file, line: reader.line }, stray_quote)
  }

  reader.rename_columns(name => keyword(name))
  for column in required {
    if not reader.names.has(column) { problems.add(Place { file }, "there's no {column} column") }
  }

  var rows = List<Row>()
  while reader.next() {
    place = Place { file, line: reader.line }
    if may_be_joined(reader.row) { problems.add(place, stray_quote) }

    var cells = Map<Text, Text>()
    for at, cell in reader.row {
      tidied = tidy(cell)
      if tidied.is_empty() { continue }

      if spills_from(reader.names, at) is some(column) and required.has(column) {
        problems.add(
          place,
          "\"{tidied}\" has no heading, so move it into {column} or give its column one",
        )
      }

      heading = reader.names[at]
      stem = unnumbered(heading)
      if stem != heading and required.has(stem) {
        problems.add(
          place,
          "\"{tidied}\" is in a second {stem} column, which isn't read, so move it into {stem}",
        )
      }

      cells[heading] = tidied
    }

    if not cells.is_empty() { rows.push(Row { place, cells }) }
  }

  rows
}

// The position of each row of a file, by its name in any case.
pub type Names { file: Text, positions: Map<Text, Size> }

// `reserved` is a word that has its own meaning where these names are used.
pub fn Names.new(
  file: Str,
  rows: [Row],
  column: Str,
  reserved: Str?,
  edit problems: Problems,
) -> Names {
  var positions = Map<Text, Size>()
  for at, row in rows {
    field = row.field(column)
    key = unicode.name_key(field.required(edit problems))
    if key.is_empty() { continue }

    if key == reserved or key.has(';') {
      field.reject(edit problems, "\"{field.text}\" can't be used as a name")
    } else if positions.put(key, at) is not none {
      field.reject(edit problems, "\"{field.text}\" is listed twice")
    }
  }

  Names { file, positions }
}

pub spec fn Names.position_of(self, field: Field) -> Size? {
  if field.text.is_empty() { none } else { @positions.get(unicode.name_key(field.text)) }
}

// Returns the position of the one row that the field names.
pub fn Names.find(self, field: Field, edit problems: Problems) -> Size? {
  claim result == @position_of(field)

  if field.required(edit problems).is_empty() { return none }

  position = @positions.get(unicode.name_key(field.text))
  if position is none {
    field.reject(edit problems, "\"{field.text}\" isn't in {@file}")
  }

  position
}

spec fn Names.accounts_for(self, item: Field, reserved: Str?, found: [Size]) -> Bool {
  key = unicode.name_key(item.text)
  if @positions.get(key) is some(position) { found.has(position) } else { key == reserved }
}

// Returns the position of each row that the field lists, once each, and passes over `reserved`.
pub fn Names.find_all(self, field: Field, reserved: Str?, edit problems: Problems) -> List<Size> {
  // No name is passed over in silence.
  claim problems.found.size >= old problems.found.size
  claim if problems.found.size == old problems.found.size {
    every item in field.items() { @accounts_for(item, reserved, result) }
  }

  var found = Set<Size>()
  items = field.items()
  for at, item in items {
    invariant if problems.found.size == old problems.found.size {
      every i in 0..at { @accounts_for(items[i], reserved, found.keys()) }
    }

    key = unicode.name_key(item.text)
    if @positions.get(key) is some(position) {
      found.add(position)
    } else if key != reserved {
      item.reject(edit problems, "\"{item.text}\" isn't in {@file}")
    }
  }

  found.keys()
}
