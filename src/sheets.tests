fn messages(problems: Problems) -> List<Text> {
  problems.fail_if_any() catch e { return e.problems.map(problem => problem.text()) }
  []
}

test "a spreadsheet's export is read as it is" {
  var problems = Problems()
  text = "\u{feff}Section, Fed by ,Notes,,\r\n,,,,\r\n\"A,\n1\", b ,x,,\r\n"
  [row] = read_rows("a.csv", text, ["section", "fed_by"], edit problems) else panic("one row")
  expect messages(problems).is_empty()
  expect row.place.line == 3
  expect row.field("section").text == "A, 1" and row.field("fed_by").text == "b"
  expect row.field("location").text == ""
}

test "a missing column and a short row are mistakes" {
  var problems = Problems()
  _ = read_rows("a.csv", "a,b\n1\n", ["a", "c"], edit problems)
  _ = read_rows("b.csv", "", ["a"], edit problems)
  expect messages(problems) == [
    "a.csv: there's no c column",
    "a.csv:2: a row has a different number of cells than the header",
    "b.csv: there's no a column",
  ]
}

test "names are found in any case, and have to be distinct" {
  var problems = Problems()
  rows =
    read_rows("a.csv", "id,links\nAé,b; AÉ;none;B;c\nb,\naÉ,\nNone,\n,x\nx;y,", [], edit problems)
  names = Names("a.csv", rows[..2], "id", "none", edit problems)
  expect names.find_all(rows[0].field("links"), "none", edit problems) == [1, 0]

  _ = Names("a.csv", rows, "id", "none", edit problems)
  expect messages(problems) == [
    "a.csv:2: links: \"c\" isn't in a.csv",
    "a.csv:4: id: \"aÉ\" is listed twice",
    "a.csv:5: id: \"None\" can't be used as a name",
    "a.csv:6: id: can't be blank",
    "a.csv:7: id: \"x;y\" can't be used as a name",
  ]
}

type Typed = plain | blank | ditto | opens_quote | closes_quote
type Lines = List<[Typed; 2]> where 1 <= it.size <= 5

table typed_as(cell: Typed) -> Str {
  :plain        => "x"
  :blank        => ""
  :ditto        => "\""
  :opens_quote  => "\"x"
  :closes_quote => "x\""
}

// The first line has the headings.
test "wherever quotes stray, each line is read as a row or else the file is refused" (
  lines: Lines,
) {
  var text = "", problems = Problems()
  for at, cells in lines { text += "{typed_as(cells[0])},{at},{typed_as(cells[1])}\n" }

  rows = read_rows("a.csv", text, [], edit problems)
  if messages(problems).is_empty() { expect rows.size == lines.size - 1 }
}

test "a heading can't take in a row, but a note can run over several lines" {
  var problems = Problems()
  _ = read_rows("a.csv", ",0,\"x\nx\",1,x\n", [], edit problems)
  expect read_rows("b.csv", "a,b,c\n1,2,\"Ask Bo,\nthen Cy\"\n", [], edit problems).size == 1
  expect messages(problems) == ["a.csv:1: {stray_quote}"]
}

test "rows are refused however the stray quotes share out their commas" {
  var problems = Problems()
  text = each("\",0,\"\n\",1,\n,2,\"\n", "a,b,c,d\n1,\",x,x\n2,x,\",\"\n3,x,\",x\n")
  _ = read_rows("a.csv", text, [], edit problems)
  expect messages(problems) == ["a.csv:2: {stray_quote}"]
}
