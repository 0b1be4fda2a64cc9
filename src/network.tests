import ./samples { SectionNumber, Sketch, section_ids, shared_line, slow_feeders }

fn homes_below(records: Inventory, cuts: [Int]) -> List<Int> {
  Network(records).homes_below(section_ids(cuts)).map(home => Int(home)).sorted()
}

test "a cut reaches every home on a shared line, and no other" {
  expect homes_below(shared_line(), [1]) == [0, 1, 2, 3]
  expect homes_below(shared_line(), [4]) == [2, 3]
  expect homes_below(shared_line(), [1, 4, 5]) == [0, 1, 2, 3, 4]
  expect homes_below(shared_line(), []).is_empty()
}

test "a home with two feeds is downstream of both" {
  var records = shared_line()
  records.homes[4].fed_by = section_ids([5, 3])
  expect homes_below(records, [3]) == [1, 4]
  expect homes_below(records, [5]) == [4]
}

test "tracing down agrees with tracing up" (sketch: Sketch, cuts: List<SectionNumber>) {
  records = sketch.inventory()
  var expected = List<Int>()
  for id: HomeId, _ in records.homes {
    if cuts.any(cut => slow_feeders(records, id).has(SectionId(cut))) { expected.push(Int(id)) }
  }

  expect homes_below(records, cuts) == expected
}
