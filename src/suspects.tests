import ./inventory { Inventory }
import ./samples { SectionNumber, Sketch, section_ids, shared_line }

fn found_above(
  records: Inventory,
  home: Int,
  limit: Size,
  replaced: [Int] = [],
) -> List<SectionId> {
  pipes = Network(records)
  suspects = Suspects(pipes, limit)
  suspects.above(pipes, HomeId(home), suspects.after_replacing(pipes, section_ids(replaced)))
}

test "suspect sections are listed nearest first" {
  expect found_above(shared_line(), 2, 9) == section_ids([4, 1])
  expect found_above(shared_line(), 2, 1) == section_ids([4])
  expect found_above(shared_line(), 2, 1, [4]) == section_ids([1])
}

// Works up from the home, a step at a time.
fn slow_nearest_first(records: Inventory, home: Int) -> List<SectionId> {
  var feeders = Set.of(records.homes[home].fed_by.sorted())
  for _ in records.sections {
    feeders.extend(feeders.keys().flat_map(id => copy records.sections[id].fed_by).sorted())
  }

  feeders.keys()
}

test "the nearest pipes that a job leaves are those that a search up from the home finds" (
  sketch: Sketch,
  replaced: List<SectionNumber>,
) {
  records = sketch.inventory()
  for home in 0..records.homes.size {
    left = slow_nearest_first(records, home).filter(
      id => records.sections[id].material is :lead | :unknown | :galvanized
        and not replaced.has(Int(id))
    )
    for limit in [1, 2, 3, 9] {
      expect found_above(records, home, limit, replaced) == left.first_items(limit)
    }
  }
}
