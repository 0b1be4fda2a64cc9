import ./samples { Sketch, section_ids, shared_line, slow_feeders }

fn lead_free_homes(take records: Inventory) -> List<Int> {
  survey = Survey(records)
  var homes = List<Int>()
  for id: HomeId, _ in survey.network.inventory.homes {
    if survey.is_lead_free(id) { homes.push(Int(id)) }
  }

  homes
}

test "a copper branch of a lead pipe isn't lead-free" {
  expect lead_free_homes(shared_line()) == [4]
}

test "one lead feed of two is enough" {
  var records = shared_line()
  records.homes[4].fed_by = section_ids([5, 3])
  expect lead_free_homes(records).is_empty()
}

test "a supply is lead-free just when all that feeds it is" (sketch: Sketch) {
  records = sketch.inventory()
  survey = Survey(records)
  for id: HomeId, _ in records.homes {
    suspects = slow_feeders(records, id)
      .filter(feeder => records.sections[feeder].material is :lead | :unknown | :galvanized)
    expect survey.is_lead_free(id) == suspects.is_empty()
  }
}
