type Number = Int where 0 <= it <= 12
data Lot { number: Number?, is_on_elm: Bool, is_affected: Bool }

test "neighbors are on the same street, close by, and not affected themselves" (
  lots: List<Lot>,
  distance: Number,
) {
  homes = lots.map(lot => Home {
    address: Address {
      number: lot.number.map(number => "{number}A") else "",
      street: if lot.is_on_elm { "Elm St" } else { "Oak Ave" },
      city: "Alder",
    },
    fed_by: [],
    owners: [],
  })

  var affected = List<HomeId>(), expected = List<HomeId>()
  for at, lot in lots {
    is_near = lots.any(
      other => other.is_affected
        and other.is_on_elm == lot.is_on_elm
        and lot.number is some(here)
        and other.number is some(there)
        and (here - there).abs() <= distance
    )
    if lot.is_affected { affected.push(HomeId(at)) } else if is_near { expected.push(HomeId(at)) }
  }

  expect Streets(homes).homes_near(homes, affected, distance).sorted() == expected
}
