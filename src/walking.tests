// Takes addresses such as "12|Elm St|Apt 1", and checks that the walk restores their order.
fn expect_order(addresses: [Str], street_order: [Text] = []) {
  homes = addresses.reversed().map(written => {
    parts = written.split('|').list()
    address = Address {
      number: parts[0],
      street: parts[1],
      unit: parts.get(2) else "",
      city: "Alder",
    }

    Home { address, fed_by: [], owners: [] }
  })

  walk = Walk(homes, street_order)
  for at in 0..homes.size { expect walk.position(HomeId(at)) == homes.size - 1 - at }
}

test "the walk goes up the odd side and down the even side" {
  expect_order([
    "9|Elm", "11|ELM", "11A|Elm", "101|Elm", "100|Elm", "12-14|Elm", "2|Elm", "|Elm|Barn",
  ])
}

test "a building's units are visited in number order" {
  expect_order([
    "6|Elm", "6|Elm|Apt 2", "6|Elm|apt 2B", "6|Elm|Apt 10", "6|Elm|Rear", "4|Elm|Apt 1",
  ])
}

test "listed streets come first, and then the others by name" {
  expect_order(["1|Oak", "1|Elm", "1|9th St", "1|10th St", "1|Ash"], ["oak", "Elm", "Oak"])
}

test "a street of the same name in another city is walked on its own" {
  homes = [("1", "Alder"), ("3", "Canton"), ("5", "Alder")].map(((number, city)) => Home {
    address: Address { number, street: "Elm St", city },
    fed_by: [],
    owners: [],
  })

  expect Walk(homes, []).positions == [0, 2, 1]
}
