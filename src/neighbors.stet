// Finds the homes that are near a job, by their house numbers.
import ./inventory { Address, Home, HomeId, postal_key }
import ./walking { house_number }

data Street { name: Text, city: Text }
data Door { number: Int, home: HomeId }

// Each street's doors, in number order. A home with no number has no known neighbors.
pub type Streets { doors: Map<Street, List<Door>> }

fn street_of(address: Address) -> Street {
  Street { name: postal_key(address.street), city: postal_key(address.city) }
}

pub fn Streets.new(homes: [Home]) -> Streets {
  var doors = Map<Street, List<Door>>()
  for at, home in homes {
    number = house_number(home.address) else continue
    doors.get_or_insert(street_of(home.address), []).push(Door { number, home: HomeId(at) })
  }

  for _, edit street in doors { street.sort_by(door => door.number) }
  Streets { doors }
}

// Returns the other homes on the same streets whose numbers are within `distance` of one of these.
pub fn Streets.homes_near(self, homes: [Home], affected: [HomeId], distance: Size) -> List<HomeId> {
  claim every home in result { not affected.has(home) }

  var buildings = Set<(Street, Int)>(), near = Set<HomeId>()
  for id in affected {
    address = homes[Int(id)].address
    number = house_number(address) else continue
    street = street_of(address)
    if not buildings.add((street, number)) { continue }

    doors = @doors[street]
    for door in doors[doors.partition_point(door => number - door.number > distance)..] {
      if door.number - number > distance { break }
      near.add(door.home)
    }
  }

  near.difference(Set.of(affected)).keys()
}
