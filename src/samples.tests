// Inventories for the tests, and a slow way to trace them.
import time
import ./calendar { Calendar }
import ./history { History }
import ./inventory {
  Address, Home, HomeId, Inventory, Material, Owner, OwnerId, Section, SectionId,
}
import ./jobs { Job }
import ./policy
import ./program { Program }
import ./supply { Survey }

pub fn day(text: Str) -> time.Date { time.Date.parse(text) else panic("that isn't a date") }

// A planned job on a Monday and a Tuesday.
pub fn job_on(replaces: [Int], only_cuts: [Int] = []) -> Job {
  Job {
    name: "J1",
    first_day: day("2027-03-15"),
    last_day: day("2027-03-16"),
    replaces: section_ids(replaces),
    only_cuts: section_ids(only_cuts),
  }
}

pub fn section_ids(numbers: [Int]) -> List<SectionId> { numbers.map(number => SectionId(number)) }
pub fn owner_ids(numbers: [Int]) -> List<OwnerId> { numbers.map(number => OwnerId(number)) }

fn owner(name: Str) -> Owner {
  Owner { short_name: name, name, address: "{name}'s address", city: "Alder" }
}

fn section(name: Str, fed_by: [Int], material: Material, owners: [Int]) -> Section {
  Section { name, fed_by: section_ids(fed_by), material, owners: owner_ids(owners) }
}

fn home(number: Int, fed_by: [Int], owners: [Int]) -> Home {
  Home {
    address: Address { number: "{number}", street: "Elm St", city: "Alder" },
    fed_by: section_ids(fed_by),
    owners: owner_ids(owners),
  }
}

// 0 main, iron
//   1 shared, lead, Ann's and Bo's
//     2 lead, Ann's: home 0
//     3 copper, Bo's: home 1
//     4 unknown, Cy's: homes 2 and 3
//   5 copper, Di's: home 4
pub fn shared_line() -> Inventory {
  Inventory {
    owners: [owner("Ann"), owner("Bo"), owner("Cy"), owner("Di")],
    sections: [
      section("main", [], :iron, []),
      section("shared", [0], :lead, [0, 1]),
      section("ann", [1], :lead, [0]),
      section("bo", [1], :copper, [1]),
      section("cy", [1], :unknown, [2]),
      section("di", [0], :copper, [3]),
    ],
    homes: [
      home(2, [2], [0]),
      home(4, [3], [1]),
      Home { ..home(6, [4], [2]), occupancy: :tenant },
      Home { ..home(6, [4], [2]), occupancy: :vacant },
      home(8, [5], [3]),
    ],
  }
}

pub type SectionNumber = Int where 0 <= it < 6
pub type OwnerNumber = Int where 0 <= it < 4

pub data SectionSketch {
  fed_by: SectionNumber?,
  also_fed_by: SectionNumber?,
  material: Material,
  owner: OwnerNumber?,
  land_owner: OwnerNumber?,
}

pub data HomeSketch { fed_by: SectionNumber, also_fed_by: SectionNumber?, owner: OwnerNumber }

// A generated inventory, whose pipes may be joined in any way at all.
pub data Sketch { sections: [SectionSketch; 6], homes: List<HomeSketch> }

fn present(numbers: [Int?]) -> List<Int> { numbers.filter_map(number => number) }

pub fn Sketch.inventory(self) -> Inventory {
  var sketched = Inventory { owners: shared_line().owners, sections: [], homes: [] }
  for at, pipe in @sections {
    feeders = present([pipe.fed_by, pipe.also_fed_by])
    sketched.sections.push(Section {
      ..section("s{at}", feeders, pipe.material, present([pipe.owner])),
      land_owners: owner_ids(present([pipe.land_owner])),
    })
  }

  for at, house in @homes {
    sketched.homes.push(home(at + 1, present([house.fed_by, house.also_fed_by]), [house.owner]))
  }

  sketched
}

// Works up from a home, where the program works down from a section.
pub fn slow_feeders(records: Inventory, id: HomeId) -> Set<SectionId> {
  var feeders = Set.of(records.homes[id].fed_by)
  for _ in records.sections {
    for feeder in feeders.keys() { feeders.extend(records.sections[feeder].fed_by) }
  }

  feeders
}

pub const rules_text = """
  program = Alder Water
  phone = 555-0100
  address = 1 Works Rd, Alder
  consent_days = 45
  consent_return_days = 14
  shutoff_days = 14
  hanger_days = 3
  follow_up_days = 1
  filter_months = 6
  """

pub fn program_of(records: Inventory) -> Program {
  days = Calendar { today: day("2027-01-08") }
  Program(policy.parse(rules_text), days, Survey(records), [], History([]), none)
}
