// The program's records of who owns what, and of how the pipes are joined.
import unicode
import ./fields { tidy }

pub type OwnerId = index of Inventory.owners
pub type SectionId = index of Inventory.sections
pub type HomeId = index of Inventory.homes

pub data Inventory { owners: List<Owner>, sections: List<Section>, homes: List<Home> }

pub data Owner { short_name: Text, name: Text, address: Text, city: Text, phone: Text = "" }

// Galvanized pipe can hold lead from a pipe upstream, even after that pipe is gone.
pub table Material | may_have_lead: Bool | description: Str {
  lead             | true                | "lead"
  unknown          | true                | "unknown material"
  galvanized       | true                | "galvanized steel"
  copper           | false               | "copper"
  plastic          | false               | "plastic"
  iron             | false               | "iron"
  non_lead         | false               | "a material other than lead"
}

// A length of pipe. The utility needs no permission from itself, so it isn't among the owners.
pub data Section {
  name: Text,
  fed_by: List<SectionId>,
  material: Material,
  owners: List<OwnerId> = [],
  land_owners: List<OwnerId> = [],
  location: Text = "",
}

// One dwelling: a house, or one unit of a building.
pub data Home {
  address: Address,
  fed_by: List<SectionId>,
  owners: List<OwnerId>,
  occupancy: Occupancy = :owner,
  resident: Text = "",
}

pub type Occupancy = owner | tenant | vacant

pub data Address { number: Text, street: Text, unit: Text = "", city: Text }

pub fn Address.line(self) -> Text {
  building = if @number.is_empty() { @street } else { "{@number} {@street}" }
  if @unit.is_empty() { building } else { "{building}, {@unit}" }
}

// A home is known by this, in homes.csv, in sent.csv and in messages to the office.
pub fn full_address(line: Str, city: Str) -> Text { "{line}, {city}" }

pub fn Address.in_full(self) -> Text { full_address(@line(), @city) }

// The key for comparing names and addresses as they're written on mail, where "P.O. Box 1, Alder"
// is "PO Box 1 Alder". A period before a digit is a gap, so that unit 1.1 isn't unit 11.
pub fn postal_key(text: Str) -> Text {
  characters = unicode.name_key(text).char_list()
  var key = ""
  for at, character in characters {
    match character {
      ',' => key.push(' ')
      '.' if characters.get(at + 1) is some('0'..='9') => key.push(' ')
      '.' | '\'' | '\u{2019}' => {}
      else => key.push_char(character)
    }
  }

  tidy(key)
}
