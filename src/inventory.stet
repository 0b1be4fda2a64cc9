// The program's records of who owns what, and of how the pipes are joined.

pub type OwnerId = index of Inventory.owners
pub type SectionId = index of Inventory.sections
pub type HomeId = index of Inventory.homes

pub data Inventory { owners: List<Owner>, sections: List<Section>, homes: List<Home> }

pub data Owner { name: Text, address: Text, city: Text, phone: Text = "" }

// Galvanized pipe can hold lead from a pipe upstream, even after that pipe is gone.
pub table Material | may_have_lead: Bool | description: Str {
  lead             | true                | "lead"
  unknown          | true                | "unknown material"
  galvanized       | true                | "galvanized steel"
  copper           | false               | "copper"
  plastic          | false               | "plastic"
  iron             | false               | "iron"
  non_lead         | false               | "a material other than lead"
}

// A length of pipe. The utility needs no permission from itself, so it isn't among the owners.
pub data Section {
  name: Text,
  fed_by: List<SectionId>,
  material: Material,
  owners: List<OwnerId> = [],
  land_owners: List<OwnerId> = [],
  location: Text = "",
}

// One dwelling: a house, or one unit of a building.
pub data Home {
  address: Address,
  fed_by: List<SectionId>,
  owners: List<OwnerId>,
  occupancy: Occupancy = :owner,
  resident: Text = "",
}

pub type Occupancy = owner | tenant | vacant

pub data Address { number: Text, street: Text, unit: Text = "", city: Text }

pub fn Address.line(self) -> Text {
  building = if @number.is_empty() { @street } else { "{@number} {@street}" }
  if @unit.is_empty() { building } else { "{building}, {@unit}" }
}
