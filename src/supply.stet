// Decides whether a home's supply may be called lead-free, and which pipes supply no home.
import ./inventory { HomeId, Inventory, SectionId }
import ./network { Network, Route, is_below, leads_to, serves_a_home }

// The pipes, the homes downstream of any that may have lead, and the pipes that lead to a home.
pub type Survey {
  pub readonly network: Network,
  homes_at_risk: Set<HomeId>,
  in_use: Set<SectionId>,
}
  claim every route: Route, home: HomeId {
    if brings_lead(@network.inventory, route, home) { @homes_at_risk.has(home) }
  }
  claim every home: HomeId {
    if @homes_at_risk.has(home) { may_get_lead(@network.inventory, home) }
  }
  claim every id: SectionId { @in_use.has(id) == serves_a_home(@network.inventory, id) }

pub spec fn is_suspect(records: Inventory, id: SectionId) -> Bool {
  records.sections.get(Int(id)) is some(section)
    and section.material is :lead | :unknown | :galvanized
}

// Whether the route starts at a section that may have lead, and ends at the home.
pub spec fn brings_lead(records: Inventory, route: Route, home: HomeId) -> Bool {
  leads_to(records, route, home) and is_suspect(records, route.first)
}

pub spec fn may_get_lead(records: Inventory, home: HomeId) -> Bool {
  any route: Route { brings_lead(records, route, home) }
}

fn suspect_sections(records: Inventory) -> List<SectionId> {
  claim every id: SectionId { result.has(id) == is_suspect(records, id) }

  var suspects = List<SectionId>()
  for at, section in records.sections {
    if section.material.may_have_lead { suspects.push(SectionId(at)) }
  }

  suspects
}

pub fn Survey.new(take records: Inventory) -> Survey {
  claim result.network.inventory == old records

  suspects = suspect_sections(records)
  pipes = Network(records)
  Survey {
    homes_at_risk: pipes.homes_below(suspects),
    in_use: pipes.sections_above_homes(),
    network: pipes,
  }
}

pub fn Survey.is_lead_free(self, home: HomeId) -> Bool {
  claim result == not may_get_lead(@network.inventory, home)

  not @homes_at_risk.has(home)
}

// Of these sections and all below them, returns those that lead to no home, in the records' order.
pub fn Survey.pipes_without_homes(self, starts: [SectionId]) -> List<SectionId> {
  claim every id: SectionId {
    result.has(id)
      == (is_below(@network.inventory, starts, id) and not serves_a_home(@network.inventory, id))
  }

  @network.sections_below(starts).keys().filter(id => not @in_use.has(id)).sorted()
}
