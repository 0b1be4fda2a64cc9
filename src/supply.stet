// Decides whether a home's supply may be called lead-free.
import ./inventory { HomeId, Inventory, SectionId }
import ./network { Network, Route, leads_to }

// The pipes as they are now, and the homes downstream of any that may have lead.
pub type Survey { pub readonly network: Network, homes_at_risk: Set<HomeId> }
  claim every route: Route, home: HomeId {
    if brings_lead(@network.inventory, route, home) { @homes_at_risk.has(home) }
  }
  claim every home: HomeId {
    if @homes_at_risk.has(home) { may_get_lead(@network.inventory, home) }
  }

pub spec fn is_suspect(records: Inventory, id: SectionId) -> Bool {
  records.sections.get(Int(id)) is some(section)
    and section.material is :lead | :unknown | :galvanized
}

// Whether the route starts at a section that may have lead, and ends at the home.
pub spec fn brings_lead(records: Inventory, route: Route, home: HomeId) -> Bool {
  leads_to(records, route, home) and is_suspect(records, route.first)
}

pub spec fn may_get_lead(records: Inventory, home: HomeId) -> Bool {
  any route: Route { brings_lead(records, route, home) }
}

fn suspect_sections(records: Inventory) -> List<SectionId> {
  claim every id: SectionId { result.has(id) == is_suspect(records, id) }

  var suspects = List<SectionId>()
  for at, section in records.sections {
    if section.material.may_have_lead { suspects.push(SectionId(at)) }
  }

  suspects
}

pub fn Survey.new(take records: Inventory) -> Survey {
  claim result.network.inventory == old records

  suspects = suspect_sections(records)
  pipes = Network(records)
  Survey { homes_at_risk: pipes.homes_below(suspects), network: pipes }
}

pub fn Survey.is_lead_free(self, home: HomeId) -> Bool {
  claim every route: Route {
    if brings_lead(@network.inventory, route, home) { not result }
  }

  claim result == not may_get_lead(@network.inventory, home)

  not @homes_at_risk.has(home)
}
