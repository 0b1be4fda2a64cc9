// Follows the water from a section to all that it feeds. A section or a home may have several
// feeds, and the pipes may form loops.
import ./inventory { HomeId, Inventory, SectionId }

// The records say what feeds each section and home. The two maps hold the same links the other way
// round, so that tracing a job only visits what the job affects.
pub type Network {
  pub readonly inventory: Inventory,
  sections_fed: Map<SectionId, List<SectionId>>,
  homes_fed: Map<SectionId, List<HomeId>>,
}
  claim every from: SectionId, to: SectionId {
    feeds_section(@inventory, from, to) == is_linked(@sections_fed, from, to)
  }
  claim every from: SectionId, to: HomeId {
    feeds_home(@inventory, from, to) == is_linked(@homes_fed, from, to)
  }

pub spec fn feeds_section(inventory: Inventory, from: SectionId, to: SectionId) -> Bool {
  inventory.sections.get(Int(to)) is some(section) and section.fed_by.has(from)
}

pub spec fn feeds_home(inventory: Inventory, from: SectionId, to: HomeId) -> Bool {
  inventory.homes.get(Int(to)) is some(home) and home.fed_by.has(from)
}

spec fn is_linked<T: Equal>(links: Map<SectionId, List<T>>, from: SectionId, to: T) -> Bool {
  links.get(from) is some(targets) and targets.has(to)
}

// A route of any length, which starts at `first` and runs through the `rest` in order.
pub spec data Route { first: SectionId, rest: List<SectionId> }

pub spec fn Route.end(self) -> SectionId {
  if @rest.size == 0 { @first } else { @rest[@rest.size - 1] }
}

// Whether each section of the route feeds the next.
pub spec fn is_route(inventory: Inventory, route: Route) -> Bool {
  every i, next in route.rest {
    feeds_section(inventory, if i == 0 { route.first } else { route.rest[i - 1] }, next)
  }
}

// Whether water can run along the route, from its first section, into the home.
pub spec fn leads_to(inventory: Inventory, route: Route, home: HomeId) -> Bool {
  is_route(inventory, route) and feeds_home(inventory, route.end(), home)
}

fn link<T: Plain + Equal>(edit links: Map<SectionId, List<T>>, feeders: [SectionId], target: T) {
  claim every from: SectionId, to: T {
    is_linked(links, from, to)
      == (is_linked(old links, from, to) or (to == target and feeders.has(from)))
  }

  for at, feeder in feeders {
    invariant every from: SectionId, to: T {
      is_linked(links, from, to)
        == (is_linked(old links, from, to) or (to == target and feeders[..at].has(from)))
    }

    links.get_or_insert(feeder, []).push(target)
  }
}

pub fn Network.new(take inventory: Inventory) -> Network {
  claim result.inventory == old inventory

  var sections_fed = Map<SectionId, List<SectionId>>(), homes_fed = Map<SectionId, List<HomeId>>()
  for at, section in inventory.sections {
    // The map holds just the links into the sections so far. The next loop does the same for homes.
    invariant every from: SectionId, to: SectionId {
      is_linked(sections_fed, from, to) == (Int(to) < at and feeds_section(inventory, from, to))
    }

    link(edit sections_fed, section.fed_by, SectionId(at))
  }

  for at, home in inventory.homes {
    invariant every from: SectionId, to: HomeId {
      is_linked(homes_fed, from, to) == (Int(to) < at and feeds_home(inventory, from, to))
    }

    link(edit homes_fed, home.fed_by, HomeId(at))
  }

  Network { inventory, sections_fed, homes_fed }
}

// Returns the sections that are joined directly below this one.
pub fn Network.sections_on(self, section: SectionId) -> List<SectionId> {
  claim every next: SectionId { result.has(next) == feeds_section(@inventory, section, next) }

  copy @sections_fed.get(section) else []
}

// Returns the homes that are joined directly to this section.
pub fn Network.homes_on(self, section: SectionId) -> List<HomeId> {
  claim every home: HomeId { result.has(home) == feeds_home(@inventory, section, home) }

  copy @homes_fed.get(section) else []
}

// Whether no pipe leads out of these sections.
spec fn is_closed(inventory: Inventory, sections: Set<SectionId>) -> Bool {
  every from: SectionId, to: SectionId {
    if sections.has(from) and feeds_section(inventory, from, to) { sections.has(to) }
  }
}

proof fn route_stays_inside(inventory: Inventory, sections: Set<SectionId>, route: Route) {
  claim if is_closed(inventory, sections)
      and is_route(inventory, route)
      and sections.has(route.first) {
    sections.has(route.end())
  }

  decreases route.rest.size

  if route.rest.size > 0 {
    route_stays_inside(inventory, sections, Route {
      ..route,
      rest: route.rest[..route.rest.size - 1],
    })
  }
}

spec fn runs_between(
  inventory: Inventory,
  starts: [SectionId],
  route: Route,
  end: SectionId,
) -> Bool {
  is_route(inventory, route) and starts.has(route.first) and route.end() == end
}

// Whether the section is one of these, or gets water from one.
pub spec fn is_below(inventory: Inventory, starts: [SectionId], section: SectionId) -> Bool {
  any route: Route { runs_between(inventory, starts, route, section) }
}

proof fn starts_are_below(inventory: Inventory, starts: [SectionId]) {
  claim every start in starts { is_below(inventory, starts, start) }

  prove every start in starts {
    runs_between(inventory, starts, Route { first: start, rest: [] }, start)
  }
}

proof fn route_goes_on(inventory: Inventory, starts: [SectionId], from: SectionId) {
  claim every to: SectionId {
    if is_below(inventory, starts, from) and feeds_section(inventory, from, to) {
      is_below(inventory, starts, to)
    }
  }

  prove every route: Route, to: SectionId {
    if runs_between(inventory, starts, route, from) and feeds_section(inventory, from, to) {
      runs_between(inventory, starts, Route { ..route, rest: route.rest + [to] }, to)
    }
  }
}

// Returns these sections, and all that are downstream of them.
pub fn Network.sections_below(self, starts: [SectionId]) -> Set<SectionId> {
  claim every section: SectionId { result.has(section) == is_below(@inventory, starts, section) }

  proof starts_are_below(@inventory, starts)
  var reached = Set.of(starts), waiting = copy starts
  while waiting.size > 0 {
    invariant every start in starts { reached.has(start) }
    invariant every from: SectionId, to: SectionId {
      if reached.has(from) and feeds_section(@inventory, from, to) {
        reached.has(to) or waiting.has(from)
      }
    }

    invariant every it in waiting { reached.has(it) }
    invariant every it: SectionId {
      if reached.has(it) { is_below(@inventory, starts, it) }
    }

    section = waiting.remove(waiting.size - 1)
    proof route_goes_on(@inventory, starts, section)
    new_sections = @sections_on(section).filter(next => not reached.has(next))
    reached.extend(new_sections)
    waiting.extend(new_sections)
  }

  prove every route: Route {
    if is_route(@inventory, route) and starts.has(route.first) { reached.has(route.end()) }
  } by {
    route_stays_inside(@inventory, reached, route)
  }

  reached
}

// Returns the homes that get any of their water through any of these sections.
pub fn Network.homes_below(self, starts: [SectionId]) -> Set<HomeId> {
  claim every route: Route, home: HomeId {
    if leads_to(@inventory, route, home) and starts.has(route.first) { result.has(home) }
  }

  claim every home: HomeId {
    if result.has(home) {
      any route: Route {
        leads_to(@inventory, route, home) and starts.has(route.first)
      }
    }
  }

  sections = @sections_below(starts)
  prove every route: Route {
    if is_route(@inventory, route) and starts.has(route.first) { sections.has(route.end()) }
  }

  Set.of(sections.keys().flat_map(section => @homes_on(section)))
}

// Whether any home on record gets water through the section.
pub spec fn serves_a_home(inventory: Inventory, section: SectionId) -> Bool {
  any route: Route, home: HomeId { leads_to(inventory, route, home) and route.first == section }
}

// Whether no pipe leads into these sections.
spec fn has_all_feeders(inventory: Inventory, sections: Set<SectionId>) -> Bool {
  every from: SectionId, to: SectionId {
    if sections.has(to) and feeds_section(inventory, from, to) { sections.has(from) }
  }
}

proof fn route_starts_inside(inventory: Inventory, sections: Set<SectionId>, route: Route) {
  claim if has_all_feeders(inventory, sections)
      and is_route(inventory, route)
      and sections.has(route.end()) {
    sections.has(route.first)
  }

  decreases route.rest.size

  if route.rest.size > 0 {
    route_starts_inside(inventory, sections, Route {
      ..route,
      rest: route.rest[..route.rest.size - 1],
    })
  }
}

proof fn last_sections_serve(inventory: Inventory) {
  claim every section: SectionId, home: HomeId {
    if feeds_home(inventory, section, home) { serves_a_home(inventory, section) }
  }

  prove every section: SectionId, home: HomeId {
    if feeds_home(inventory, section, home) {
      leads_to(inventory, Route { first: section, rest: [] }, home)
    }
  }
}

proof fn feeders_serve(inventory: Inventory, to: SectionId) {
  claim every from: SectionId {
    if serves_a_home(inventory, to) and feeds_section(inventory, from, to) {
      serves_a_home(inventory, from)
    }
  }

  prove every route: Route, home: HomeId, from: SectionId {
    if leads_to(inventory, route, home)
        and route.first == to
        and feeds_section(inventory, from, to) {
      leads_to(inventory, Route { first: from, rest: [to] + route.rest }, home)
    }
  }
}

// Returns the sections that a home is joined to directly.
fn Network.last_sections(self) -> Set<SectionId> {
  claim every section: SectionId {
    result.has(section) == any home: HomeId { feeds_home(@inventory, section, home) }
  }

  prove every section, homes in @homes_fed {
    homes.is_empty() or feeds_home(@inventory, section, homes[0])
  }

  Set.of(@homes_fed.keys().filter(section => not @homes_fed[section].is_empty()))
}

// Returns the sections that have a home downstream, by working up from all the homes at once.
pub fn Network.sections_above_homes(self) -> Set<SectionId> {
  claim every section: SectionId { result.has(section) == serves_a_home(@inventory, section) }

  proof last_sections_serve(@inventory)
  var reached = @last_sections(), waiting = reached.keys()
  while waiting.size > 0 {
    invariant every it: SectionId, home: HomeId {
      if feeds_home(@inventory, it, home) { reached.has(it) }
    }

    invariant every from: SectionId, to: SectionId {
      if reached.has(to) and feeds_section(@inventory, from, to) {
        reached.has(from) or waiting.has(to)
      }
    }

    invariant every it in waiting { reached.has(it) }
    invariant every it: SectionId {
      if reached.has(it) { serves_a_home(@inventory, it) }
    }

    section = waiting.remove(waiting.size - 1)
    proof feeders_serve(@inventory, section)
    new_sections = @inventory.sections[section].fed_by.filter(feeder => not reached.has(feeder))
    reached.extend(new_sections)
    waiting.extend(new_sections)
  }

  prove every route: Route, home: HomeId {
    if leads_to(@inventory, route, home) { reached.has(route.first) }
  } by {
    route_starts_inside(@inventory, reached, route)
  }

  reached
}
