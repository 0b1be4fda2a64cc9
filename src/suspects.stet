// Finds the nearest pipes above a home that may have lead. They're passed down the network once,
// since a search up from each home could cover all of a city's mains for every letter.
import ./inventory { HomeId, SectionId }
import ./network { Network }

// A home far down an unsurveyed main could have hundreds, so a letter names only the nearest.
pub const pipes_named = 5

// A pipe that may have lead, and how many sections up it is. A tie goes to the one listed first.
data Sighting { distance: Int, pipe: SectionId }

Sighting is Ordered

// Up to a limit for each section, nearest first.
type Sightings = Map<SectionId, List<Sighting>>

pub type Suspects { limit: Size, nearest: Sightings }

// What a job leaves. It only has the sections below a replaced one, since no others can change.
pub type Remaining { nearest: Sightings }

fn Sighting.from_below(self) -> Sighting { Sighting { ..self, distance: @distance + 1 } }

// Works out the sightings in a region that no pipe leads out of, given those outside it. They're
// handed on in order of distance, so the first to reach a section are its nearest.
fn pass_down(
  pipes: Network,
  region: Set<SectionId>,
  replaced: Set<SectionId>,
  outside: Sightings,
  limit: Size,
) -> Sightings {
  var nearest: Sightings = Map(), waiting = Heap<(Sighting, SectionId)>()
  for id in region {
    nearest[id] = []
    section = pipes.inventory.sections[id]
    if section.material.may_have_lead and not replaced.has(id) {
      waiting.push((Sighting { distance: 0, pipe: id }, id), (a, b) => a < b)
    }

    for feeder in section.fed_by {
      if region.has(feeder) { continue }
      for sighting in outside[feeder] { waiting.push((sighting.from_below(), id), (a, b) => a < b) }
    }
  }

  while waiting.pop((a, b) => a < b) is some((sighting, id)) {
    edit seen = nearest[id]
    if seen.size >= limit or seen.any(it => it.pipe == sighting.pipe) { continue }

    seen.push(sighting)
    for next in pipes.sections_on(id) {
      waiting.push((sighting.from_below(), next), (a, b) => a < b)
    }
  }

  nearest
}

// One more is kept than a letter names, so that it can say if there are more.
pub fn Suspects.new(pipes: Network, limit: Size = pipes_named + 1) -> Suspects {
  everywhere = Set.of(List.filled_by(pipes.inventory.sections.size, at => SectionId(at)))
  Suspects { limit, nearest: pass_down(pipes, everywhere, Set(), Map(), limit) }
}

pub fn Suspects.after_replacing(self, pipes: Network, replaced: [SectionId]) -> Remaining {
  region = pipes.sections_below(replaced)
  Remaining { nearest: pass_down(pipes, region, Set.of(replaced), @nearest, @limit) }
}

// Returns the nearest that will still feed the home, up to the limit.
pub fn Suspects.above(self, pipes: Network, home: HomeId, remaining: Remaining) -> List<SectionId> {
  var sightings = List<Sighting>()
  for feeder in pipes.inventory.homes[home].fed_by {
    sightings.extend(remaining.nearest.get(feeder) else @nearest[feeder])
  }

  var found = Set.of(sightings.sorted().map(it => it.pipe)).keys()
  found.truncate(@limit)
  found
}
