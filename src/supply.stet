// Decides whether a home's supply may be called lead-free.
import ./inventory { HomeId, Inventory, Section, SectionId }
import ./jobs { Job }
import ./network { Network, Route, leads_to }

// The pipes as they are now, and the homes downstream of any that may have lead.
pub type Survey { pub readonly network: Network, homes_at_risk: Set<HomeId> }
  claim every route: Route, home: HomeId {
    if brings_lead(@network.inventory, route, home) { @homes_at_risk.has(home) }
  }
  claim every home: HomeId {
    if @homes_at_risk.has(home) { may_get_lead(@network.inventory, home) }
  }

pub spec fn is_suspect(records: Inventory, id: SectionId) -> Bool {
  records.sections.get(Int(id)) is some(section)
    and section.material is :lead | :unknown | :galvanized
}

// Whether the route starts at a section that may have lead, and ends at the home.
pub spec fn brings_lead(records: Inventory, route: Route, home: HomeId) -> Bool {
  leads_to(records, route, home) and is_suspect(records, route.first)
}

pub spec fn may_get_lead(records: Inventory, home: HomeId) -> Bool {
  any route: Route { brings_lead(records, route, home) }
}

// Whether a finished job has replaced a pipe that this job is to replace, and that may have lead.
pub spec fn is_contradicted(records: Inventory, jobs: [Job], job: Job) -> Bool {
  job.status == :planned and any id in job.replaces {
    is_suspect(records, id)
      and any other in jobs { other.status != :planned and other.replaces.has(id) }
  }
}

pub fn replaced_already(jobs: [Job]) -> Set<SectionId> {
  claim every id: SectionId {
    result.has(id) == any job in jobs { job.status != :planned and job.replaces.has(id) }
  }

  Set.of(jobs.filter(job => job.status != :planned).flat_map(job => job.replaces))
}

// Updates the materials for the jobs that are finished. A planned job counts for nothing, even if
// its dates have passed, since the digging may have been put off.
pub fn record_finished_work(edit records: Inventory, jobs: [Job]) {
  proved require every job in jobs { not is_contradicted(records, jobs, job) }
  claim records.owners == old records.owners and records.homes == old records.homes
  claim records.sections.size == old records.sections.size
  claim every at, section in records.sections {
    section == Section { ..(old records.sections)[at], material: section.material }
  }

  claim every job in jobs {
    every id in job.replaces { job.status == :planned or not is_suspect(records, id) }
  }

  claim every at, section in records.sections {
    section == (old records.sections)[at]
      or any job in jobs { job.status != :planned and job.replaces.has(SectionId(at)) }
  }

  // A pipe that may have lead, and is still to be replaced, never stops counting as lead.
  claim every job in jobs {
    every id in job.replaces {
      if job.status == :planned and is_suspect(old records, id) { is_suspect(records, id) }
    }
  }

  replaced = replaced_already(jobs)

  for at, edit section in records.sections {
    invariant every id: SectionId {
      if Int(id) < at and replaced.has(id) { not is_suspect(records, id) }
    }

    if section.material.may_have_lead and replaced.has(SectionId(at)) {
      section.material = :non_lead
    }
  }
}

fn suspect_sections(records: Inventory) -> List<SectionId> {
  claim every id: SectionId { result.has(id) == is_suspect(records, id) }

  var suspects = List<SectionId>()
  for at, section in records.sections {
    if section.material.may_have_lead { suspects.push(SectionId(at)) }
  }

  suspects
}

pub fn Survey.new(take records: Inventory) -> Survey {
  claim result.network.inventory == old records

  suspects = suspect_sections(records)
  pipes = Network(records)
  Survey { homes_at_risk: pipes.homes_below(suspects), network: pipes }
}

pub fn Survey.is_lead_free(self, home: HomeId) -> Bool {
  claim every route: Route {
    if brings_lead(@network.inventory, route, home) { not result }
  }

  claim result == not may_get_lead(@network.inventory, home)

  not @homes_at_risk.has(home)
}
