// A job is one dig, which replaces some sections and may cut others.
import time
import ./inventory { SectionId }

pub data Job {
  name: Text,
  first_day: time.Date,
  last_day: time.Date,
  hours: Text = "",
  replaces: List<SectionId>,
  only_cuts: List<SectionId> = [],
  status: Status = :planned,
}

// A job is done once its pipes are in the ground, and closed once its last letter has gone out.
pub type Status = planned | done | closed

// A section can't be replaced without being cut.
pub fn Job.cuts(self) -> List<SectionId> { @replaces + @only_cuts }
