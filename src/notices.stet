// Decides who gets which notice for a job, and when.
import time
import ./calendar { Timing }
import ./consent { Permission, forms_for, must_give }
import ./inventory { HomeId, Inventory, OwnerId, SectionId }
import ./jobs { Job }
import ./network { Route, leads_to }
import ./policy { Policy }
import ./printed { NoticeKind, Recipient }
import ./program { Program }
import ./supply { Survey, brings_lead, may_get_lead }

pub type Notice =
  | consent(OwnerId, Set<Permission>)
  | shutoff(HomeId)
  | landlord(OwnerId, List<HomeId>)
  | neighbor(HomeId)
  | hanger(HomeId)
  | follow_up(HomeId)

pub fn Notice.kind(self) -> NoticeKind {
  match self {
    :consent(_, _) => :consent
    :shutoff(_) => :shutoff
    :landlord(_, _) => :landlord
    :neighbor(_) => :neighbor
    :hanger(_) => :hanger
    :follow_up(_) => :follow_up
  }
}

pub fn Notice.title(self) -> Str { @kind().title }

// Whether the route takes water from one of these sections to the home.
spec fn runs_from(records: Inventory, starts: [SectionId], route: Route, home: HomeId) -> Bool {
  leads_to(records, route, home) and starts.has(route.first)
}

spec fn is_cut_off(records: Inventory, job: Job, route: Route, home: HomeId) -> Bool {
  runs_from(records, job.replaces, route, home) or runs_from(records, job.only_cuts, route, home)
}

spec fn loses_water(records: Inventory, job: Job, home: HomeId) -> Bool {
  any route: Route { is_cut_off(records, job, route, home) }
}

spec fn is_spared_mail(program: Program, id: HomeId) -> Bool {
  not program.rules.mail_vacant
    and program.records().homes.get(Int(id)) is some(home)
    and home.occupancy == :vacant
}

spec fn forms_sent(notices: [Notice], owner: OwnerId) -> Int {
  notices.count(notice => notice is :consent(to, _) and to == owner)
}

spec fn is_asked(notices: [Notice], owner: OwnerId, permission: Permission) -> Bool {
  any notice in notices {
    notice is :consent(to, form) and to == owner and form.has(permission)
  }
}

// Returns them in walking order.
pub fn homes_losing_water(program: Program, job: Job) -> List<HomeId> {
  claim every route: Route, home: HomeId {
    if is_cut_off(program.records(), job, route, home) { result.has(home) }
  }

  claim every home in result { loses_water(program.records(), job, home) }

  program.survey.network.homes_below(job.cuts())
    .keys()
    .sorted_by(home => program.walk.position(home))
}

// `mail_vacant` only stops the letters that a program chooses to send. Every home is promised its
// shutoff notice, and advice about a new pipe or lead (NOTES.md, rules 1 and 4).
fn gets_optional_mail(program: Program, home: HomeId) -> Bool {
  program.rules.mail_vacant or program.records().homes[home].occupancy != :vacant
}

// Cutting a pipe can shake lead loose anywhere on the line, and not only in what's replaced.
fn homes_to_follow_up(program: Program, job: Job, losing_water: [HomeId]) -> List<HomeId> {
  spec records = program.records()
  claim every home: HomeId {
    result.has(home)
      == (losing_water.has(home)
        and ((program.rules.follow_up_everyone and not is_spared_mail(program, home))
          or may_get_lead(records, home)
          or any route: Route { runs_from(records, job.replaces, route, home) }))
  }

  below_new_pipe = program.survey.network.homes_below(job.replaces)
  losing_water.filter(
    home => (program.rules.follow_up_everyone and gets_optional_mail(program, home))
      or below_new_pipe.has(home)
      or not program.survey.is_lead_free(home)
  )
}

fn consent_forms(survey: Survey, job: Job) -> List<Notice> {
  claim every notice in result { notice is :consent(_, _) }
  claim every owner: OwnerId { forms_sent(result, owner) <= 1 }
  claim every owner: OwnerId, permission: Permission {
    is_asked(result, owner, permission)
      == must_give(survey.network.inventory, job, owner, permission)
  }

  forms_for(survey.network, job).map((owner, form) => Notice.consent(owner, form))
}

// An owner who lives elsewhere gets one letter about all of their homes that lose water.
fn landlord_notices(program: Program, losing_water: [HomeId]) -> List<Notice> {
  claim every notice in result { notice is :landlord(_, _) }

  if not program.rules.tell_landlords { return [] }

  var homes_by_owner = Map<OwnerId, List<HomeId>>()
  for id in losing_water {
    home = program.records().homes[id]
    if home.occupancy == :owner { continue }
    for owner in home.owners { homes_by_owner.get_or_insert(owner, []).push(id) }
  }

  homes_by_owner.map((owner, homes) => Notice.landlord(owner, homes))
}

// These homes keep their water, but will see the digging.
fn nearby_homes(program: Program, losing_water: [HomeId]) -> List<HomeId> {
  spec homes = program.records().homes
  claim every home: HomeId {
    result.has(home)
      == (program.rules.neighbor_distance is some(reach)
        and program.streets.homes_near(homes, losing_water, reach).has(home)
        and not is_spared_mail(program, home))
  }

  distance = program.rules.neighbor_distance else return []
  program.streets.homes_near(program.records().homes, losing_water, distance)
    .filter(home => gets_optional_mail(program, home))
    .sorted_by(home => program.walk.position(home))
}

// The notices that tell homes, landlords and neighbors of work that's to come.
fn advance_notices(program: Program, losing_water: [HomeId]) -> List<Notice> {
  claim every home in losing_water { result.has(:shutoff(home)) and result.has(:hanger(home)) }
  claim every notice in result { notice is not :consent(_, _) }
  claim every notice in result {
    (if notice is :shutoff(home) | :hanger(home) { losing_water.has(home) })
      and (if notice is :neighbor(home) {
        not losing_water.has(home) and not is_spared_mail(program, home)
      })
  }

  claim every notice in result { notice is not :follow_up(_) }
  claim every home: HomeId {
    result.has(:neighbor(home)) == nearby_homes(program, losing_water).has(home)
  }

  losing_water.map(home => Notice.shutoff(home))
    + landlord_notices(program, losing_water)
    + nearby_homes(program, losing_water).map(home => Notice.neighbor(home))
    + losing_water.map(home => Notice.hanger(home))
}

// A job that's done has only its follow-up advice left to send.
pub fn notices_for(program: Program, job: Job) -> List<Notice> {
  spec records = program.records()

  // Every home downstream of a cut is warned, by letter and at its door.
  claim every route: Route, home: HomeId {
    if job.status == :planned and is_cut_off(records, job, route, home) {
      result.has(:shutoff(home)) and result.has(:hanger(home))
    }
  }

  // No other home is, and none that loses water is told, as a neighbor, that it won't.
  claim every notice in result {
    if notice is :shutoff(home) | :hanger(home) { loses_water(records, job, home) }
  }

  claim every notice in result {
    if notice is :neighbor(home) { not loses_water(records, job, home) }
  }

  // No owner gets two forms, and each is asked for just what the job needs from them.
  claim every owner: OwnerId { forms_sent(result, owner) <= 1 }
  claim every owner: OwnerId, permission: Permission {
    is_asked(result, owner, permission)
      == (job.status == :planned and must_give(records, job, owner, permission))
  }

  // Advice goes to every home below a new pipe, and every home that's cut off and may have lead.
  claim every route: Route, home: HomeId {
    if job.status != :closed and runs_from(records, job.replaces, route, home) {
      result.has(:follow_up(home))
    }
  }

  claim every route: Route, lead_route: Route, home: HomeId {
    if job.status != :closed
        and is_cut_off(records, job, route, home)
        and brings_lead(records, lead_route, home) {
      result.has(:follow_up(home))
    }
  }

  // With `mail_vacant = no`, a vacant home is mailed only what every home is promised above.
  claim every notice in result {
    if notice is :neighbor(home) { not is_spared_mail(program, home) }
  }

  claim every notice in result {
    if notice is :follow_up(home) and is_spared_mail(program, home) {
      loses_water(records, job, home)
        and (may_get_lead(records, home)
          or any route: Route { runs_from(records, job.replaces, route, home) })
    }
  }

  // Nobody is warned of work that's over.
  claim every notice in result {
    job.status == :planned or (job.status == :done and notice is :follow_up(_))
  }

  if job.status == :closed { return [] }

  losing_water = homes_losing_water(program, job)
  advice = homes_to_follow_up(program, job, losing_water).map(home => Notice.follow_up(home))
  if job.status == :done { return advice }

  consent_forms(program.survey, job) + advance_notices(program, losing_water) + advice
}

// `mail_vacant` changes nothing but a vacant home's neighbor notice and advice.
pub proof fn mail_vacant_changes_no_other_notice(
  program: Program,
  other: Program,
  job: Job,
  notice: Notice,
) {
  require identical(other, Program {
    ..program,
    rules: Policy { ..program.rules, mail_vacant: true },
  })

  require not (notice is :neighbor(home) | :follow_up(home) and is_spared_mail(program, home))

  claim if notices_for(program, job) returns with_rule and notices_for(other, job) returns without {
    with_rule.has(notice) == without.has(notice)
  }

  // Each part of the list is the same, but for the homes that are spared.
  if job.status != :closed
      and notices_for(program, job) returns fewer
      and notices_for(other, job) returns all {
    losing_water = homes_losing_water(program, job)
    prove identical(losing_water, homes_losing_water(other, job))
    if notice is :follow_up(advised) {
      prove fewer.has(notice) == homes_to_follow_up(program, job, losing_water).has(advised)
      prove all.has(notice) == homes_to_follow_up(other, job, losing_water).has(advised)
    } else if job.status == :planned {
      forms = consent_forms(program.survey, job)
      prove fewer.has(notice)
        == (forms.has(notice) or advance_notices(program, losing_water).has(notice))
      prove all.has(notice)
        == (forms.has(notice) or advance_notices(other, losing_water).has(notice))
      prove identical(
        landlord_notices(program, losing_water),
        landlord_notices(other, losing_water),
      )
      prove advance_notices(program, losing_water).has(notice)
          == advance_notices(other, losing_water).has(notice) by {
        cases notice
      }
    }
  }
}

// Whether the notice is marked late just when it gives fewer days of warning than these.
spec fn is_rightly_marked(timing: Timing, job: Job, days: Int) -> Bool {
  timing.is_late == (job.first_day.day_number() - timing.date.day_number() < days)
}

pub spec fn Notice.is_well_timed(self, timing: Timing, program: Program, job: Job) -> Bool {
  rules = program.rules
  today = program.days.today
  timing.date.day_number() >= today.day_number()
    and (not timing.is_late or timing.date == today)
    and match self {
      :consent(_, _) => is_rightly_marked(timing, job, rules.consent_days)
      :shutoff(_) | :landlord(_, _) | :neighbor(_) =>
        is_rightly_marked(timing, job, rules.shutoff_days)
      :hanger(_) => is_rightly_marked(timing, job, rules.hanger_days)
      :follow_up(_) => timing.date.day_number() >= job.last_day.day_number() + rules.follow_up_days
    }
}

// When rules.txt has a notice go out, in days from the job's first or last day.
type Period = before_work(Size) | after_work(Size)

fn Notice.period(self, rules: Policy) -> Period {
  match self {
    :consent(_, _) => :before_work(rules.consent_days)
    :shutoff(_) | :landlord(_, _) | :neighbor(_) => :before_work(rules.shutoff_days)
    :hanger(_) => :before_work(rules.hanger_days)
    :follow_up(_) => :after_work(rules.follow_up_days)
  }
}

pub fn Notice.timing(self, program: Program, job: Job) -> Timing {
  claim @is_well_timed(result, program, job)

  match @period(program.rules) {
    :before_work(days) => program.days.days_before(job.first_day, days)
    :after_work(days) => program.days.days_after(job.last_day, days)
      else panic("loading refuses a job whose follow-up has no date")
  }
}

// A replacement goes out at once, so that nobody prepares for the wrong day. But a hanger is a
// reminder, and advice is for after the work.
pub fn Notice.replacement_timing(self, program: Program, job: Job) -> Timing {
  claim @is_well_timed(result, program, job)

  usual = @timing(program, job)
  if self is :hanger(_) | :follow_up(_) {
    usual
  } else {
    Timing { ..usual, date: program.days.today }
  }
}

// The last day on which it can go out and not be late, or none if the calendar has no such day.
pub fn Notice.deadline(self, program: Program, job: Job) -> time.Date? {
  // It's the same rule as the one by which any notice but advice is marked late.
  claim every timing: Timing {
    if self is not :follow_up(_) and @is_well_timed(timing, program, job) {
      timing.is_late == not (result is some(day) and timing.date.day_number() <= day.day_number())
    }
  }

  match @period(program.rules) {
    :before_work(days) => job.first_day.plus_days(-days)
    :after_work(days) => program.days.due_after(job.last_day, days)
  }
}

spec fn Notice.is_for_home(self, home: HomeId) -> Bool {
  self is :shutoff(id) | :neighbor(id) | :hanger(id) | :follow_up(id) and id == home
}

spec fn is_addressed_to(to: Recipient, records: Inventory, id: HomeId) -> Bool {
  records.homes.get(Int(id)) is some(home)
    and to.address == home.address.line()
    and to.city == home.address.city
}

pub fn Notice.recipient(self, records: Inventory) -> Recipient {
  // A home's mail goes to the home, wherever its owner lives, and an owner's goes to the owner.
  claim every home: HomeId {
    if @is_for_home(home) { is_addressed_to(result, records, home) }
  }

  claim if self is :consent(id, _) | :landlord(id, _) {
    records.owners.get(Int(id)) is some(owner)
      and result == Recipient { name: owner.name, address: owner.address, city: owner.city }
  }

  match self {
    :consent(id, _) | :landlord(id, _) => {
      owner = records.owners[id]
      Recipient { name: owner.name, address: owner.address, city: owner.city }
    }
    :shutoff(id) | :neighbor(id) | :hanger(id) | :follow_up(id) => {
      home = records.homes[id]
      name: Str = if home.resident.is_empty() { "Current resident" } else { home.resident }
      Recipient { name, address: home.address.line(), city: home.address.city }
    }
  }
}
