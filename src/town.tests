// A generated town, written out as the program's files, and a slow model of the mail that it's
// owed. The model follows SPEC.md, README.md and NOTES.md, and mustn't call the program's own code.
import time { Date }
import ./inventory { Material, Occupancy }
import ./jobs { Status }
import ./loading { Files }
import ./samples { OwnerNumber, SectionNumber, day }

type Days = Int where 0 <= it <= 20
type Few = Int where 0 <= it <= 3
type Houses = List<House> where it.size <= 6
type Digs = List<Dig> where it.size <= 3

// `above` picks an earlier pipe or the source, so that water reaches it. `also_fed_by` can make a
// loop.
data Pipe {
  above: SectionNumber,
  also_fed_by: SectionNumber?,
  material: Material,
  owner: OwnerNumber?,
  land_owner: OwnerNumber?,
}

data House {
  number: SectionNumber,
  is_on_elm: Bool,
  is_in_alder: Bool,
  fed_by: SectionNumber,
  also_fed_by: SectionNumber?,
  owner: OwnerNumber,
  co_owner: OwnerNumber?,
  occupancy: Occupancy,
  is_named: Bool,
}

data Dig {
  status: Status,
  days_away: Days,
  extra_days: Few,
  head_start: Few,  // This can put a planned job under way.
  replaces: SectionNumber?,
  also_replaces: SectionNumber?,
  cuts: SectionNumber,
  has_hours: Bool,
}

pub type Town {
  pipes: [Pipe; 6],
  houses: Houses,
  digs: Digs,
  days_after_friday: Few,
  holiday: Days,
  consent_days: Days,
  shutoff_days: Days,
  hanger_days: Days,
  follow_up_days: Days,
  follow_up_everyone: Bool,
  tell_landlords: Bool,
  mail_vacant: Bool?,
  neighbor_distance: Few?,
  renamed_owner: OwnerNumber?,
}

// A change to the records between two runs. A position wraps around its list.
pub type Edit =
  | pipe(SectionNumber, Pipe)
  | all_pipes(Material)
  | household(SectionNumber, House)
  | days(Few, Days, extra_days: Few)
  | hours(Few)
  | work(Few, replaces: SectionNumber?, cuts: SectionNumber)
  | status(Few, Status)
  | rename(OwnerNumber?)

pub fn Town.apply(edit self, change: Edit) {
  match change {
    :pipe(at, pipe) => @pipes[at] = pipe
    :all_pipes(material) => for edit pipe in @pipes { pipe.material = material }
    :household(at, other) => if @houses.size > 0 {
      edit house = @houses[at % @houses.size]
      house = House {
        ..other,
        number: house.number,
        is_on_elm: house.is_on_elm,
        is_in_alder: house.is_in_alder,
      }
    }
    :rename(owner) => @renamed_owner = owner
    :days(at, _, _) | :hours(at) | :work(at, _, _) | :status(at, _) => if @digs.size > 0 {
      edit dig = @digs[at % @digs.size]
      if change is :days(_, days_away, extra_days) { dig = Dig { ..dig, days_away, extra_days } }
      if change is :hours(_) { dig.has_hours = not dig.has_hours }
      if change is :work(_, replaces, cuts) { dig = Dig { ..dig, replaces, cuts } }
      if change is :status(_, status) { dig.status = status }
    }
  }
}

// The program refuses a planned job whose days have passed, so it's finished or put off.
pub fn Town.without_overdue_jobs(self, today: Int, are_finished: Bool) -> Town {
  var town = self
  for edit dig in town.digs {
    if dig.status != :planned or dig.last_day() >= today { continue }
    if are_finished { dig.status = :done } else { dig.days_away = 20 }
  }

  town
}

fn present(numbers: [Int?]) -> List<Int> { numbers.filter_map(number => number) }

fn names(prefix: Str, numbers: [Int]) -> Text { numbers.map(it => "{prefix}{it}").join(";") }

pub fn yes_or_no(answer: Bool) -> Text {
  if answer { "yes" } else { "no" }
}

fn House.street(self) -> Text {
  if @is_on_elm { "Elm St" } else { "Oak Ave" }
}

fn House.city(self) -> Text {
  if @is_in_alder { "Alder" } else { "Birchwood" }
}

fn House.feeds(self) -> List<Int> { present([@fed_by, @also_fed_by]) }
fn House.owners(self) -> List<Int> { present([@owner, @co_owner]) }
fn Dig.replaced(self) -> List<Int> { present([@replaces, @also_replaces]) }

// The source is -1.
fn Town.pipe_feeds(self, at: Int) -> List<Int> {
  present([at - 1 - @pipes[at].above % (at + 1), @pipes[at].also_fed_by])
}

// The model counts days from that of the first run.
pub fn Town.date(self, days: Int) -> Date {
  day("2027-01-08").plus_days(@days_after_friday + days) else panic("it's within weeks")
}

fn Dig.first_day(self) -> Int {
  if @status == :planned {
    @days_away - min(@head_start, @extra_days)
  } else {
    -@days_away - @extra_days
  }
}

fn Dig.last_day(self) -> Int { @first_day() + @extra_days }

fn Dig.hours(self) -> Text {
  if @has_hours { "9 to 5" } else { "" }
}

fn Town.return_days(self) -> Int { @consent_days / 2 }

// The day by which the forms for the job at this position are due back.
pub fn Town.return_day(self, job: Int) -> Int { @digs[job].first_day() - @return_days() }

pub fn Town.files(self) -> Files {
  var files = Files {
    rules: """
      program = Alder Water
      phone = 555-0100
      address = 1 Works Rd
      consent_days = {@consent_days}
      consent_return_days = {@return_days()}
      shutoff_days = {@shutoff_days}
      hanger_days = {@hanger_days}
      follow_up_days = {@follow_up_days}
      filter_months = 6
      holidays = {@date(@holiday)}
      follow_up_everyone = {yes_or_no(@follow_up_everyone)}
      tell_landlords = {yes_or_no(@tell_landlords)}
      mail_vacant = {@mail_vacant.map(it => yes_or_no(it)) else ""}
      neighbor_distance = {names("", present([@neighbor_distance]))}
      """,
    owners: "owner,name,address,city\n",
    sections: "section,fed_by,material,owner,land_owner\n",
    homes: "number,street,unit,city,fed_by,owner,occupancy,resident\n",
    jobs: "job,status,first_day,last_day,hours,replace,cut\n",
  }

  for at in 0..4 {
    files.owners += "o{at},{@to_owner(at).name},PO Box {at},Town {at}\n"
  }

  for at, pipe in @pipes {
    feeds = names("s", @pipe_feeds(at)).replace("s-1", "source")
    owner = pipe.owner.map(it => "o{it}") else "utility"
    land_owner = names("o", present([pipe.land_owner]))
    files.sections += "s{at},{feeds},{pipe.material.name},{owner},{land_owner}\n"
  }

  for at, house in @houses {
    resident = if house.is_named { "Resident {at}" } else { "" }
    links = "{names("s", house.feeds())},{names("o", house.owners())}"
    files.homes += "{house.number},{house.street()},Apt {at},{house.city()},"
    files.homes += "{links},{house.occupancy.name},{resident}\n"
  }

  for at, dig in @digs {
    days = "{@date(dig.first_day())},{@date(dig.last_day())},{dig.hours()}"
    files.jobs += "J{at},{dig.status.name},{days},{names("s", dig.replaced())},s{dig.cuts}\n"
  }

  files
}

fn Town.upstream(self, house: House) -> Set<Int> { @with_feeders(house.feeds()) }

fn Town.with_feeders(self, lowest: [Int]) -> Set<Int> {
  var pipes = Set.of(lowest)
  for _ in @pipes {
    for pipe in pipes.keys() { pipes.extend(@pipe_feeds(pipe).filter(feed => feed >= 0)) }
  }

  pipes
}

fn Town.is_listed_as_lead(self, pipe: Int) -> Bool {
  @pipes[pipe].material is :lead | :unknown | :galvanized
}

// A pipe that a finished job has replaced, though it's listed as one that may have lead.
pub data Unrecorded { job: Int, status: Status, pipe: Int, material: Material }

// The program has to refuse records that have any.
pub fn Town.unrecorded_work(self) -> List<Unrecorded> {
  var found = List<Unrecorded>()
  for job, dig in @digs {
    for pipe in Set.of(dig.replaced()) {
      if dig.status != :planned and @is_listed_as_lead(pipe) {
        found.push(Unrecorded { job, status: dig.status, pipe, material: @pipes[pipe].material })
      }
    }
  }

  found
}

pub fn Town.with_work_recorded(self) -> Town {
  var town = self
  for it in @unrecorded_work() { town.pipes[it.pipe].material = :copper }
  town
}

fn Town.may_have_lead(self, house: House) -> Bool {
  @upstream(house).any(pipe => @is_listed_as_lead(pipe))
}

fn Town.is_below_new_pipe(self, dig: Dig, house: House) -> Bool {
  dig.replaced().any(pipe => @upstream(house).has(pipe))
}

fn Town.loses_water(self, dig: Dig, house: House) -> Bool {
  @is_below_new_pipe(dig, house) or @upstream(house).has(dig.cuts)
}

fn Town.is_neighbor(self, dig: Dig, house: House) -> Bool {
  distance = @neighbor_distance else return false
  not @loses_water(dig, house)
    and @houses.any(
      other => @loses_water(dig, other)
        and (other.street(), other.city()) == (house.street(), house.city())
        and (other.number - house.number).abs() <= distance
    )
}

fn Town.is_mail_day(self, days: Int) -> Bool {
  (@days_after_friday + days).floor_mod(7) is not 1 | 2 and days != @holiday
}

pub data When { date: Date, is_late: Bool }

fn Town.warning_day(self, deadline: Int, today: Int) -> When {
  var days = deadline
  while not @is_mail_day(days) { days -= 1 }
  When { date: @date(max(days, today)), is_late: deadline < today }
}

fn Town.advice_day(self, dig: Dig, today: Int) -> When {
  var days = dig.last_day() + @follow_up_days
  while not @is_mail_day(days) { days += 1 }
  When { date: @date(max(days, today)), is_late: days < today }
}

pub data To { name: Text, address: Text, city: Text }

fn Town.to_home(self, at: Int) -> To {
  house = @houses[at]
  To {
    name: if house.is_named { "Resident {at}" } else { "Current resident" },
    address: "{house.number} {house.street()}, Apt {at}",
    city: house.city(),
  }
}

fn Town.to_owner(self, at: Int) -> To {
  name = if @renamed_owner == at { "Buyer {at}" } else { "Owner {at}" }
  To { name, address: "PO Box {at}", city: "Town {at}" }
}

fn Town.requests(self, dig: Dig, owner: Int) -> List<Text> {
  var requests = List<Text>()
  for at, pipe in @pipes {
    is_replaced = dig.replaced().has(at)
    if not is_replaced and dig.cuts != at { continue }

    action = if is_replaced { "Replace" } else { "Cut and rejoin" }
    if pipe.owner == owner { requests.push("{action} pipe s{at}") }
    if pipe.land_owner == owner { requests.push("Dig on the land over pipe s{at}") }
  }

  for at, house in @houses {
    if house.owners().has(owner) and house.feeds().any(pipe => dig.replaced().has(pipe)) {
      requests.push("Enter {@to_home(at).address} to connect the new pipe")
    }
  }

  requests
}

fn Town.rentals(self, dig: Dig, owner: Int) -> List<Text> {
  var rentals = List<Text>()
  for at, house in @houses {
    if house.owners().has(owner) and house.occupancy != :owner and @loses_water(dig, house) {
      warning = if @may_have_lead(house) { " (its supply may contain lead)" } else { "" }
      rentals.push("{@to_home(at).address}{warning}")
    }
  }

  rentals
}

// A letter or a hanger. `bullets` holds a consent form's requests, or a landlord's homes.
pub data Mail {
  when: When,
  job: Text,
  title: Text,
  to: To,
  bullets: List<Text> = [],
  is_lead_free: Bool? = none,  // none if it doesn't say
  gets_new_pipe: Bool? = none,
  times: Text = "",  // its job's days and hours
  last_day: Date? = none,
  is_planned: Bool = true,
  replaces: Date? = none,
}

fn Town.mail_for(self, job: Str, dig: Dig, today: Int) -> List<Mail> {
  var mail = List<Mail>()
  consent_day = @warning_day(dig.first_day() - @consent_days, today)
  shutoff_day = @warning_day(dig.first_day() - @shutoff_days, today)
  hanger_day = @warning_day(dig.first_day() - @hanger_days, today)
  for owner in 0..4 {
    to = @to_owner(owner)
    form = Mail {
      when: consent_day,
      job,
      title: "consent form",
      to,
      bullets: @requests(dig, owner),
    }

    if form.bullets.size > 0 { mail.push(form) }

    bullets = @rentals(dig, owner)
    if @tell_landlords and bullets.size > 0 {
      mail.push(Mail { when: shutoff_day, job, title: "landlord notice", to, bullets })
    }
  }

  for at, house in @houses {
    to = @to_home(at)
    is_spared = @mail_vacant == false and house.occupancy == :vacant
    if @is_neighbor(dig, house) and not is_spared {
      mail.push(Mail { when: shutoff_day, job, title: "neighbor notice", to })
    }

    if not @loses_water(dig, house) { continue }

    is_lead_free = not @may_have_lead(house)
    gets_new_pipe = @is_below_new_pipe(dig, house)
    mail.push(Mail {
      when: shutoff_day,
      job,
      title: "shutoff notice",
      to,
      is_lead_free,
      gets_new_pipe,
    })

    mail.push(Mail { when: hanger_day, job, title: "door hanger", to })
    if gets_new_pipe or not is_lead_free or (@follow_up_everyone and not is_spared) {
      mail.push(Mail {
        when: @advice_day(dig, today),
        job,
        title: "follow-up advice",
        to,
        is_lead_free,
      })
    }
  }

  for edit it in mail {
    it.times = "{dig.first_day()} {dig.last_day()} {dig.hours()}"
    it.last_day = @date(dig.last_day())
    it.is_planned = dig.status == :planned
  }

  match dig.status {
    :planned => mail
    :done => mail.filter(it => it.title == "follow-up advice")
    :closed => []
  }
}

pub fn Town.mail(self, today: Int = 0) -> List<Mail> {
  var mail = List<Mail>()
  for at, dig in @digs { mail += @mail_for("J{at}", dig, today) }
  mail
}

// The warning for each open job that stops the water in a pipe that leads to no home, by job.
pub fn Town.missing_home_warnings(self) -> Map<Text, Text> {
  var warnings = Map<Text, Text>()
  for at, dig in @digs {
    var pipes = List<Text>()
    for pipe, _ in @pipes {
      is_dry = @with_feeders([pipe]).any(it => it == dig.cuts or dig.replaced().has(it))
      if is_dry and not @houses.any(house => @upstream(house).has(pipe)) { pipes.push("s{pipe}") }
    }

    if dig.status != :closed and pipes.size > 0 {
      warnings["J{at}"] = "J{at}: no home on record gets its water through {pipes.join(", ")}"
    }
  }

  warnings
}

// In the order of homes.csv.
pub fn Town.homes_that_may_have_lead(self) -> List<To> {
  var homes = List<To>()
  for at, house in @houses {
    if @may_have_lead(house) { homes.push(@to_home(at)) }
  }

  homes
}

// The name of each job that needs a crew sheet, and the day that it's filed under.
pub fn Town.planned_jobs(self, today: Int = 0) -> List<(Text, Date)> {
  var planned = List<(Text, Date)>()
  for at, dig in @digs {
    if dig.status == :planned { planned.push(("J{at}", @date(max(dig.first_day(), today)))) }
  }

  planned
}

// Its row in the mailing list.
pub fn Mail.row(self) -> List<Text> {
  ["{@when.date}", @job, @title, @to.name, @to.address, @to.city, yes_or_no(@when.is_late)]
}
