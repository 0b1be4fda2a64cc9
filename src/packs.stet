// Sorts the pages into packs, with a file for each thing that's to be done on each day.
import csv
import markup
import time
import ./crew_sheet
import ./letters
import ./loading { Program }
import ./schedule { Delivery, Plan }

const style: Html = embed "style.html"

type Kind = letters | hangers | crew

// A page is rendered only as it's written, so a large program's packs needn't fit in memory.
type Page = notice(plan: Size, delivery: Size) | crew_sheet(plan: Size)

pub type Pack { date: time.Date, kind: Kind, pages: List<Page> }

fn kind_of(delivery: Delivery) -> Kind {
  if delivery.notice is :hanger(_) { :hangers } else { :letters }
}

pub fn Pack.file_name(self) -> Text { "{@date}-{@kind.name}.html" }

pub fn Pack.summary(self) -> Text {
  count = match @kind {
    :letters => @pages.size.with_noun("letter", "letters")
    :hangers => @pages.size.with_noun("door hanger", "door hangers")
    :crew => @pages.size.with_noun("crew sheet", "crew sheets")
  }

  "{@file_name()}: {count}"
}

// One walk takes in all of a day's hangers, whichever jobs they're for.
fn walk_position(program: Program, plans: [Plan], page: Page) -> Int? {
  :notice(plan, delivery) = page else return none
  :hanger(home) = plans[plan].deliveries[delivery].notice else return none
  program.walk.position(home)
}

// Returns the packs in the order of their dates.
pub fn gather(program: Program, plans: [Plan]) -> List<Pack> {
  var pages = Map<(time.Date, Kind), List<Page>>()
  for plan_at, plan in plans {
    for at, delivery in plan.deliveries {
      pages.get_or_insert((delivery.timing.date, kind_of(delivery)), []).push(:notice(plan_at, at))
    }

    if plan.job.status == :planned {
      pages.get_or_insert((plan.job.first_day, Kind.crew), []).push(:crew_sheet(plan_at))
    }
  }

  var packs = pages.map(((date, kind), listed) => Pack { date, kind, pages: listed })
  for edit pack in packs {
    if pack.kind == :hangers {
      pack.pages.sort_by(page => walk_position(program, plans, page) else panic("it's a hanger"))
    }
  }

  packs.sorted_by(pack => (pack.date, Int(pack.kind)))
}

pub fn Pack.write<E>(self, program: Program, plans: [Plan], add: fn([u8]) fails E) {
  head: Html = """
    <!doctype html><meta charset="utf-8"><title>{program.rules.program}: {@kind.name} for {@date.text()}</title>
    {style}
    """
  add(head.text())
  for page in @pages {
    rendered = match page {
      :notice(plan, delivery) =>
        letters.render(program, plans[plan], plans[plan].deliveries[delivery])
      :crew_sheet(plan) => crew_sheet.render(program, plans[plan])
    }

    add(rendered.text())
    add("\n")
  }
}

// Lists every notice in the order that the packs have them, for labels and for the program's
// records.
pub fn write_mailing_list<E>(
  program: Program,
  plans: [Plan],
  packs: [Pack],
  add: fn([u8]) fails E,
) {
  var sheet = csv.Writer.for_people(',', [:general, :words])
  sheet.write_row(["date", "job", "notice", "name", "address", "city", "late"])
  add("\u{feff}{sheet.take_text()}")  // Without this mark, Excel garbles accented names.
  for pack in packs {
    for page in pack.pages {
      :notice(plan, at) = page else continue
      delivery = plans[plan].deliveries[at]
      to = delivery.notice.recipient(program.survey.network.inventory)
      late = if delivery.timing.is_late { "yes" } else { "no" }
      sheet.write_row([
        "{pack.date}",
        plans[plan].job.name,
        delivery.notice.title(),
        to.name,
        to.address,
        to.city,
        late,
      ])
      add(sheet.take_text())
    }
  }
}
