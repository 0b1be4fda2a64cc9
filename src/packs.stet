// Sorts the pages into packs, with a file for each thing that's to be done on each day.
import csv
import markup
import time
import ./crew_sheet
import ./letters
import ./printed { NoticeKind, Recipient }
import ./program { Program }
import ./schedule { Delivery, Plan }
import ./stamps { stamp_for }

const style: Html = embed "style.html"

type Kind = letters | hangers | crew

// A page is rendered only as it's written, so a large program's packs needn't fit in memory.
type Page = notice(plan: Size, delivery: Size) | crew_sheet(plan: Size)

pub type Pack { pub readonly date: time.Date, kind: Kind, pages: List<Page> }

fn kind_of(notice: NoticeKind) -> Kind {
  if notice == :hanger { :hangers } else { :letters }
}

fn name_of(date: time.Date, kind: Kind) -> Text { "{date}-{kind.name}.html" }

pub fn Pack.file_name(self) -> Text { name_of(@date, @kind) }

// The name of the file that has that day's notices of that kind.
pub fn file_for(date: time.Date, notice: NoticeKind) -> Text { name_of(date, kind_of(notice)) }

pub fn Pack.summary(self) -> Text {
  count = match @kind {
    :letters => @pages.size.with_noun("letter", "letters")
    :hangers => @pages.size.with_noun("door hanger", "door hangers")
    :crew => @pages.size.with_noun("crew sheet", "crew sheets")
  }

  "{@file_name()}: {count}"
}

// One walk takes in all of a day's hangers, whichever jobs they're for.
fn walk_position(program: Program, plans: [Plan], page: Page) -> Int? {
  :notice(plan, delivery) = page else return none
  :hanger(home) = plans[plan].deliveries[delivery].notice else return none
  program.walk.position(home)
}

// Whether the page is one of these plans' notices, or a planned job's crew sheet.
spec fn is_owed(plans: [Plan], page: Page) -> Bool {
  match page {
    :notice(plan, at) => plan < plans.size and at < plans[plan].deliveries.size
    :crew_sheet(plan) => plan < plans.size and plans[plan].job.status == :planned
  }
}

spec fn belongs_in(
  plans: [Plan],
  today: time.Date,
  page: Page,
  date: time.Date,
  kind: Kind,
) -> Bool {
  is_owed(plans, page) and match page {
    :notice(plan, at) => {
      delivery = plans[plan].deliveries[at]
      date == delivery.timing.date
        and if delivery.notice is :hanger(_) { kind == :hangers } else { kind == :letters }
    }
    :crew_sheet(plan) => {
      first_day = plans[plan].job.first_day
      kind == :crew and date == if first_day < today { today } else { first_day }
    }
  }
}

// The pages for each pack, in the order of their plans.
type Piles = Map<(time.Date, Kind), List<Page>>

spec fn copies(piles: Piles, date: time.Date, kind: Kind, page: Page) -> Int {
  if piles.get((date, kind)) is some(pile) { pile.count_of(page) } else { 0 }
}

fn add_page(edit piles: Piles, to_date: time.Date, to_kind: Kind, added: Page) {
  claim every date: time.Date, kind: Kind, page: Page {
    copies(piles, date, kind, page)
      == copies(old piles, date, kind, page)
        + Int(date == to_date and kind == to_kind and page == added)
  }

  claim every key, _ in piles { (old piles).has(key) or key == (to_date, to_kind) }

  piles.get_or_insert((to_date, to_kind), []).push(added)
}

spec fn none_is_backdated(plans: [Plan], today: time.Date) -> Bool {
  every plan in plans {
    every it in plan.deliveries { it.timing.date.day_number() >= today.day_number() }
  }
}

fn sort_into_piles(plans: [Plan], today: time.Date) -> Piles {
  claim every date: time.Date, kind: Kind, page: Page {
    copies(result, date, kind, page) == Int(belongs_in(plans, today, page, date, kind))
  }

  claim if none_is_backdated(plans, today) {
    every (date, _), _ in result { date.day_number() >= today.day_number() }
  }

  var piles: Piles = Map()
  for plan_at, plan in plans {
    for at, delivery in plan.deliveries {
      // The piles hold just the pages so far, once each.
      invariant every date: time.Date, kind: Kind, page: Page {
        copies(piles, date, kind, page)
          == Int(belongs_in(plans, today, page, date, kind) and is_before(page, plan_at, at))
      }

      add_page(
        edit piles,
        delivery.timing.date,
        kind_of(delivery.notice.kind()),
        :notice(plan_at, at),
      )
    }

    if plan.job.status == :planned {
      add_page(edit piles, max(plan.job.first_day, today), :crew, :crew_sheet(plan_at))
    }
  }

  piles
}

// Whether the page is sorted before this delivery of this plan.
spec fn is_before(page: Page, plan_at: Int, at: Int) -> Bool {
  match page {
    :notice(plan, delivery) => plan < plan_at or (plan == plan_at and delivery < at)
    :crew_sheet(plan) => plan < plan_at
  }
}

// Only hangers are walked, so other pages keep their order.
fn in_walking_order(program: Program, plans: [Plan], kind: Kind, pages: [Page]) -> List<Page> {
  claim every page: Page { result.count_of(page) == pages.count_of(page) }

  if kind != :hangers { return copy pages }
  pages.sorted_by(page => walk_position(program, plans, page) else panic("it's a hanger"))
}

// Returns the packs in the order of their dates.
pub fn gather(program: Program, plans: [Plan]) -> List<Pack> {
  // A pack has each page of its date and kind once, and no other.
  claim every pack in result {
    every page: Page {
      pack.pages.count_of(page)
        == Int(belongs_in(plans, program.days.today, page, pack.date, pack.kind))
    }
  }

  // Each page has a pack to go in, and only one.
  claim every page: Page, date: time.Date, kind: Kind {
    if belongs_in(plans, program.days.today, page, date, kind) {
      any pack in result { pack.date == date and pack.kind == kind }
    }
  }

  claim result.all_distinct(pack => (pack.date, pack.kind))

  // No pack is dated before today, unless a notice is.
  claim if none_is_backdated(plans, program.days.today) {
    every pack in result { pack.date.day_number() >= program.days.today.day_number() }
  }

  piles = sort_into_piles(plans, program.days.today)
  packs = piles.map(((date, kind), pile) => {
    Pack { date, kind, pages: in_walking_order(program, plans, kind, pile) }
  })

  packs.sorted_by(pack => (pack.date, Int(pack.kind)))
}

// A claim can't name a call of `add`, so the text of every file goes through here.
fn emit<E>(text: Str, add: fn([u8]) fails E) { add(text) }

fn write_page<E>(program: Program, plans: [Plan], page: Page, add: fn([u8]) fails E) {
  claim if succeeds and page is :notice(plan_at, at) {
    any letters.render(_, plan, delivery) returned letter {
      identical(plan, plans[plan_at])
        and identical(delivery, plans[plan_at].deliveries[at])
        and emit(letter.text()) returned _
    }
  } except [add]

  claim letters.render.calls.size <= 1 except [add]

  rendered = match page {
    :notice(plan, delivery) =>
      letters.render(program, plans[plan], plans[plan].deliveries[delivery])
    :crew_sheet(plan) => crew_sheet.render(program, plans[plan])
  }

  emit(rendered.text(), add)
  emit("\n", add)
  if page is :notice(plan, at) {
    emit(stamp_for(program, plans[plan], plans[plan].deliveries[at]).line(), add)
  }
}

pub fn Pack.write<E>(self, program: Program, plans: [Plan], add: fn([u8]) fails E) {
  // It writes all of its pages, and no more.
  claim if succeeds {
    every listed in @pages { write_page(page: listed) returned _ }
  } except [add]

  claim if succeeds { write_page.calls.size == @pages.size } except [add]

  head: Html = """
    <!doctype html><meta charset="utf-8"><title>{program.rules.program}: {@kind.name} for {@date.text()}</title>
    {style}
    """
  emit(head.text(), add)
  for page in @pages { write_page(program, plans, page, add) }
}

fn sheet_with_headings() -> csv.Writer {
  var sheet = csv.Writer.for_people(',', [:general, :words])
  sheet.write_row(["date", "job", "notice", "name", "address", "city", "late"])
  sheet
}

fn mailing_row(program: Program, plan: Plan, delivery: Delivery) -> List<Text> {
  claim result.size == 7 and result[0] == "{delivery.timing.date}" and result[1] == plan.job.name
  claim (result[6] == "yes") == delivery.timing.is_late
  claim Recipient { name: result[3], address: result[4], city: result[5] }
    == delivery.notice.recipient(program.records())

  to = delivery.notice.recipient(program.records())
  late = if delivery.timing.is_late { "yes" } else { "no" }
  [
    "{delivery.timing.date}",
    plan.job.name,
    delivery.notice.title(),
    to.name,
    to.address,
    to.city,
    late,
  ]
}

// Gives a notice its row in the mailing list. A crew sheet has none.
fn list_page<E>(
  program: Program,
  plans: [Plan],
  page: Page,
  edit sheet: csv.Writer,
  add: fn([u8]) fails E,
) {
  claim csv.Writer.write_row.calls.size == Int(page is :notice(_, _)) except [add]
  claim before csv.Writer.write_row(_, cells) {
    page is :notice(plan, at)
      and cells == mailing_row(program, plans[plan], plans[plan].deliveries[at])
  } except [add]

  claim if succeeds and page is :notice(_, _) {
    after csv.Writer.write_row returned _ {
      any csv.Writer.take_text returned row { emit(row) returned _ }
    }
  } except [add]

  :notice(plan, at) = page else return
  sheet.write_row(mailing_row(program, plans[plan], plans[plan].deliveries[at]))
  emit(sheet.take_text(), add)
}

// Lists every notice in the order that the packs have them, for labels and for the program's
// records.
pub fn write_mailing_list<E>(
  program: Program,
  plans: [Plan],
  packs: [Pack],
  add: fn([u8]) fails E,
) {
  claim if succeeds {
    every pack in packs {
      every listed in pack.pages { list_page(page: listed) returned _ }
    }
  } except [add]

  claim if succeeds { list_page.calls.size == packs.sum(pack => pack.pages.size) } except [add]

  claim never uses csv.Writer.write_row except [sheet_with_headings, list_page, add]

  var sheet = sheet_with_headings()
  emit("\u{feff}{sheet.take_text()}", add)  // Without this mark, Excel garbles accented names.
  for pack_at, pack in packs {
    invariant list_page.calls.size == packs[..pack_at].sum(it => it.pages.size)

    for at, page in pack.pages {
      invariant list_page.calls.size == packs[..pack_at].sum(it => it.pages.size) + at

      list_page(program, plans, page, edit sheet, add)
    }
  }
}
