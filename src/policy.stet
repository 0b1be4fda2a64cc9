// The program's own notice rules, from rules.txt, which has a `name = value` on each line.
import time
import ./fields { Field, Place, Problems, keyword, tidy }

pub const file_name = "rules.txt"

pub data Policy {
  program: Text,
  phone: Text,
  address: Text,  // where consent forms go back to

  // Calendar days before a job's first day.
  consent_days: Size,
  consent_return_days: Size,
  shutoff_days: Size,
  hanger_days: Size,
  follow_up_days: Size,  // after its last day

  filter_months: Size,
  follow_up_everyone: Bool = false,
  tell_landlords: Bool = false,
  mail_vacant: Bool = true,
  neighbor_distance: Size? = none,  // in house numbers
  holidays: Set<time.Date> = Set(),
  street_order: List<Text> = [],

  // A paragraph of the program's own, for each kind of letter.
  consent_wording: Text = "",
  shutoff_wording: Text = "",
  follow_up_wording: Text = "",
}

// The lines that no rule has asked for yet.
type Lines { unread: Map<Text, Field> }

fn split_lines(text: Str, edit problems: Problems) -> Lines {
  var unread = Map<Text, Field>()
  for index, written in text.trim_prefix("\u{feff}").lines() {
    line = tidy(written)
    if line.is_empty() or line.starts_with("#") { continue }

    place = Place { file: file_name, line: index + 1 }
    (before, some(value)) = line.cut('=') else {
      problems.add(place, "expected a line such as \"shutoff_days = 14\"")
      continue
    }

    field = Field { place, name: keyword(before), text: tidy(value) }
    if unread.put(field.name, field) is not none { field.reject(edit problems, "is given twice") }
  }

  Lines { unread }
}

// A rule that's left out reads as a blank one.
fn Lines.rule(edit self, name: Str) -> Field {
  @unread.swap_remove(name) else Field { place: Place { file: file_name }, name, text: "" }
}

// The notice periods have no defaults, since they come from each program's own law.
pub fn parse(text: Str) -> Policy {
  var problems = Problems()
  var lines = split_lines(text, edit problems)

  // A number that's wrong is among the problems, so its 0 is never returned.
  policy = Policy {
    program: lines.rule("program").required(edit problems),
    phone: lines.rule("phone").required(edit problems),
    address: lines.rule("address").required(edit problems),
    consent_days: lines.rule("consent_days").count(edit problems) else 0,
    consent_return_days: lines.rule("consent_return_days").count(edit problems) else 0,
    shutoff_days: lines.rule("shutoff_days").count(edit problems) else 0,
    hanger_days: lines.rule("hanger_days").count(edit problems) else 0,
    follow_up_days: lines.rule("follow_up_days").count(edit problems) else 0,
    filter_months: lines.rule("filter_months").count(edit problems) else 0,
    follow_up_everyone: lines.rule("follow_up_everyone").is_yes(edit problems),
    tell_landlords: lines.rule("tell_landlords").is_yes(edit problems),
    mail_vacant: lines.rule("mail_vacant").is_yes(edit problems, if_blank: true),
    neighbor_distance: lines.rule("neighbor_distance").optional_count(edit problems),
    holidays: Set.of(lines.rule("holidays").items().filter_map(day => day.date(edit problems))),
    street_order: lines.rule("street_order").items().map(street => street.text),
    consent_wording: lines.rule("consent_wording").wording(edit problems),
    shutoff_wording: lines.rule("shutoff_wording").wording(edit problems),
    follow_up_wording: lines.rule("follow_up_wording").wording(edit problems),
  }

  for _, field in lines.unread { field.reject(edit problems, "there's no such rule") }
  problems.fail_if_any()

  if policy.consent_return_days > policy.consent_days {
    problems.add(
      Place { file: file_name },
      "consent_return_days is more than consent_days, so forms would be due before they're sent",
    )
  }

  problems.fail_if_any()
  policy
}
