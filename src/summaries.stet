// Sums up a notice as it would be printed from the records as they now stand.
import unicode
import ./consent { Permission }
import ./inventory { HomeId, Inventory, postal_key }
import ./jobs { Job }
import ./notices { Notice }
import ./printed { Summary }
import ./program { Program }

// A list in a cell is split at its semicolons. A postal key has no commas, so those can stand in.
fn home_item(action: Str, records: Inventory, id: HomeId) -> Text {
  postal_key("{action} {records.homes[id].address.in_full()}").replace(";", ",")
}

pub fn rental_item(records: Inventory, id: HomeId) -> Text { home_item("home", records, id) }

pub fn request_item(records: Inventory, permission: Permission) -> Text {
  match permission {
    :replace_pipe(id) => "replace {unicode.name_key(records.sections[id].name)}"
    :cut_pipe(id) => "cut {unicode.name_key(records.sections[id].name)}"
    :dig_land(id) => "dig over {unicode.name_key(records.sections[id].name)}"
    :enter_home(id) => home_item("enter", records, id)
  }
}

pub spec fn gives_times(said: Summary, job: Job) -> Bool {
  said.first_day == job.first_day and said.last_day == job.last_day and said.hours == job.hours
}

pub fn summarize(program: Program, job: Job, notice: Notice) -> Summary {
  claim result.job == job.name
    and result.kind == notice.kind()
    and result.to == notice.recipient(program.records())
  claim if notice is :consent(id, _) | :landlord(id, _) {
    result.owner == program.records().owners[id].short_name
  }

  // A summary never says that a notice gave other days, or listed more, than it did.
  claim gives_times(result, job) and result.is_planned == (job.status == :planned)
  claim if notice is :consent(_, form) {
    every item in result.items {
      any permission in form { item == request_item(program.records(), permission) }
    }
  }

  records = program.records()
  Summary {
    job: job.name,
    kind: notice.kind(),
    to: notice.recipient(records),
    owner: if notice is :consent(id, _) | :landlord(id, _) {
      records.owners[id].short_name
    } else {
      ""
    },
    first_day: job.first_day,
    last_day: job.last_day,
    hours: job.hours,
    is_planned: job.status == :planned,
    says_lead_free: notice is :shutoff(home) | :follow_up(home)
      and program.survey.is_lead_free(home),
    items: match notice {
      :consent(_, form) => Set.of(form.keys().map(permission => request_item(records, permission)))
      :landlord(_, homes) => Set.of(homes.map(home => rental_item(records, home)))
      :shutoff(_) | :neighbor(_) | :hanger(_) | :follow_up(_) => Set()
    },
  }
}
