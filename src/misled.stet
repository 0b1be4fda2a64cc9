// Finds the homes that were last told "lead-free", though their supply may have lead. It goes by
// sent.csv and the pipes alone, since the job that told them may be closed, gone or no longer
// theirs.
import ./history { may_be_last_word }
import ./inventory { HomeId, Inventory }
import ./mail_order { Sent }
import ./printed { home_key }
import ./program { Program }
import ./supply { may_get_lead }

pub spec fn is_misled(rows: [Sent], records: Inventory, id: HomeId) -> Bool {
  records.homes.get(Int(id)) is some(home) and may_get_lead(records, id) and any row in rows {
    may_be_last_word(rows, row, home_key(home.address.line(), home.address.city))
      and row.notice.summary.says_lead_free
  }
}

pub proof fn row_order_changes_no_warning(
  rows: [Sent],
  sorted: [Sent],
  records: Inventory,
  id: HomeId,
) {
  require is_permutation(sorted, rows)

  claim is_misled(sorted, records, id) == is_misled(rows, records, id)
}

fn was_told_lead_free(program: Program, id: HomeId) -> Bool {
  address = program.records().homes[id].address
  program.history.last_words_on_supply(home_key(address.line(), address.city))
    .any(at => program.history.rows[at].notice.summary.says_lead_free)
}

// Returns them in the order of homes.csv.
pub fn misled_homes(program: Program) -> List<HomeId> {
  claim every id: HomeId {
    result.has(id) == is_misled(program.history.rows, program.records(), id)
  }

  // This only saves time.
  if not program.history.rows.any(row => row.notice.summary.says_lead_free) { return [] }

  var found = List<HomeId>()
  for at, _ in program.records().homes {
    invariant every id: HomeId {
      found.has(id) == (Int(id) < at and is_misled(program.history.rows, program.records(), id))
    }

    home = HomeId(at)
    if not program.survey.is_lead_free(home) and was_told_lead_free(program, home) {
      found.push(home)
    }
  }

  found
}
