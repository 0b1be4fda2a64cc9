// An office's replacement program: its rules, records and mail, and the indexes on them.
import ./answers { Answers }
import ./calendar { Calendar }
import ./history { History }
import ./inventory { Inventory }
import ./jobs { Job }
import ./neighbors { Streets }
import ./policy { Policy }
import ./supply { Survey }
import ./suspects { Suspects }
import ./walking { Walk }

pub data Program {
  rules: Policy,
  days: Calendar,
  survey: Survey,
  suspects: Suspects,
  walk: Walk,
  streets: Streets,
  jobs: List<Job>,
  history: History,
  answers: Answers?,  // none if the office keeps no answers.csv
}

// Builds the indexes that the letters and the walk need.
pub fn Program.new(
  take rules: Policy,
  take days: Calendar,
  take survey: Survey,
  take jobs: List<Job>,
  take history: History,
  take answers: Answers?,
) -> Program {
  homes = survey.network.inventory.homes
  Program {
    walk: Walk(homes, rules.street_order),
    streets: Streets(homes),
    suspects: Suspects(survey.network),
    rules,
    days,
    survey,
    jobs,
    history,
    answers,
  }
}

pub fn Program.records(self) -> read Inventory { @survey.network.inventory }
