// All that a run knows: the office's rules, records and mail, and the indexes that are built on
// them.
import ./answers { Answers }
import ./calendar { Calendar }
import ./history { History }
import ./inventory { Inventory }
import ./jobs { Job }
import ./neighbors { Streets }
import ./policy { Policy }
import ./supply { Survey }
import ./suspects { Suspects }
import ./walking { Walk }

pub data Program {
  rules: Policy,
  days: Calendar,
  survey: Survey,
  suspects: Suspects,
  walk: Walk,
  streets: Streets,
  jobs: List<Job>,
  history: History,
  answers: Answers? = none,  // none if the office keeps no answers.csv
}

pub fn Program.records(self) -> read Inventory { @survey.network.inventory }
