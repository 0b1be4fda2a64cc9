// The files in example/, which the tests change to suit themselves.
import html
import ./fields { tidy }
import ./loading { Files }
import ./program { Program }
import ./samples { day }

const rules: Str = embed "../example/rules.txt"
const owners: Str = embed "../example/owners.csv"
const sections: Str = embed "../example/sections.csv"
const homes: Str = embed "../example/homes.csv"
const jobs: Str = embed "../example/jobs.csv"

pub fn example_files() -> Files { Files { rules, owners, sections, homes, jobs } }

pub fn load_today(files: Files) -> Program { loading.load(files, day("2027-01-08")) }

// What a reader sees of some markup, with a space for each tag.
pub fn visible_text(page: Str) -> Text {
  tidy(html.tokens(page).map(token => if token is :text(text) { copy text } else { " " }).join(""))
}
