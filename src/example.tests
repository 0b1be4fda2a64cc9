// The files in example/, which the tests change to suit themselves.
import ./loading { Files }

const rules: Str = embed "../example/rules.txt"
const owners: Str = embed "../example/owners.csv"
const sections: Str = embed "../example/sections.csv"
const homes: Str = embed "../example/homes.csv"

pub fn example_files() -> Files { Files { rules, owners, sections, homes } }
