// Reads values as people type them, and collects every mistake, so that one run reports them all.
import time
import unicode

pub data Place { file: Text, line: Int? = none }

pub data Problem { place: Place, message: Text }

pub fn Problem.text(self) -> Text {
  if @place.line is some(line) {
    "{@place.file}:{line}: {@message}"
  } else {
    "{@place.file}: {@message}"
  }
}

pub type Problems { pub readonly found: List<Problem> = [] }

// The failure of anything that reads the program's files.
pub data Mistakes { problems: List<Problem> }

pub fn Problems.new() -> Problems { Problems {} }

pub fn Problems.add(edit self, place: Place, message: Str) {
  @found.push(Problem { place, message })
}

pub fn Problems.fail_if_any(self) {
  claim succeeds == @found.is_empty()

  if not @found.is_empty() {
    fail Mistakes { problems: @found.sorted_by(it => (it.place.file[..], it.place.line else 0)) }
  }
}

// Joins the words with single spaces.
pub fn tidy(text: Str) -> Text {
  var tidied = "", needs_space = false
  for character in unicode.trim(text).chars {
    if character.is_space() {
      needs_space = true
      continue
    }

    if needs_space { tidied.push(' ') }
    needs_space = false
    tidied.push_char(character)
  }

  tidied
}

// Spells a heading or a keyword as the program does, so that "Fed by" and "non-lead" are
// understood.
pub fn keyword(text: Str) -> Text { tidy(text).lower_ascii().replace(" ", "_").replace("-", "_") }

// A cell of a table, or the value of a rule.
pub data Field { place: Place, name: Text, text: Text }

pub fn Field.reject(self, edit problems: Problems, reason: Str) {
  problems.add(@place, "{@name}: {reason}")
}

pub fn Field.required(self, edit problems: Problems) -> Text {
  if @text.is_empty() { @reject(edit problems, "can't be blank") }
  @text
}

// Splits a list at its semicolons.
pub fn Field.items(self) -> List<Field> {
  @text.split(';').map(item => Field { ..self, text: tidy(item) }).filter(item => item.text != "")
}

pub fn Field.expected(self, edit problems: Problems, kind: Str) {
  found = if @text.is_empty() { "nothing" } else { "\"{@text}\"" }
  @reject(edit problems, "expected {kind}, but found {found}")
}

pub fn Field.count(self, edit problems: Problems) -> Size? {
  if @text.parse_digits(10) is some(number) and Size.of(number) is some(count) { return count }
  @expected(edit problems, "a whole number")
  none
}

pub fn Field.optional_count(self, edit problems: Problems) -> Size? {
  if @text.is_empty() { none } else { @count(edit problems) }
}

pub fn Field.date(self, edit problems: Problems) -> time.Date? {
  date = time.Date.parse(@text)
  if date is none { @expected(edit problems, "a date such as 2027-03-15") }
  date
}

pub fn Field.is_yes(self, edit problems: Problems, if_blank: Bool = false) -> Bool {
  word = keyword(@text)
  if word.is_empty() { return if_blank }
  if word is not "yes" | "no" { @expected(edit problems, "yes or no") }
  word == "yes"
}

const clause_ends = ascii_set(".,;:!?")

// Only the letters count, but a phrase doesn't run on past a clause, as in "lead. Free filters".
fn says_lead_free(text: Str) -> Bool {
  var words = ""
  for word in unicode.lower(text).words() {
    letters = word.bytes.map(byte => if byte.is_letter() { byte } else { ' ' })
    words += " {letters.utf8_lossy()}"
    if clause_ends.has(word[word.size - 1]) { words += " ." }
  }

  spaced = " {tidy(words)} "
  [" lead free ", " leadfree ", " free of lead ", " free from lead "].any(it => spaced.contains(it))
}

// Reads text that's printed as it stands in many letters, whatever their homes' pipes are made of.
pub fn Field.wording(self, edit problems: Problems) -> Text {
  if says_lead_free(@text) {
    @reject(edit problems, "can't say \"lead-free\", since it may be sent to a home that isn't")
  }

  @text
}

expect tidy(" Elm \t\u{a0}St\n") == "Elm St"
expect keyword(" Fed  by") == "fed_by"
