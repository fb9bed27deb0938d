// The syntax of a class file: headings in square brackets, each followed by `key: value` lines.
import unicode

pub data Mistake { line: Int?, message: Text }
pub data Entry { line: Int, key: Text, value: Text }

// The heading `[client Ann Lee]` has the kind "client" and the name "Ann Lee".
pub data Section { line: Int, kind: Text, name: Text, entries: List<Entry> }

pub fn same_name(a: Str, b: Str) -> Bool { unicode.name_key(a) == unicode.name_key(b) }

pub fn Entry.mistake(self, message: Str) -> Mistake { Mistake { line: @line, message } }
pub fn Section.mistake(self, message: Str) -> Mistake { Mistake { line: @line, message } }

// Splits the value at its commas.
pub fn Entry.parts(self) -> List<Text> {
  @value.split(',').map(part => Text(part.trim())).filter(part => not part.is_empty())
}

pub fn Section.find(self, key: Str) -> Entry? {
  @entries.first_where(entry => same_name(entry.key, key))
}

// A misspelled key has to be refused, or `aviod: jumping` would be passed over.
pub fn Section.allow_only(self, keys: [Str]) {
  for entry in @entries {
    if not keys.any(key => same_name(entry.key, key)) {
      fail entry.mistake("'{entry.key}' doesn't belong here; expected one of: {keys.join(", ")}")
    }
  }
}

// Editors show these as line ends too, so a comment has to stop at them, or it would hide the line
// below.
const other_line_ends: List<Text> = [
  "\r\n",
  "\r",
  "\u{b}",
  "\u{c}",
  "\u{85}",
  "\u{2028}",
  "\u{2029}",
]

fn with_plain_line_ends(file: Str) -> Text {
  var text = Text(file)
  for line_end in other_line_ends { text = text.replace(line_end, "\n") }
  text
}

// People write "95#" for 95 lb. As a comment, that would hide the unit and the rest of the line.
fn without_comment(text: Str, line: Int) -> Str {
  (before, some(_)) = text.cut('#') else return text
  if before.char_list().last() is some(char) and unicode.is_digit(char) {
    advice = "write 'lb' for pounds, or put a space before a comment"
    fail Mistake { line, message: "a '#' comes straight after a digit; {advice}" }
  }

  before
}

// Drops a line's comment, and leaves single spaces between its words.
fn tidy(text: Str, line: Int) -> Text {
  var spaced = ""
  for char in without_comment(text, line).chars {
    if char.is_space() {
      spaced.push(' ')
    } else if char.is_unsafe_to_print() {
      fail Mistake { line, message: "the line has a control character" }
    } else {
      spaced.push_char(char)
    }
  }

  spaced.words().list().join(" ")
}

fn read_heading(text: Str, line: Int) -> Section {
  inside = text.trim_prefix("[").strip_suffix("]")
    else fail Mistake { line, message: "a heading ends with ']'" }
  (kind, name) = inside.trim().cut(' ')
  Section { line, kind: kind.lower_ascii(), name: name else "", entries: [] }
}

fn Section.add_entry(edit self, text: Str, line: Int) {
  (key, some(value)) = text.cut(':')
    else fail Mistake { line, message: "expected 'name: value', or a [heading]" }
  entry = Entry { line, key: key.trim(), value: value.trim() }
  if entry.key.is_empty() { fail entry.mistake("expected a name before the ':'") }
  if @find(entry.key) is some(earlier) {
    fail entry.mistake("'{entry.key}' is already given on line {earlier.line}")
  }

  @entries.push(entry)
}

pub fn split(file: Str) -> List<Section> {
  var sections = List<Section>()
  for index, raw in with_plain_line_ends(file.trim_prefix("\u{feff}")).lines() {
    line = index + 1
    text = tidy(raw, line)
    if text.is_empty() { continue }
    if text.starts_with("[") {
      sections.push(read_heading(text, line))
    } else {
      edit section = sections.last()
        else fail Mistake { line, message: "expected a heading first, such as [class]" }
      section.add_entry(text, line)
    }
  }

  sections
}
