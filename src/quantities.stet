// Reads the weights and counts in a class file.
import ./equipment { Weight }
import ./sections { Entry }

// These are far beyond any real class, and keep every total of weights and counts from overflowing.
const max_weight: Weight = 10_000
const max_count = 10_000

// Reads "12.5" or "12.5 kg". Any unit but the class's own is refused, and not converted.
pub fn read_weight(entry: Entry, text: Str, unit: Str) -> Weight {
  weight = Weight.read(text.lower_ascii().trim_suffix(unit).trim())
    else fail entry.mistake("'{text}' isn't a weight in {unit}, such as 12.5")
  if not 0 < weight <= max_weight {
    fail entry.mistake("a weight has to be above 0, and at most 10000")
  }

  weight
}

pub fn parse_count(text: Str, least: Size) -> Size? {
  if text.to_int() is some(count) and least <= count <= max_count { count } else { none }
}

pub fn read_count(entry: Entry, text: Str) -> Size {
  parse_count(text, least: 0)
    else fail entry.mistake("'{text}' isn't a whole number from 0 to 10000")
}

// Splits "2 x 10" into its count and the rest. Returns none if the text doesn't begin that way.
pub fn split_count(text: Str) -> (Text, Text)? {
  digits = ascii_set("0123456789")
  end = text.skip(0, digits)
  if end == 0 { return none }
  rest = text[end..].trim()
  what = try (rest.strip_prefix("x") else rest.strip_prefix("X") else rest.strip_prefix("×"))
  (text[..end], what.trim())
}
