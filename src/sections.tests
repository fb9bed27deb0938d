test "comments, blank lines, extra spaces, CR LF and a byte-order mark are passed over" {
  sections =
    split("\u{feff}# Tuesday\r\n\r\n[ Client  Ann\tLee ]\r\n  Back\u{a0}squat : 40 # easy\r\n")
  entry = Entry { line: 4, key: "Back squat", value: "40" }
  expect sections == [Section { line: 3, kind: "client", name: "Ann Lee", entries: [entry] }]
}

// Unicode's mandatory line breaks, which an editor may show as the end of a line.
const line_ends: List<Text> = [
  "\n",
  "\r\n",
  "\r",
  "\u{b}",
  "\u{c}",
  "\u{85}",
  "\u{2028}",
  "\u{2029}",
]

test "a file is read the same however its lines end, with or without comments" {
  first = line_ends[each(0..line_ends.size)]
  second = line_ends[each(0..line_ends.size)]
  comment = each("", " # a note")
  file = "[client Ann]{comment}{first}avoid: jumping{comment}{second}Squat: 40{comment}{first}"
  expect split(file) == split("[client Ann]\navoid: jumping\nSquat: 40")
}

const lines_to_cut: List<Text> = [
  "[station Row 2]",
  "plates: 2 x 45, 10x2.5 lb",
  "Leg press 180: 9876.543",
  "é1: 95\u{a0}\t７",
]

test "a line's first # is refused after a digit, and anywhere else hides just what follows it" {
  chars = lines_to_cut[each(0..lines_to_cut.size)].char_list()
  at = each(0..=chars.size)
  kept = "[class]\n{chars[..at].map(char => "{char}").join("")}"
  file = "{kept}#{each("", " a note", ", 2 x 25#", "#")}"
  if at > 0 and chars[at - 1] is '0'..='9' | '７' {
    expect split(file) fails Mistake { line: 2, .. }
    return
  }

  expected = split(kept) catch _ {
    expect split(file) fails Mistake { line: 2, .. }
    return
  }

  expect split(file) == expected
}

test "a value is a list with commas between its parts" {
  expect split("[class]\nmuscles: legs,upper back , ")[0].entries[0].parts()
    == ["legs", "upper back"]
}

test "a misspelled key is refused" {
  section = split("[class]\nLaps: 2\nlpas: 3")[0]
  expect section.allow_only(["laps", "unit"]) fails Mistake { line: 3, .. }
}

test "a line that isn't a heading or an entry is refused" {
  expect split("laps: 2") fails Mistake { line: 1, .. }
  expect split("[class") fails Mistake { line: 1, .. }
  expect split("[class]\nlaps 2") fails Mistake { line: 2, .. }
  expect split("[class]\n: 2") fails Mistake { line: 2, .. }
  expect split("[class]\nlaps: 2\nLAPS: 3") fails Mistake { line: 3, .. }
  expect split("[client \u{1b}[2J]") fails Mistake { line: 1, .. }
}

test "any text is either split or refused with a line" (text: Text) {
  _ = split(text) catch mistake {
    expect mistake.line is not none
    return
  }
}
