import ./passages { Finder }

table Character | text: Str {
  letter        | "u"
  accent        | "é"
  emoji         | "😀"
  backslash     | `\\`
  quote         | `\"`
  escape        | `\u00e9`
  pair          | `\ud83d\ude00`
  lone          | `\ude00`
}

fn Excerpt.json(self) -> Text {
  var out = List<u8>()
  @write(edit out)
  out.into_text() else panic("an excerpt is UTF-8")
}

fn alphabet_cut_to(budget: Int) -> Text {
  var excerpt = Excerpt.new()
  excerpt.add("abcdefghijklmnopqrstuvwxyz", 26)
  excerpt.cut(budget)
  excerpt.json()
}

expect alphabet_cut_to(28) == `"abcdefghijklmnopqrstuvwxyz"`
expect alphabet_cut_to(27) == `"abcd[19 chars omitted]xyz"`
expect alphabet_cut_to(20) == `"[26 chars omitted]"`

test "the ends and the count are right after any series of cuts" (
  steps: List<(List<Character>, u8)>,
) {
  var excerpt = Excerpt.new(), all = List<Str>()
  for (added, spare) in steps {
    for character in added {
      excerpt.add(character.text, 1)
      all.push(character.text)
    }

    budget = excerpt.least_size() + spare
    excerpt.cut(budget)
    written = excerpt.json()
    expect written.size == excerpt.size() and written.size <= budget

    omitted = excerpt.sections.sum(section => section.gap.count())
    note = if omitted == 0 { "" } else { "[{omitted} chars omitted]" }
    possible = List.filled_by(all.size - omitted + 1, kept => {
      "\"{all[..kept].join("")}{note}{all[kept + omitted..].join("")}\""
    })

    expect possible.has(written)
  }
}

test "each gap has its own note, and takes whole characters" {
  var excerpt = Excerpt.new()
  excerpt.add(`abéd\nf\u00e9hij`, 10)
  excerpt.omit([Span { from: 0, to: 1 }, Span { from: 3, to: 6 }, Span { from: 9, to: 10 }])
  expect excerpt.json() == `"[1 chars omitted]b[3 chars omitted]f[1 chars omitted]hij"`
  expect excerpt.size() == excerpt.json().size

  excerpt.add("k", 1)
  excerpt.omit([Span { from: 0, to: 1 }, Span { from: 2, to: 15 }])
  expect excerpt.json() == `"[1 chars omitted]b[6 chars omitted]ijk"`
}

// Reads a text in one piece, and cuts it with the passages of X.
fn cut_for_x(text: Str, budget: Int) -> Text {
  var excerpt = Excerpt.new(), finder = Finder.new()
  excerpt.add(text, characters.run_before(text, text.size).count)
  excerpt.want(finder.add(text, ["X"]))
  excerpt.cut(budget)
  excerpt.json()
}

const filler = "0123456789".repeat(10)

test "the passages stay, with any stretch that's no longer than its note, and then the ends" {
  text = "{filler}\\nX1\\nok\\nX2\\n{filler}\\nX3\\n{filler}"
  middle = `\nX1\nok\nX2\n[100 chars omitted]\nX3\n`
  smallest = "\"[100 chars omitted]{middle}[100 chars omitted]\""
  expect cut_for_x(text, smallest.size) == smallest
  expect cut_for_x(text, smallest.size + 5)
    == "\"012[97 chars omitted]{middle}[98 chars omitted]89\""
}

test "an end that reaches a passage goes on past it" {
  (short, start) = ("s".repeat(30), "\\nX\\n")
  expect cut_for_x("{short}{start}{filler}{start}{short}", 95)
    == "\"{short}{start}01[96 chars omitted]89{start}{short}\""
}

test "if the passages don't all fit, the last and the first stay before those between" {
  text = List.filled_by(9, index => "{filler}\\nX{index}\\n").join("")
  (first, last) = (`"[100 chars omitted]\nX0\n`, `\nX8\n"`)
  expect cut_for_x(text, 27) == "\"[932 chars omitted]{last}"
  expect cut_for_x(text, 52) == "{first}[828 chars omitted]{last}"
  expect cut_for_x(text, 102)
    == first + `[100 chars omitted]\nX1\n[620 chars omitted]\nX7\n[100 chars omitted]` + last
}

test "a passage that's too large keeps what's around its match" {
  expect cut_for_x("{filler}{filler}{filler}X{filler}{filler}{filler}", 47)
    == `"[297 chars omitted]789X012[297 chars omitted]"`
}

test "matches that are close together in a line all stay, before the text beside them" {
  text = "{filler}{filler}X{filler}X{filler}X{filler}{filler}"
  expect cut_for_x(text, 245) == "\"[199 chars omitted]9X{filler}X{filler}X0[199 chars omitted]\""
}

test "a passage with many matches keeps what's around the first and the last" {
  lines = List.filled_by(1000, index => "X{index}").join(`\n`)
  cut = cut_for_x("{filler}\\n{lines}\\n{filler}", 200)
  expect cut.starts_with(`"[100 chars omitted]\nX0\nX1\n`)
  expect cut.ends_with(`\nX998\nX999\n[100 chars omitted]"`) and cut.count("omitted") == 3
}

test "a passage that's only a little too large loses its middle, and not its last line's end" {
  lines = List.filled_by(9, index => "X{index}:{filler[..60]}")
  cut = cut_for_x(lines.join(`\n`), each(400..=584))
  expect cut.starts_with("\"{lines[0]}") and cut.ends_with("{lines[8]}\"")
}

test "of two passages that are cut, the string's first and last lines stay before the others" {
  lines = List.filled_by(4, index => "X{index}:{filler[..60]}\\n")
  text = "{lines[0]}{lines[1]}{filler}\\n{lines[2]}{lines[3]}"
  cut = cut_for_x(text, each(210..=280))
  expect cut.starts_with("\"{lines[0]}") and cut.ends_with("{lines[3]}\"")
  expect cut.count("X") == 4
}
