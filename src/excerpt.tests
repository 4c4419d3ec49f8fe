table Character | text: Str {
  letter        | "u"
  accent        | "é"
  emoji         | "😀"
  backslash     | `\\`
  quote         | `\"`
  escape        | `\u00e9`
  pair          | `\ud83d\ude00`
  lone          | `\ude00`
}

fn Excerpt.json(self) -> Text {
  var out = List<u8>()
  @write(edit out)
  out.into_text() else panic("an excerpt is UTF-8")
}

fn alphabet_cut_to(budget: Int) -> Text {
  var excerpt = Excerpt.new()
  excerpt.add("abcdefghijklmnopqrstuvwxyz", 26)
  excerpt.cut(budget)
  excerpt.json()
}

expect alphabet_cut_to(28) == `"abcdefghijklmnopqrstuvwxyz"`
expect alphabet_cut_to(27) == `"abcd[19 chars omitted]xyz"`
expect alphabet_cut_to(20) == `"[26 chars omitted]"`

test "the ends and the count are right after any series of cuts" (
  steps: List<(List<Character>, u8)>,
) {
  var excerpt = Excerpt.new(), all = List<Str>()
  for (added, spare) in steps {
    for character in added {
      excerpt.add(character.text, 1)
      all.push(character.text)
    }

    budget = excerpt.least_size() + spare
    excerpt.cut(budget)
    written = excerpt.json()
    expect written.size == excerpt.size() and written.size <= budget

    omitted = excerpt.sections.sum(section => section.gap.count())
    note = if omitted == 0 { "" } else { "[{omitted} chars omitted]" }
    possible = List.filled_by(all.size - omitted + 1, kept => {
      "\"{all[..kept].join("")}{note}{all[kept + omitted..].join("")}\""
    })

    expect possible.has(written)
  }
}

test "each gap has its own note, and takes whole characters" {
  var excerpt = Excerpt.new()
  excerpt.add(`abéd\nf\u00e9hij`, 10)
  excerpt.omit([Span { from: 0, to: 1 }, Span { from: 3, to: 6 }, Span { from: 9, to: 10 }])
  expect excerpt.json() == `"[1 chars omitted]b[3 chars omitted]f[1 chars omitted]hij"`
  expect excerpt.size() == excerpt.json().size

  excerpt.add("k", 1)
  excerpt.omit([Span { from: 0, to: 1 }, Span { from: 2, to: 15 }])
  expect excerpt.json() == `"[1 chars omitted]b[6 chars omitted]ijk"`
}
