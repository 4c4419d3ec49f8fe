// What the tests of whole records share: ways to run a line, and ways to write one.
import ./builder { Policy }
import ./characters
import ./field_path { FieldPath }
import ./line { Line, Outcome }
import ./ranking { Ranking }

fn paths(text: Str) -> List<FieldPath> {
  if text == "" { [] } else { field_path.parse_list(text) }
}

pub fn policy_of(limit: Int, protect: Str = "", rank: Str = "", keep: [Text] = []) -> Policy {
  Policy {
    limit,
    ranking: Ranking.new(paths(protect), paths(rank)),
    needles: keep.map(text => text),
  }
}

// Passes a line through in pieces of this size, and has it parsed in steps of that size too.
pub fn run(input: [u8], policy: Policy, piece_size: Int = 4096) -> Outcome {
  var line = Line.new(policy, piece_size + characters.max_size)
  for piece in input.chunks(piece_size) { line.add(piece) }
  line.finish()
}

// Passes a line through as these reads would.
pub fn run_reads(reads: [List<u8>], policy: Policy) -> Outcome {
  var line = Line.new(policy)
  for piece in reads { line.add(piece) }
  line.finish()
}

pub fn outcome_of(input: Str, limit: Int, protect: Str = "") -> Outcome {
  run(input, policy_of(limit, protect))
}

// Returns the record that came out, which has to be one.
pub fn record_of(outcome: Outcome) -> Text {
  :record(bytes) = outcome else panic("no record came out")
  bytes.utf8() else panic("the record isn't UTF-8")
}

// Returns what a record becomes with these options. A match may be split between two pieces, so
// with texts to keep, the test is run for several sizes of piece.
pub fn shrunk(
  input: Str,
  limit: Int,
  protect: Str = "",
  rank: Str = "",
  keep: [Text] = [],
) -> Text {
  piece_size = if keep.is_empty() { 4096 } else { each(1, 50, 4096) }
  record_of(run(input, policy_of(limit, protect, rank, keep), piece_size))
}

// Expects that the record comes out as `smallest` at that size, and is only rejected below it.
pub fn expect_smallest(input: Str, protect: Str, smallest: Str) {
  expect shrunk(input, smallest.size, protect) == smallest
  expect outcome_of(input, smallest.size - 1, protect) == :rejected(:protected_too_large)
  for extra in 1..40 {
    expect outcome_of(input, smallest.size + extra, protect) is :record(_)
  }
}

pub fn quoted(letter: Str, count: Int) -> Text { "\"{letter.repeat(count)}\"" }

pub fn numbers(count: Int) -> Text { "[{List.filled_by(count, index => "{index}").join(",")}]" }

// Writes an object from its names and its values' JSON.
pub fn object(fields: [(Str, Text)]) -> Text {
  "\{{fields.map(((name, json)) => "\"{name}\":{json}").join(",")}}"
}

// Puts a value inside this many arrays.
pub fn deep(json: Str, depth: Int) -> Text { "{"[".repeat(depth)}{json}{"]".repeat(depth)}" }

// Writes the lines of a stack trace.
pub fn frames(package: Str, count: Int) -> Text {
  List.filled_by(count, step => "\\n\\tat {package}.step{step}(Shop.java:{10 + step})").join("")
}

// Makes a string with a line between two long ones.
pub fn amid(line: Str, count: Int) -> Text {
  "\"{"n".repeat(count)}\\n{line}\\n{"m".repeat(count)}\""
}

pub const no_connection = "java.sql.SQLTransientConnectionException: Connection is not available"

// Makes a string that has the text in the middle of one long line.
pub fn in_long_line(text: Str) -> Text { "\"{"a".repeat(500)}{text}{"b".repeat(600)}\"" }

// Writes `count` rows, of which those that are listed have other fields than a status of "ok".
pub fn rows(count: Int, special: [(Int, Text)]) -> Text {
  all = List.filled_by(count, sku => {
    fields = special.first_where(((at, _)) => at == sku)?.1 else `"status": "ok"`
    "\{\"sku\": {sku}, {fields}}"
  })

  "[{all.join(", ")}]"
}

// Writes `count` rows, of which one in each `period` has failed.
pub fn failed_every(period: Int, count: Int) -> Text {
  rows(
    count,
    List.filled_by(count / period, at => (at * period + period / 2, `"status": "failed"`)),
  )
}

// Puts a value under each of these names in turn, beside 30 short fields at each level.
pub fn among_short_fields(names: [Str], json: Str) -> Text {
  [name, ..] = names else return copy json
  short = List.filled_by(30, index => "\"f{index}\":{quoted("v", 30)}").join(",")
  "\{\"{name}\":{among_short_fields(names[1..], json)},{short}}"
}

pub const deep_names: [Str; 4] = ["event", "error", "cause", "stack"]
