// What the tests of whole records share: ways to run a line, and ways to write one.
import ./builder { Policy }
import ./characters
import ./field_path { FieldPath }
import ./line { Line, Outcome }
import ./ranking { Ranking }

fn paths(text: Str) -> List<FieldPath> {
  if text == "" { [] } else { field_path.parse_list(text) }
}

pub fn policy_of(limit: Int, protect: Str = "", rank: Str = "", keep: [Text] = []) -> Policy {
  Policy {
    limit,
    ranking: Ranking.new(paths(protect), paths(rank)),
    needles: keep.map(text => text),
  }
}

// Passes a line through in pieces of this size, and has it parsed in steps of that size too.
pub fn run(input: [u8], policy: Policy, piece_size: Int = 4096) -> Outcome {
  var line = Line.new(policy, piece_size + characters.max_size)
  for piece in input.chunks(piece_size) { line.add(piece) }
  line.finish()
}

// Passes a line through as these reads would.
pub fn run_reads(reads: [List<u8>], policy: Policy) -> Outcome {
  var line = Line.new(policy)
  for piece in reads { line.add(piece) }
  line.finish()
}

// Returns the record that came out, which has to be one.
pub fn record_of(outcome: Outcome) -> Text {
  :record(bytes) = outcome else panic("no record came out")
  bytes.utf8() else panic("the record isn't UTF-8")
}

// Returns what a record becomes with these options. A match may be split between two pieces, so
// with texts to keep, the test is run for several sizes of piece.
pub fn shrunk(
  input: Str,
  limit: Int,
  protect: Str = "",
  rank: Str = "",
  keep: [Text] = [],
) -> Text {
  piece_size = if keep.is_empty() { 4096 } else { each(1, 50, 4096) }
  record_of(run(input, policy_of(limit, protect, rank, keep), piece_size))
}

pub fn quoted(letter: Str, count: Int) -> Text { "\"{letter.repeat(count)}\"" }

pub fn numbers(count: Int) -> Text { "[{List.filled_by(count, index => "{index}").join(",")}]" }

// Writes an object from its names and its values' JSON.
pub fn object(fields: [(Str, Text)]) -> Text {
  "\{{fields.map(((name, json)) => "\"{name}\":{json}").join(",")}}"
}

// Puts a value inside this many arrays.
pub fn deep(json: Str, depth: Int) -> Text { "{"[".repeat(depth)}{json}{"]".repeat(depth)}" }
