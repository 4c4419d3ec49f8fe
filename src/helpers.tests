import ./builder { Policy }
import ./characters
import ./field_path { FieldPath }
import ./line { Line, Outcome }
import ./ranking { Ranking }

fn paths(text: Str) -> List<FieldPath> {
  if text == "" { [] } else { field_path.parse_list(text) }
}

pub fn policy_of(limit: Int, protect: Str = "", rank: Str = "", keep: [Text] = []) -> Policy {
  Policy {
    limit,
    ranking: Ranking.new(paths(protect), paths(rank)),
    needles: keep.map(text => text),
  }
}

// Passes a line through in pieces of this size, and has it parsed in steps of that size too.
pub fn run(input: [u8], policy: Policy, piece_size: Int = 4096) -> Outcome {
  var line = Line.new(policy, piece_size + characters.max_size)
  for piece in input.chunks(piece_size) { line.add(piece) }
  line.finish()
}

// Passes a line through as these reads would.
pub fn run_reads(reads: [List<u8>], policy: Policy) -> Outcome {
  var line = Line.new(policy)
  for piece in reads { line.add(piece) }
  line.finish()
}
