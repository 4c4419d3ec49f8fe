// Tries the rules in NOTES.md on random records, and has the model judge what comes out.
import json
import random
import ./helpers { policy_of, run }
import ./model { Node, Wishes }
import ./samples { random_path, random_record }

const repeats_allowed = json.Options { allow_duplicates: true }

fn expect_rules(input: Str, root: Node, wishes: Wishes, limit: Int, piece_size: Int) {
  policy = policy_of(limit, wishes.protected.join(","), wishes.ranked.join(","))
  var whole_rank = -1
  for level in 0..=wishes.ranked.size + 1 {
    if root.pruned(level).size <= limit { whole_rank = level }
  }

  outcome = run(input, policy, piece_size)
  :record(output) = outcome else {
    expect outcome
      == :rejected(if root.best_rank() == 0 { :protected_too_large } else { :limit_too_small })
    expect whole_rank == -1
    return
  }

  expect output.size <= limit
  _ = json.parse_with(output, repeats_allowed)
  if input.size <= limit {
    expect output == input.bytes
  } else {
    expect root.allows(output.utf8_lossy(), max(whole_rank, 0))
  }
}

test "a random record keeps the rules at any limit" (seed: u64) {
  var rng = random.new(seed)
  doc = random_record(edit rng)
  wishes = Wishes {
    protected: List.filled_by(rng.below(3), _ => random_path(edit rng)),
    ranked: List.filled_by(rng.below(5), _ => random_path(edit rng)),
  }

  // The limits where a rank only just fits are the likeliest to show a mistake.
  (input, root) = (doc.written(", "), wishes.apply(doc))
  var limits: List<Int> = [input.size, 1 + rng.below(100), 1 + rng.below(2000)]
  for level in 0..=wishes.ranked.size + 1 {
    size = root.pruned(level).size
    limits.extend([max(size - 1, 1), size])
  }

  for limit in limits { expect_rules(input, root, wishes, limit, 1 + rng.below(300)) }
}

test "a damaged record is rejected, or else comes out valid" (seed: u64, new_byte: u8?) {
  var rng = random.new(seed)
  var input = random_record(edit rng).written().into_bytes()
  at = rng.below(input.size)
  if new_byte is some(byte) { input[at] = byte } else { input.truncate(at + 1) }

  limit = 1 + rng.below(2 * input.size)
  match run(input, policy_of(limit, "a.b", "b"), 1 + rng.below(50)) {
    :record(output) => {
      _ = json.parse_with(input, repeats_allowed)
      _ = json.parse_with(output, repeats_allowed)
      expect output.size <= limit
    }
    :rejected(_) => {}
    :blank => expect input.all(byte => byte is ' ' | '\t' | '\r' | '\n')
  }
}
