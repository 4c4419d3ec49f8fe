// Tries the rules in NOTES.md on random records, and has the model judge what comes out.
import json
import random
import ./builder { Policy }
import ./field_path
import ./helpers { policy_of, record_of, run, run_reads }
import ./model { Node, Wishes }
import ./samples {
  Doc, random_needles, random_path, random_record, random_text, tight_doc, with_traces,
}

const repeats_allowed = json.Options { allow_duplicates: true }

fn least_sizes(root: Node, wishes: Wishes) -> List<Int> {
  var sizes = List<Int>()
  for rank in 0..=wishes.last_rank() {
    is_unused = rank % 2 == 1 and not root.has_match
    sizes.push(if is_unused { sizes[rank - 1] } else { root.least_size(rank) })
  }

  sizes
}

fn Wishes.policy(self, limit: Int) -> Policy {
  policy_of(limit, @protected.join(","), @ranked.join(","), @kept)
}

// `needs` is from `least_sizes`.
fn expect_rules(input: Str, root: Node, wishes: Wishes, needs: [Int], limit: Int, piece_size: Int) {
  whole_rank = needs.find_last_where(need => need <= limit) else -1
  outcome = run(input, wishes.policy(limit), piece_size)
  :record(output) = outcome else {
    expect outcome
      == :rejected(if root.best_rank() == 0 { :protected_too_large } else { :limit_too_small })
    expect whole_rank == -1
    return
  }

  expect output.size <= limit
  _ = json.parse_with(output, repeats_allowed)
  if input.size <= limit {
    expect output == input.bytes
  } else {
    expect root.allows(output.utf8_lossy(), max(whole_rank, 0))
  }

  // Room only goes unused if the next thing wouldn't fit in it. That may be an element of up to a
  // quarter of the limit, something that can't be cut, or a name with a note and a few characters.
  if whole_rank < wishes.last_rank() {
    expect limit - output.size <= max(limit / 4, root.largest_whole()) + 100
  }
}

fn random_wishes(edit rng: random.Rng) -> Wishes {
  Wishes {
    protected: List.filled_by(rng.below(3), _ => random_path(edit rng)),
    ranked: List.filled_by(rng.below(5), _ => random_path(edit rng)),
  }
}

fn expect_rules_at_any_limit(edit rng: random.Rng, doc: Doc, wishes: Wishes) {
  // The limits where a rank only just fits are the likeliest to show a mistake.
  (input, root) = (doc.written(", "), wishes.apply(doc))
  var limits: List<Int> = [input.size, 1 + rng.below(100), 1 + rng.below(2000)]
  limits.push(1 + rng.below(input.size))
  needs = least_sizes(root, wishes)
  for rank, need in needs {
    for size in [need, root.pruned(rank).size] {
      limits.push_unique(max(size - 1, 1))
      limits.push_unique(size)
    }
  }

  for limit in limits {
    expect_rules(input, root, wishes, needs, limit, 1 + rng.below(300))
  }
}

test "a random record keeps the rules at any limit" (seed: u64) {
  var rng = random.new(seed)
  doc = random_record(edit rng)
  wishes = random_wishes(edit rng)
  expect_rules_at_any_limit(edit rng, doc, wishes)
}

test "a random record with matches keeps the rules at any limit" (seed: u64) {
  var rng = random.new(seed)
  (plain, period) = (random_record(edit rng), 2 + rng.below(30))
  doc = with_traces(edit rng, plain, period)
  wishes = Wishes { ..random_wishes(edit rng), kept: random_needles(edit rng) }
  expect_rules_at_any_limit(edit rng, doc, wishes)
}

fn expect_rules_when_tight(edit rng: random.Rng, doc: Doc, kept: [Text], cut_depth: Int = 0) {
  (protected, ranked): (List<Text>, List<Text>) = (
    ["id", "*.id", "*.*.id", "*.*.*.id", "_omitted_fields", "*._omitted_fields"],
    ["*.*.id", "*.id", "id", "*.a", "b"],
  )

  wishes = Wishes {
    protected: protected.filter(_ => rng.below(3) > 0),
    ranked: ranked.filter(_ => rng.below(3) == 0),
    kept,
    cut_depth,
  }

  (input, root) = (doc.written(), wishes.apply(doc))
  needs = least_sizes(root, wishes)
  for need in Set.of(needs) {
    for limit in [max(need - 1, 1), need, need + rng.below(30)] {
      expect_rules(input, root, wishes, needs, limit, 1 + rng.below(300))
    }
  }
}

test "a record is only rejected, and a rank only cut, if there's no way to fit it" (seed: u64) {
  var rng = random.new(seed)
  for _ in 0..10 {
    doc = tight_doc(edit rng, 1 + rng.below(4))
    expect_rules_when_tight(edit rng, doc, [])
  }
}

test "wanted parts are only cut if there's no way to fit them, and reject nothing" (seed: u64) {
  var rng = random.new(seed)
  for _ in 0..10 {
    plain = tight_doc(edit rng, rng.below(5))
    doc = with_traces(edit rng, plain, 1 + rng.below(12))
    expect_rules_when_tight(edit rng, doc, ["X"])
  }
}

// Puts a value in an array or an object, among others that have no match.
fn surrounded(edit rng: random.Rng, take doc: Doc, is_array: Bool) -> Doc {
  var items = List.filled_by(rng.below(5), _ => tight_doc(edit rng, rng.below(2)))
  items.insert(rng.below(items.size + 1), doc)
  names: List<Text> = ["a", "b", "n", "field", "_omitted_fields_2"]
  if is_array { return :array(items) }
  :object(items.map(item => (names[rng.below(names.size)], item)))
}

test "a cut row keeps the passages and rows inside it, if there's any way to fit them" (seed: u64) {
  var rng = random.new(seed)
  for _ in 0..10 {
    plain = tight_doc(edit rng, rng.below(4))
    var doc = with_traces(edit rng, plain, 2 + rng.below(12))
    depth = 1 + rng.below(4)
    for level in 0..depth {
      is_array = level == 0 or rng.below(2) == 0
      doc = surrounded(edit rng, doc, is_array)
    }

    expect_rules_when_tight(edit rng, doc, ["X"], cut_depth: depth)
  }
}

// A passage with a match of its own at each end, and any number of X's between. All the rest of it
// is one letter. The matches are in their decoded form.
type Marked { characters: List<Text>, letter: Text, first: Text, last: Text }

fn marked_passage(edit rng: random.Rng, letter: Str) -> Marked {
  first = "<{letter.lower_ascii()}{"é".repeat(rng.below(40))}"
  last = "{"=".repeat(rng.below(90))}{letter.lower_ascii()}>"
  (reach, middles) = (if rng.below(2) == 0 { 20 } else { 200 }, rng.below(1 + 5.pow(rng.below(4))))
  var text = letter.repeat(rng.below(reach)) + first
  for _ in 0..middles { text.add("{letter.repeat(rng.below(reach))}X") }
  text.add("{letter.repeat(rng.below(reach))}{last}{letter.repeat(rng.below(reach))}")
  Marked { characters: text.char_list().map(character => "{character}"), letter, first, last }
}

fn dashes(count: Int) -> List<Text> { List.filled(count, "-") }

test "a cut passage keeps its last match and its first, if there's any way to fit them" (
  seed: u64,
) {
  var rng = random.new(seed)
  passage = marked_passage(edit rng, "P")
  (before, after) = (dashes(rng.below(2) * rng.below(1200)), dashes(rng.below(2) * rng.below(1200)))
  var doc = Doc.text(before + passage.characters + after)
  for _ in 0..rng.below(4) {
    is_array = rng.below(2) == 0
    doc = surrounded(edit rng, doc, is_array)
  }

  needles: List<Text> = [passage.first, "X", passage.last]
  wishes = Wishes { protected: ["id", "*.id"], ranked: [], kept: needles }
  root = wishes.apply(doc)
  for matches in [needles[2..], [needles[0], needles[2]]] {
    need = Wishes { ..wishes, kept: matches, cut_depth: 32, context: 0 }.apply(doc).least_size(1)
    for limit in [need, need + rng.below(30), need + rng.below(600)] {
      output = record_of(run(doc.written(), wishes.policy(limit), 1 + rng.below(3000)))
      expect root.allows(output, 0) and matches.all(each => output.contains(each))
    }
  }
}

test "each passage spends its room on its last match, then its first, then the rest" (seed: u64) {
  var rng = random.new(seed)
  passages = "PQRST".char_list()[rng.below(4)..].map(letter => marked_passage(edit rng, "{letter}"))
  strings = passages.chunks(1 + rng.below(5)).map(some_passages => {
    Doc.text(some_passages.flat_map(each => dashes(450) + each.characters) + dashes(450))
  })

  doc: Doc = if rng.below(2) == 0 {
    :array(strings)
  } else {
    :object(strings.map(text => ("a", text)))
  }

  needles = passages.flat_map(each => [each.first, each.last, "X"])
  for _ in 0..20 {
    policy = policy_of(30 + rng.below(30 * 3.pow(1 + rng.below(4))), keep: needles)
    output = record_of(run(doc.written(), policy, 1 + rng.below(3000)))
    if strings.size == 1 {
      last = passages[passages.size - 1].last
      smallest = `{"a":"[99999 chars omitted][450 chars omitted]"}`.size + last.size + 1
      if policy.limit >= smallest { expect output.contains(last) }
    }

    for Marked { letter, first, last, .. } in passages {
      matches = [first, last].filter(each => output.contains(each))
      room = output.count(letter) + matches.sum(each => each.size)
      if room >= last.size { expect matches.has(last) }

      // Keeping both takes another note.
      if room >= first.size + last.size + "[99999 chars omitted]".size { expect matches.size == 2 }
    }
  }
}

test "long strings fill the room, to within a character" (seed: u64) {
  var rng = random.new(seed)
  fields: List<(Text, Doc)> = List.filled_by(1 + rng.below(5), _ => ("a", random_text(edit rng)))
  (long, limit) = (Doc.text(List.filled(1000 + rng.below(9000), "é")), 200 + rng.below(1800))
  input = Doc.object(fields + [("b", long)]).written()
  output = record_of(run(input, policy_of(limit), 1 + rng.below(300)))

  // The longest character has 12 bytes, and a count can be 3 digits shorter than was allowed for.
  expect limit - 15 < output.size <= limit
}

test "a long array fills the room, and keeps as much of one end as of the other" (seed: u64) {
  var rng = random.new(seed)
  (count, limit) = (200 + rng.below(800), 50 + rng.below(900))
  input = Doc.array(List.filled(count, Doc.scalar("true"))).written()
  output = record_of(run(input, policy_of(limit), 1 + rng.below(300)))

  (front, back) = (output.cut('"').0.count("true"), output.cut_last('"').1?.count("true") else 0)
  expect 0 < back <= front <= back + 1

  // Another element takes 5 bytes, and the count can be a digit or two shorter than was allowed
  // for.
  expect limit - 7 < output.size <= limit
}

test "a damaged record is rejected, or else comes out valid" (seed: u64, new_byte: u8?) {
  var rng = random.new(seed)
  var input = random_record(edit rng).written().into_bytes()
  at = rng.below(input.size)
  if new_byte is some(byte) { input[at] = byte } else { input.truncate(at + 1) }

  limit = 1 + rng.below(2 * input.size)
  outcome = run(input, policy_of(limit, "a.b", "b"), 1 + rng.below(50))
  expect (outcome == :blank) == input.all(byte => byte is ' ' | '\t' | '\r' | '\n')
  expect outcome != :rejected(:failed_check)
  if outcome is :record(output) {
    _ = json.parse_with(input, repeats_allowed)
    _ = json.parse_with(output, repeats_allowed)
    expect output.size <= limit
  }
}

test "a star stands for any name, whatever it's made of" (seed: u64) {
  var rng = random.new(seed)
  pieces = ["a", "b", ".", `\u002e`, "*", " ", "é", `\\`, `\"`]
  name = List.filled_by(rng.below(6), _ => pieces[rng.below(pieces.size)]).join("")
  field = "\"id\":\"{"i".repeat(200)}\""
  input = "\{\"a\":\{\"{name}\":\{{field},\"b\":\"{"b".repeat(999)}\"}}}"
  output = record_of(run(input, policy_of(300, each("a.*.id", "*.*.id")), 1 + rng.below(50)))

  expect output.contains(field)
}

fn letters(letter: Str, count: Int) -> Doc { :text(List.filled(count, copy letter)) }

test "a first rank that's too large gets most of the room, wherever its fields are" (seed: u64) {
  var rng = random.new(seed)
  (limit, errors) = (3000 + rng.below(2000), 1 + rng.below(12))
  passed = Doc.object([("status", letters("p", rng.below(100)))])
  var rows = List.filled(rng.below(600), passed)
  for _ in 0..errors {
    error = letters("E", limit / errors + rng.below(if rng.below(2) == 0 { 100 } else { 9000 }))
    rows.insert(rng.below(rows.size + 1), :object([("name", letters("n", 9)), ("error", error)]))
  }

  (results, path): (Doc, Str) = match rng.below(3) {
    0 => (:array(rows), "results.error")
    1 => (
      :array(rows.chunks(1 + rng.below(100)).map(part => Doc.array(copy part))),
      "results.error",
    )
    else => (:object(rows.map(row => ("row", row))), "results.*.error")
  }

  input = Doc.object([("results", results), ("time", :scalar("1700000000"))]).written()
  output = record_of(run(input, policy_of(limit, rank: path), 1 + rng.below(300)))

  // Up to a quarter keeps short things below them, and their own names and notes take some more.
  expect output.count("E") > limit / 2
}

// Puts copies of a value in an object named "a" or an array, among short values that are all v's.
fn among_short_values(edit rng: random.Rng, doc: Doc, copies: Int, is_array: Bool) -> Doc {
  var fields: List<(Text, Doc)> = List.filled_by(1 + rng.below(30), _ => {
    short = letters("v", 20 + rng.below(40))
    ("v", if rng.below(5) == 0 { Doc.object([("v", short), ("v", short)]) } else { short })
  })

  for _ in 0..copies { fields.insert(rng.below(fields.size + 1), ("a", doc)) }
  if is_array { :array(fields.map(((_, value)) => value)) } else { :object(fields) }
}

test "short fields get one quarter of a cut rank's room, however it's nested" (seed: u64) {
  var rng = random.new(seed)
  (limit, is_lone) = (2000 + rng.below(3000), rng.below(2) == 0)
  var doc = Doc.object([("stack", :text(["E".repeat(limit + rng.below(4 * limit))]))])
  var path = "stack", frame = `{"stack":"[99999 chars omitted]"}`.size, stacks = 1
  for _ in 0..rng.below(if is_lone { 25 } else { 7 }) {
    copies = if is_lone or stacks > 6 { 1 } else { 1 + rng.below(2) * rng.below(6) }
    is_array = rng.below(4) == 0
    doc = among_short_values(edit rng, doc, copies, is_array)
    stacks *= copies
    if not is_array { path = "a.{path}" }
    frame += if is_array {
      2 * `["[99 elements omitted]"`.size
    } else {
      `{"a":,"_omitted_fields":99}`.size
    }
  }

  policy = if rng.below(2) == 0 {
    policy_of(limit, rank: path)
  } else {
    policy_of(limit, keep: ["E"])
  }

  output = record_of(run(doc.written(), policy, 1 + rng.below(3000)))
  expect output.count("v") <= limit / 4

  // A cut passage has one more note than a cut string.
  if stacks == 1 { expect output.count("E") >= (limit - frame) * 3 / 4 - 25 }
}

// Buries a value in objects and arrays. Returns the record, the steps to the value as some tool or
// other would write them, and the same steps as README.md says to write them.
fn with_route(edit rng: random.Rng, take value: Doc) -> (Doc, List<Text>, List<Text>) {
  names: List<Text> = ["a", "v2", "5xx", "-", "$ref", "$", "500", "-1"]
  var doc = value, foreign = List<Text>(), own = List<Text>()
  for _ in 0..1 + rng.below(3) {
    name = names[rng.below(names.size)]
    doc = :object([(name, doc), ("body", letters("b", 3000))])
    foreign.insert(0, name)
    own.insert(0, if name is "$" | "500" | "-1" { "\\{name}" } else { name })
    if rng.below(3) == 0 {
      (before, after) = (rng.below(12), rng.below(12))
      other = letters("o", 300)
      doc = :array(List.filled(before, other) + [doc] + List.filled(after, other))
      styles: List<Text> = ["{before}", "0{before}", "-{after + 1}", "[{before}]", "[*]", "*"]
      foreign.insert(0, styles[rng.below(styles.size)])
    }
  }

  if rng.below(3) == 0 { foreign.insert(0, "$") }
  (doc, foreign, own)
}

test "a path protects the field that it's meant for, or else it's refused" (seed: u64) {
  var rng = random.new(seed)
  value = letters("v", 1500)
  (doc, foreign, own) = with_route(edit rng, value)
  for steps in [foreign, own] {
    _ = field_path.parse_list(steps.join(".")) catch _ {
      expect steps != own
      continue
    }

    outcome = run(doc.written(), policy_of(1800, steps.join(".")))
    expect outcome is :record(output) and output.contains(value.written())
  }
}

fn random_reads(edit rng: random.Rng, input: [u8], largest: Int) -> List<List<u8>> {
  var reads = List<List<u8>>(), at = 0
  while at < input.size {
    piece = input[at..].first_items(rng.below(largest + 1))
    reads.push(piece)
    at += piece.size
  }

  reads
}

// Makes a branch with strings of up to several times the limit, which are cut as they're read.
fn bulky_doc(edit rng: random.Rng, limit: Int) -> Doc {
  children = List.filled_by(1 + rng.below(8), _ => match rng.below(10) {
    0 => bulky_doc(edit rng, limit)
    1 => random_text(edit rng)
    2 | 3 => Doc.text(["x".repeat(rng.below(8 * limit))])
    else => Doc.text(["m".repeat(rng.below(limit))])
  })

  if rng.below(4) == 0 { return :array(children) }
  :object(children.map(child => (random_path(edit rng), child)))
}

test "a line gives one answer, however it arrives" (seed: u64) {
  var rng = random.new(seed)
  for round in 0..20 {
    limit = 1 + rng.below(400)
    var doc = if round == 0 { random_record(edit rng) } else { bulky_doc(edit rng, limit) }
    if round == 1 {
      // This one is larger than any single read.
      long = Doc.text([`é\ud83d\ude00x`.repeat(5000 + rng.below(5000))])
      doc = :object([("long", long), ("rest", doc)])
    }

    var input = doc.written(", ").into_bytes()
    if rng.below(10) == 0 { input[rng.below(input.size)] = u8(rng.below(256)) }

    kept: List<Text> = if rng.below(2) == 0 { [] } else { ["a", "xx"] }
    policy = Wishes { ..random_wishes(edit rng), kept }.policy(limit)
    at_once = run_reads([input], policy)
    for largest in [10, limit, input.size] {
      expect run_reads(random_reads(edit rng, input, largest), policy) == at_once
    }
  }
}

test "a text that matches nothing doesn't change a record that's trimmed just once" (seed: u64) {
  var rng = random.new(seed)
  (input, wishes) = (random_record(edit rng).written(), random_wishes(edit rng))
  limit = input.size / 2 + 1 + rng.below(input.size / 2 + 1)
  expect run(input, Wishes { ..wishes, kept: ["absent"] }.policy(limit))
    == run(input, wishes.policy(limit))
}

// Makes a string, or an array of rows or of such values. Each of its wanted parts goes in `parts`.
fn with_numbered_parts(edit rng: random.Rng, edit parts: List<Text>, depth: Int) -> Text {
  (kind, spread) = (rng.below(if depth > 0 { 3 } else { 2 }), 1 + rng.below(8))
  var items = List<Text>()
  for _ in 0..if kind == 2 { 2 + rng.below(6) } else { 20 + rng.below(200) } {
    if kind == 2 {
      items.push(with_numbered_parts(edit rng, edit parts, depth - 1))
      continue
    }

    words = "X{parts.size}:{"w".repeat(40 + rng.below(40))}"
    parts.push(if kind == 0 { "\\n{words}\\n" } else { "\{\"n\":1,\"error\":\"{words}\"}" })
    items.push(parts[parts.size - 1])
    for _ in 0..rng.below(spread) {
      items.push(if kind == 0 { "-".repeat(30) } else { "\{}" })
    }
  }

  if kind == 0 { "\"{items.join("")}\"" } else { "[{items.join(",")}]" }
}

test "wanted parts that don't all fit get most of the room, the first and last first" (seed: u64) {
  var rng = random.new(seed), parts = List<Text>()
  depth = rng.below(3)
  value = with_numbered_parts(edit rng, edit parts, depth)
  input = "\{\"time\":1700000000,\"v\":{value},\"body\":\"{"b".repeat(rng.below(9000))}\"}"
  limit = 200 + rng.below(min(parts.sum(part => part.size) - 200, 4000))
  output = record_of(run(input, policy_of(limit, keep: ["X"]), 1 + rng.below(3000)))

  // Lines that touch are one passage, whose first match comes before the rest of its last line.
  var from = 1, to = parts.size - 1
  while from < to and value.contains(parts[from - 1] + parts[from]) { from += 1 }
  while from < to and value.contains(parts[to - 1] + parts[to]) { to -= 1 }

  // Each nested value divides its own share, which in a small room may hold only its last part.
  has_middle = parts[from..to].any(part => output.contains(part))
  if (depth == 0 and has_middle) or limit > 1500 {
    expect output.contains(parts[0]) and output.contains(parts[parts.size - 1])
  }

  // Their names and notes take about a third.
  if limit > 1500 { expect output.count("w") > limit / 3 }
  expect output.starts_with(`{"time":1700000000,`)
}
