// What README.md and NOTES.md ask of a record, written plainly. It shares no code with the program.
import json
import ./samples { Doc }

// An element that's inside no more than `cut_depth` branches is taken to be too large for its room,
// and so counts as one of over 1,000 bytes. `context` is how far a passage reaches on each side.
pub data Wishes {
  protected: List<Text>,
  ranked: List<Text>,
  kept: List<Text> = [],
  cut_depth: Int = 0,
  context: Int = 200,
}

// An array, or a part of a name between its dots. `name_parts` is how many parts the name has if
// this is its first, and otherwise 1.
pub data Turn { part: Text?, name_parts: Int = 1 }

// What leads to a value.
type Route = List<Turn>

// Says whether the path's names are those of the route. It may pass over any of the route's arrays,
// and a star stands for a whole name as well as for a part.
fn follows(path: [Str], route: [Turn]) -> Bool {
  [turn, ..] = route else return path.is_empty()
  if turn.part is none and follows(path, route[1..]) { return true }

  [step, ..] = path else return false
  ((step == "*" or turn.part == step) and follows(path[1..], route[1..]))
    or (step == "*"
      and turn.name_parts <= route.size
      and follows(path[1..], route[turn.name_parts..]))
}

// Says whether the path's last name is the route's last.
fn ends_at(path: [Str], route: [Turn]) -> Bool {
  (path[path.size - 1] == "*" or route[route.size - 1].part == path[path.size - 1])
    and follows(path[..path.size - 1], route[..route.size - 1])
}

// Each path with its rank, which is 0 if it's protected. The odd ranks are for wanted parts.
fn Wishes.rules(self) -> List<(Text, Int)> {
  @protected.map(path => (path, 0))
    + List.filled_by(@ranked.size, index => (@ranked[index], 2 * index + 2))
}

pub fn Wishes.last_rank(self) -> Int { 2 * @ranked.size + 2 }

fn Wishes.rank_at(self, route: [Turn]) -> Int {
  var rank = @last_rank()
  for end in 1..=route.size {
    matching = @rules().filter(((path, _)) => ends_at(path.split('.').list(), route[..end]))
    if matching.any(((_, each)) => each == 0) { return 0 }
    if matching.min_by(((path, _)) => path.count("*")) is some((_, each)) { rank = each }
  }

  rank
}

// A very deep branch has the best rank of the paths that could lead into it.
fn Wishes.deep_rank_at(self, route: [Turn]) -> Int {
  var rank = @rank_at(route)
  for (path, each) in @rules() {
    names = path.split('.').list()
    for used in 0..names.size {
      if follows(names[..used], route) { rank = min(rank, each) }
    }
  }

  rank
}

// A value with its rank. One that's `whole` can't be cut, but only replaced by its summary. A text
// has the rank of each character.
pub data Node { rank: Int, shape: Shape, has_match: Bool }

pub type Shape =
  | whole(json: Text, summary: Text)
  | text(List<Text>, ranks: List<Int>)
  | array(List<Node>)
  | object(List<(Text, Node)>)

fn decoded(written: Str) -> Text {
  json.unquote("\"{written}\"") else panic("the samples are valid")
}

// Says of each character whether it's in a passage.
pub fn wanted_characters(written: [Text], needles: [Text], context: Int = 200) -> List<Bool> {
  var is_wanted = List.filled(written.size, false)
  if needles.is_empty() { return is_wanted }

  text = written.map(character => decoded(character))
  for needle in needles {
    sought = needle.char_list().map(character => "{character}")
    for start in 0..text.size {
      if text[start..].first_items(sought.size) != sought { continue }

      var from = start, to = start + sought.size
      while from > max(start - context, 0) and text[from] != "\n" { from -= 1 }
      while to < min(start + sought.size + context, text.size) and text[to - 1] != "\n" { to += 1 }
      for at in from..to { is_wanted[at] = true }
    }
  }

  is_wanted
}

fn is_wanted_rank(rank: Int) -> Bool { rank % 2 == 1 }

fn once_wanted(rank: Int) -> Int {
  if rank > 0 and rank % 2 == 0 { rank - 1 } else { rank }
}

fn Node.all_wanted(self) -> Node {
  shape: Shape = match @shape {
    :whole(..) => @shape
    :text(characters, ranks) => :text(characters, ranks.map(once_wanted))
    :array(items) => :array(items.map(item => item.all_wanted()))
    :object(fields) => :object(fields.map(((name, field)) => (name, field.all_wanted())))
  }

  Node { ..self, rank: once_wanted(@rank), shape }
}

pub fn Wishes.apply(self, doc: Doc, route: Route = [], depth: Int = 0) -> Node {
  rank = if depth == 32 and doc is :array(_) | :object(_) {
    @deep_rank_at(route)
  } else {
    @rank_at(route)
  }

  is_wanted = if doc is :text(characters) {
    wanted_characters(characters, @kept, @context)
  } else {
    []
  }

  shape: Shape = match doc {
    :scalar(text) => :whole(text, "\"[{text.size} chars omitted]\"")
    :text(characters) =>
      :text(characters, is_wanted.map(each => if each { once_wanted(rank) } else { rank }))
    :array(items) if depth == 32 => :whole(doc.written(), "[{elements_note(items.size)}]")
    :array(items) => :array(items.map(item => {
      node = @apply(item, route + [Turn { part: none }], depth + 1)
      is_row = node.has_match and item.written().size <= 1000 and depth >= @cut_depth
      if is_row { node.all_wanted() } else { node }
    }))
    :object(fields) if depth == 32 => :whole(doc.written(), "\{{fields_note(fields.size)}}")
    :object(fields) => :object(fields.map(((name, field)) => {
      var inner = copy route
      for part in decoded(name).split('.') { inner.push(Turn { part: copy part }) }
      inner[route.size].name_parts = inner.size - route.size
      (name, @apply(field, inner, depth + 1))
    }))
  }

  has_match = match shape {
    :array(items) => items.any(item => item.has_match)
    :object(fields) => fields.any(((_, field)) => field.has_match)
    else => is_wanted.has(true)
  }

  Node { rank, shape, has_match }
}

fn elements_note(count: Int) -> Text { "\"[{count.with_noun("element", "elements")} omitted]\"" }

// `beside` has the names of the fields that were kept, as they're written.
fn fields_note(count: Int, beside: [Text] = []) -> Text {
  names = beside.map(name => decoded(name))
  var name = "_omitted_fields", number = 1
  while names.has(name) {
    number += 1
    name = "_omitted_fields_{number}"
  }

  "\"{name}\":{count}"
}

// Returns the best rank of the value or anything inside it.
pub fn Node.best_rank(self) -> Int {
  inner = match @shape {
    :array(items) => items.map(item => item.best_rank())
    :object(fields) => fields.map(((_, field)) => field.best_rank())
    :text(_, ranks) => ranks
    :whole(..) => []
  }

  min(@rank, inner.min() else @rank)
}

// Returns the size of the largest thing inside that can't be cut.
pub fn Node.largest_whole(self) -> Int {
  match @shape {
    :whole(text, _) => text.size
    :text(..) => 0
    :array(items) => items.map(item => item.largest_whole()).max() else 0
    :object(fields) => fields.map(((_, field)) => field.largest_whole()).max() else 0
  }
}

// Splits a text into stretches, and says of each whether it's ranked below this rank.
fn stretches(characters: [Text], ranks: [Int], whole_rank: Int) -> List<(List<Text>, Bool)> {
  var parts = List<(List<Text>, Bool)>()
  for at, character in characters {
    if parts.last()?.1 != (ranks[at] > whole_rank) { parts.push(([], ranks[at] > whole_rank)) }
    parts[parts.size - 1].0.push(character)
  }

  parts
}

// Writes all of this rank or better, with notes for the rest.
pub fn Node.pruned(self, whole_rank: Int) -> Text {
  var parts = List<Text>(), missing = 0
  match @shape {
    :whole(text, summary) => if @rank <= whole_rank { text } else { summary }
    :text(characters, ranks) => {
      parts = stretches(characters, ranks, whole_rank).map(((stretch, may_go)) => {
        if may_go { "[{stretch.size} chars omitted]" } else { stretch.join("") }
      })

      "\"{parts.join("")}\""
    }
    :array(items) => {
      for item in items {
        if item.best_rank() > whole_rank {
          missing += 1
          continue
        }

        if missing > 0 { parts.push(elements_note(missing)) }
        parts.push(item.pruned(whole_rank))
        missing = 0
      }

      if missing > 0 { parts.push(elements_note(missing)) }
      "[{parts.join(",")}]"
    }
    :object(fields) => {
      kept = fields.filter(((_, field)) => field.best_rank() <= whole_rank)
      parts = kept.map(((name, field)) => "\"{name}\":{field.pruned(whole_rank)}")
      note = fields_note(fields.size - kept.size, kept.map(((name, _)) => name))
      if kept.size < fields.size { parts.push(note) }
      "\{{parts.join(",")}}"
    }
  }
}

fn lowest(sizes: [Int]) -> Int { sizes.min() else panic("there's always a way") }

// Returns the size of the smallest way to write it with all of this rank or better. It searches,
// and has no view of what's worth keeping.
pub fn Node.least_size(self, whole_rank: Int) -> Int {
  match @shape {
    :whole(text, summary) => if @rank <= whole_rank {
      text.size
    } else {
      min(text.size, summary.size)
    }
    :text(characters, ranks) => 2 + stretches(characters, ranks, whole_rank)
      .sum(((part, may_go)) => least_text_size(part, may_go))
    :array(items) => max(2, 1 + least_items_size(items, whole_rank))
    :object(fields) => max(2, 1 + least_fields_size(fields, whole_rank))
  }
}

// A character that stays could only help by shortening the count, so a few at each end will do.
fn least_text_size(characters: [Text], may_cut: Bool) -> Int {
  var sizes: List<Int> = [characters.join("").size]
  for head in 0..3 {
    for tail in 0..3 {
      count = characters.size - head - tail
      if not may_cut or count <= 0 { continue }
      ends = characters[..head] + characters[head + count..]
      sizes.push("{ends.join("")}[{count} chars omitted]".size)
    }
  }

  lowest(sizes)
}

// Here and below, each item, field and note is counted with a comma after it.
fn least_items_size(items: [Node], whole_rank: Int) -> Int {
  is_needed = items.map(item => item.best_rank() <= whole_rank)
  var best: List<Int> = [0]  // The answer for the first so many items.
  for at, item in items {
    var size = best[at] + item.least_size(whole_rank) + 1
    for from in reverse 0..=at {
      if is_needed[from] { break }
      size = min(size, best[from] + elements_note(at + 1 - from).size + 1)
    }

    best.push(size)
  }

  best[items.size]
}

fn least_fields_size(fields: [(Text, Node)], whole_rank: Int) -> Int {
  // The note depends on how many fields go, and on which names like its own stay. This has the
  // least size of the fields so far for each of those.
  var best = Map<(Int, List<Text>), Int>()
  best[(0, [])] = 0
  for (name, field) in fields {
    (cost, may_go) =
      ("\"{name}\":,".size + field.least_size(whole_rank), field.best_rank() > whole_rank)
    rival: List<Text> = if decoded(name).starts_with("_omitted_fields") { [name] } else { [] }
    var next = Map<(Int, List<Text>), Int>()
    for (gone, names), size in best {
      var ways: List<((Int, List<Text>), Int)> = [((gone, names + rival), size + cost)]
      if may_go { ways.push(((gone + 1, names), size)) }
      for (way, total) in ways { next[way] = min(next.get(way) else total, total) }
    }

    best = next
  }

  lowest(best.map(((gone, names), size) => {
    if gone == 0 { size } else { size + fields_note(gone, names).size + 1 }
  }))
}

// Splits a compact array or object at its own commas.
fn parts_of(branch: Str) -> List<Text> {
  var parts = List<Text>(), start = 1, depth = 0, is_in_text = false, is_escaped = false
  for at, byte in branch.bytes {
    if is_in_text {
      is_in_text = is_escaped or byte != '"'
      is_escaped = byte == '\\' and not is_escaped
      continue
    }

    is_in_text = byte == '"'
    if byte is '[' | '{' { depth += 1 } else if byte is ']' | '}' { depth -= 1 }
    if (depth == 0 or (depth == 1 and byte == ',')) and at > start {
      parts.push(branch[start..at])
      start = at + 1
    }
  }

  parts
}

// Returns the number after the bracket in a text such as [12 chars omitted].
fn count_in(note: Str) -> Int? { (try note.strip_prefix("[")).cut(' ').0.to_int() }

// A cut string keeps its ends, so text only stays between two gaps if some of it is wanted.
// `output` is what follows the opening quote or a note.
fn is_cut_text(
  characters: [Text],
  ranks: [Int],
  output: Str,
  whole_rank: Int,
  is_after_gap: Bool = false,
) -> Bool {
  var rest = output, may_omit = not is_after_gap
  for at, character in characters {
    if may_omit and count_in(rest) is some(count) and 0 < count <= characters.size - at {
      end = at + count
      if rest.strip_prefix("[{count} chars omitted]") is some(after)
          and ranks[at..end].all(rank => rank > whole_rank)
          and is_cut_text(characters[end..], ranks[end..], after, whole_rank, true) {
        return true
      }
    }

    rest = rest.strip_prefix(character) else return false
    if is_wanted_rank(ranks[at]) { may_omit = true }
  }

  rest == "\""
}

// A cut array keeps its ends. So elements only stay between two gaps if one of them is better
// ranked than those that went on each side, or holds a part that's ranked above the element, or is
// a wanted row.
fn keeps_ends(items: [Node], kept: [Int]) -> Bool {
  gone = List.filled_by(items.size, at => at).filter(at => not kept.has(at))
  for index in 1..gone.size {
    (before, after) = (gone[index - 1], gone[index])
    between = items[before + 1..after]
    best = between.map(item => item.best_rank()).min() else continue
    if between.any(item => item.best_rank() < item.rank or is_wanted_rank(item.rank)) { continue }
    if best >= min(items[before].best_rank(), items[after].best_rank()) { return false }
  }

  true
}

// The earlier parts have accounted for the items before `at`, and `kept` lists those that stayed.
fn is_cut_array(
  items: [Node],
  parts: [Text],
  whole_rank: Int,
  at: Int = 0,
  kept: [Int] = [],
) -> Bool {
  [part, ..] = parts else return at == items.size and keeps_ends(items, kept)
  if items.get(at) is some(item) and item.allows(part, whole_rank) {
    if is_cut_array(items, parts[1..], whole_rank, at + 1, kept + [at]) { return true }
  }

  count = count_in(part.trim_prefix("\"")) else return false
  part == elements_note(count)
    and 0 < count <= items.size - at
    and items[at..at + count].all(item => item.best_rank() > whole_rank)
    and is_cut_array(items, parts[1..], whole_rank, at + count, kept)
}

// Says whether the parts are some of the fields, in order.
fn are_kept_fields(fields: [(Text, Node)], parts: [Text], whole_rank: Int) -> Bool {
  // These are the numbers of parts that the fields so far could account for.
  var counts = Set.of([0])
  for (name, field) in fields {
    var next = if field.best_rank() > whole_rank { copy counts } else { Set<Int>() }
    for count in counts {
      value = parts.get(count)?.strip_prefix("\"{name}\":") else continue
      if field.allows(value, whole_rank) { next.add(count + 1) }
    }

    counts = next
  }

  counts.has(parts.size)
}

fn is_cut_object(fields: [(Text, Node)], parts: [Text], whole_rank: Int) -> Bool {
  if parts.size == fields.size and are_kept_fields(fields, parts, whole_rank) { return true }
  if not 0 < parts.size <= fields.size { return false }

  kept = parts[..parts.size - 1]
  names = fields
    .map(((name, _)) => name)
    .filter(name => kept.any(part => part.starts_with("\"{name}\":")))
  parts[kept.size] == fields_note(fields.size - kept.size, names)
    and are_kept_fields(fields, kept, whole_rank)
}

// Says whether `output`, which is valid JSON, is this value as it was spelled, with exact notes for
// what's gone, and nothing gone of `whole_rank` or better. Names may be repeated, and the input may
// look like a note, so it's enough that one reading of the output is right.
pub fn Node.allows(self, output: Str, whole_rank: Int) -> Bool {
  match @shape {
    :whole(text, summary) => output == text or (@rank > whole_rank and output == summary)
    :text(characters, ranks) =>
      output.starts_with("\"") and is_cut_text(characters, ranks, output[1..], whole_rank)
    :array(items) => output.starts_with("[") and is_cut_array(items, parts_of(output), whole_rank)
    :object(fields) =>
      output.starts_with("\{") and is_cut_object(fields, parts_of(output), whole_rank)
  }
}

test "the model refuses a wrong count, a changed value, lost ends and a lost protected field" {
  doc = Doc.object([
    ("id", :scalar("7")),
    ("t", :text(["a", `\n`, "c"])),
    ("a", :array([:scalar("1"), :scalar("2"), :scalar("3")])),
  ])

  root = Wishes { protected: ["id"], ranked: [] }.apply(doc)
  expect root.allows(`{"id":7,"t":"a[1 chars omitted]c","a":[1,"[2 elements omitted]"]}`, 0)
  expect root.allows(`{"id":7,"_omitted_fields":2}`, 0)
  wrong = each(
    `{"id":7,"t":"a[2 chars omitted]c","_omitted_fields":1}`,
    `{"id":7,"a":[1,"[1 element omitted]"],"_omitted_fields":1}`,
    `{"id":7,"a":[2,"[2 elements omitted]"],"_omitted_fields":1}`,
    `{"id":7,"a":["[1 element omitted]",2,"[1 element omitted]"],"_omitted_fields":1}`,
    `{"id":7,"t":"a\u000ac","_omitted_fields":1}`,
    `{"id":7,"_omitted_fields":1}`,
    `{"id":7,"_omitted_fields_2":2}`,
    `{"id":7}`,
    `{"id":"[1 chars omitted]","_omitted_fields":2}`,
    `{"_omitted_fields":3}`,
  )

  expect not root.allows(wrong, 0)
}

test "the model's smallest form has a note only where that's shorter" {
  id = Doc.object([("id", :scalar("1"))])
  doc = Doc.array([id, :scalar("0"), id] + List.filled(20, Doc.scalar("0")))
  root = Wishes { protected: ["id"], ranked: [] }.apply(doc)
  expect root.least_size(0) == `[{"id":1},0,{"id":1},"[20 elements omitted]"]`.size
  expect root.least_size(2) == doc.written().size
}

test "the model refuses a lost passage or row, and two notes for one gap" {
  lines = Doc.text(["a", "b", `\n`, "X", `\n`, "c", "d", "e"])
  doc = Doc.object([("t", lines), ("a", :array([:scalar("1"), :array([:scalar("2"), lines])]))])
  root = Wishes { protected: [], ranked: [], kept: ["X"] }.apply(doc)
  right = `{"t":"[2 chars omitted]\nX\n[3 chars omitted]",`
    + `"a":["[1 element omitted]",[2,"ab\nX\ncde"]]}`
  expect root.allows(right, 1) and root.pruned(1) == right
  (part, wrong) = each(
    (`[2 chars omitted]\n`, "[3 chars omitted]"),
    ("[3 chars omitted]", "[1 chars omitted][2 chars omitted]"),
    ("[3 chars omitted]", "[1 chars omitted]d[1 chars omitted]"),
    ("[2,", `["[1 element omitted]",`),
    ("cde", "[3 chars omitted]"),
  )

  expect not root.allows(right.replace(part, wrong), 1)
}
