// Works out each value's rank from its path, a name at a time as the record is read.
import ./characters
import ./field_path { FieldPath, Step }

// Lower ranks are worth more. The ranked paths have 2, 4 and so on, and unlisted fields come after
// them. The odd number before each is for the parts of that rank that `--keep` makes wanted. Other
// modules only rely on their order, and go from one to another by the functions below.
//
// With a wider type, a Child would take over 128 bytes, and be much slower to move.
pub type Rank = u32
pub const protected_rank: Rank = 0

pub fn is_wanted(rank: Rank) -> Bool { rank % 2 == 1 }

// Returns the rank that something of this rank has once it's wanted.
pub fn wanted(rank: Rank) -> Rank {
  claim (result == protected_rank) == (rank == protected_rank)

  if rank == protected_rank or is_wanted(rank) { rank } else { rank - 1 }
}

// Undoes `wanted`.
pub fn unwanted(rank: Rank) -> Rank {
  if is_wanted(rank) { rank + 1 } else { rank }
}

// Returns the worst of the ranks that are better than this one, which mustn't be protected.
pub fn previous_rank(rank: Rank) -> Rank { rank - 1 }

// Returns the best of the ranks that are worse than this one, with or without the wanted ones.
pub fn next_rank(rank: Rank, with_wanted: Bool) -> Rank {
  if with_wanted or is_wanted(rank) { rank + 1 } else { rank + 2 }
}

type Rule { path: FieldPath, rank: Rank }

pub type Ranking {
  rules: List<Rule>,  // Of the ranks that match at the same depth, the first wins.
  pub readonly last_rank: Rank,
  longest_name: Int,
}

pub fn Ranking.new(protected: [FieldPath], ranked: [FieldPath]) -> Ranking {
  claim every path in protected { result.has_protected_path(path) }

  var rules = protected.map(path => Rule { path, rank: protected_rank })
  for index, path in ranked { rules.push(Rule { path, rank: u32(2 * (index + 1)) }) }
  rules.sort_by(rule => rule.path.count(step => step == :any_name))

  var longest_name = 0
  for rule in rules {
    for step in rule.path {
      if step is :name(name) { longest_name = max(longest_name, name.size) }
    }
  }

  Ranking { rules, last_rank: u32(2 * (ranked.size + 1)), longest_name }
}

// A rule whose first `matched` steps lead to a place.
type PartialMatch { rule: Size, matched: Size }

// Where a value is in its record: its rank, and the rules that may yet match something inside it.
pub type Place { pub readonly rank: Rank, partial_matches: List<PartialMatch> = [] }

pub spec fn Ranking.has_protected_path(self, path: [Step]) -> Bool {
  any rule in @rules { rule.rank == protected_rank and rule.path == path }
}

// Says whether the value that these steps lead to from here is protected. The claims below follow
// a protected path from the root to its end, where there are no steps left.
pub spec fn Ranking.protects(self, place: Place, steps: [Step]) -> Bool {
  place.rank == protected_rank or any partial in place.partial_matches {
    @rules.get(partial.rule) is some(rule)
      and rule.rank == protected_rank
      and partial.matched < rule.path.size
      and rule.path[partial.matched..] == steps
  }
}

spec fn starts_with_name(steps: [Step], name: [u8]?) -> Bool {
  first = steps.first() else return false
  match first {
    :any_name => true
    :name(wanted) => name == wanted.bytes
  }
}

pub fn Ranking.root(self) -> Place {
  claim every path: List<Step> {
    if @has_protected_path(path) { @protects(result, path) }
  }

  partial_matches = List.filled_by(@rules.size, rule => PartialMatch { rule, matched: 0 })
  Place { rank: @last_rank, partial_matches }
}

// Takes one step from `place`. Only a * matches a name that's none.
fn Ranking.step(self, place: Place, name: [u8]?) -> Place {
  claim if place.rank == protected_rank { result.rank == protected_rank }
  claim every steps: List<Step> {
    if @protects(place, steps) and starts_with_name(steps, name) { @protects(result, steps[1..]) }
  }

  if place.rank == protected_rank { return Place { rank: protected_rank } }

  var rank: Rank? = none, partial_matches = List<PartialMatch>()
  for partial in place.partial_matches {
    rule = @rules[partial.rule]
    if rule.path[partial.matched] is :name(wanted) and name != wanted.bytes { continue }

    if partial.matched + 1 < rule.path.size {
      partial_matches.push(PartialMatch { ..partial, matched: partial.matched + 1 })
    } else if rule.rank == protected_rank {
      return Place { rank: protected_rank }
    } else if rank is none {
      rank = rule.rank
    }
  }

  Place { rank: rank else place.rank, partial_matches }
}

// Returns the place of an array's elements. A path can pass over the array, or name them with a *.
pub fn Ranking.elements_of(self, array: Place) -> Place {
  claim every steps: List<Step> {
    if @protects(array, steps) { @protects(result, steps) }
  }

  claim every steps: List<Step> {
    if @protects(array, steps) and starts_with_name(steps, none) { @protects(result, steps[1..]) }
  }

  @step(array, none).with_matches_of(array)
}

// Keeps this place's rank, and follows the other's paths as well as its own.
fn Place.with_matches_of(take self, other: Place) -> Place {
  claim result.rank == old @rank
  claim result.rank == protected_rank
    or every partial in old @partial_matches + other.partial_matches {
      result.partial_matches.has(partial)
    }

  if @rank == protected_rank { return self }

  for partial in other.partial_matches { @partial_matches.push_unique(partial) }
  @partial_matches.sort_by(partial => partial.rule)
  self
}

// Returns the best rank that a value here, or anything inside it, could have.
pub fn Ranking.best_rank_within(self, place: Place) -> Rank {
  claim result <= place.rank
  claim every partial in place.partial_matches {
    if @rules.get(partial.rule) is some(rule) { result <= rule.rank }
  }

  claim every steps: List<Step> {
    if @protects(place, steps) { result == protected_rank }
  }

  var best = place.rank
  for partial in place.partial_matches { best = min(best, @rules[partial.rule].rank) }
  best
}

// Follows a field's name as it arrives. A dot in it is a step down, so that a path means the same
// for {"a.b": 1} as for {"a": {"b": 1}}.
pub type NameMatcher { place: Place, name: List<u8> = [] }

pub fn NameMatcher.new(take object: Place) -> NameMatcher { NameMatcher { place: object } }

// Takes whole characters, as they're written in the JSON.
pub fn NameMatcher.add(edit self, text: [u8], ranking: Ranking) {
  if @place.partial_matches.is_empty() { return }

  for byte in characters.decode(text) {
    if byte == '.' {
      @place = ranking.step(@place, @name[..])
      @name.clear()
    } else if @name.size <= ranking.longest_name {
      @name.push(byte)  // One byte more than the longest name is enough to match none of them.
    }
  }
}

// Returns the place of the field. `object` is the place that the matcher began at.
pub fn NameMatcher.finish(self, object: Place, ranking: Ranking) -> Place {
  // A star stands for the whole name, whatever was in it.
  claim every steps: List<Step> {
    if ranking.protects(object, steps) and starts_with_name(steps, none) {
      ranking.protects(result, steps[1..])
    }
  }

  after_star = ranking.step(object, none)
  if after_star.rank == protected_rank { return after_star }

  // A ranked path that ends in this star has matched the name's first part already, and mustn't
  // override one that names a later part. So only the paths that go on are taken from it.
  ranking.step(@place, @name[..]).with_matches_of(after_star)
}
