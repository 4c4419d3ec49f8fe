import ./helpers { object, outcome_of, policy_of, quoted, shrunk }

// `route` has the names that lead to a value, with spaces between them and [] for an array.
fn rank_at(route: Str, protect: Str = "", rank: Str = "") -> Rank {
  ranking = policy_of(1, protect, rank).ranking
  var place = ranking.root()
  for name in route.words() {
    if name == "[]" {
      place = ranking.elements_of(place)
    } else {
      var matcher = NameMatcher.new(place)
      matcher.add(name, ranking)
      place = matcher.finish(place, ranking)
    }
  }

  place.rank
}

test "fields are ranked in the order given, and unlisted ones come last" {
  expect rank_at("a", rank: "a,b") == 2
  expect rank_at("b", rank: "a,b") == 4
  expect rank_at(each("c", "ab", "c a"), rank: "a,b") == 6
}

test "a rank is inherited until a deeper path overrides it" {
  expect rank_at("a c [] d", rank: "a,x,a.b") == 2
  expect rank_at("a b c", rank: "a,x,a.b") == 6
}

test "a name beats a star, so a star can stand for everything else" {
  expect rank_at("other", rank: "error,*,body") == 4
  expect rank_at("body", rank: "error,*,body") == 6
}

test "protection covers all that's inside, and beats any rank" {
  expect rank_at(each("a", "a b", "a [] b", "a.b"), protect: "*", rank: "a,a.b") == protected_rank
}

test "a path goes through arrays, with or without a star" {
  expect rank_at(each("a [] b", "[] a [] [] b"), protect: each("a.b", "a.*.b")) == protected_rank
  expect rank_at("a [] c", protect: each("a.b", "a.*.b")) == 2
}

test "inside an array too, a name beats a star and protection beats a rank" {
  expect rank_at("a [] b", rank: "a.*.b,a.b") == 4
  expect rank_at("a [] b", protect: "a.b", rank: "a.*.b") == protected_rank
}

test "a path matches however the names are spelled" {
  expect rank_at(each("a.é c", "a é.c", `\u0061\u002e\u00E9.c`), protect: "a.é.c") == protected_rank
  expect rank_at("x".repeat(999) + ".id", protect: "*.id") == protected_rank
  expect rank_at("id".repeat(999), protect: "id") == 2
}

test "a star for a whole dotted name doesn't beat a path that names a part of it" {
  expect rank_at(each("error.code", "error code"), rank: "error,*") == 2
  expect rank_at(each("a.b id", "a b id"), rank: "*.id,a.b.id") == 4
}

// There are thousands of ways to match these stars to those arrays.
test "a place remembers each step of a path at most once" {
  ranking = policy_of(1, rank: "*.*.*.*.a").ranking
  var place = ranking.root()
  for _ in 0..32 { place = ranking.elements_of(place) }
  expect place.partial_matches.size == 5
}

test "a star stands for a name that has dots in it, such as a host's" {
  status = quoted("s", 100)
  host = object([("status", status), ("log", quoted("x", 500))])
  input = object([("hosts", object([(each("cache", "db.example.com", "10.0.0.1"), host)]))])
  expect shrunk(input, 200, protect: "hosts.*.status").contains(status)
  expect shrunk(input, 200, rank: "hosts.*.status").contains(status)
  expect outcome_of(input, 100, protect: "hosts.*.status") == :rejected(:protected_too_large)
}
