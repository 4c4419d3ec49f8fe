// A record as it was logged, with nothing left out. Only proofs use this, to say what a trimmed
// record has to agree with.
import ./excerpt { Spelling }
import ./lexer { Kind, Token }
import ./ranking { Rank, protected_rank }

pub spec type Original = block(Verbatim) | text(Spelling) | branch(is_object: Bool, List<Member>)

// A field or an element. `label` is a field's quoted name and its colon.
pub spec data Member { label: List<u8>, value: Original }

pub spec fn Original.has_protected(self) -> Bool {
  match self {
    :block(verbatim) => verbatim.rank == protected_rank
    :text(_) => false  // A protected string is a block.
    :branch(_, members) => any member in members { member.value.has_protected() }
  }
}

// Says whether `field` is a protected value in here, after its label if it has one.
pub spec fn Original.protects(self, label: [u8], field: [u8]) -> Bool {
  claim if result { @has_protected() }

  match self {
    :block(verbatim) => verbatim.rank == protected_rank and field == label + verbatim.json
    :text(_) => false
    :branch(_, members) => any member in members { member.value.protects(member.label, field) }
  }
}

// A value that's kept whole or not at all. `tokens` are those after its first.
pub spec data Verbatim { kind: Kind, rank: Rank, json: List<u8>, tokens: List<Token> = [] }

pub spec fn Verbatim.followed_by(self, token: Token, bytes: [u8]) -> Verbatim {
  Verbatim { ..self, json: @json + bytes, tokens: @tokens + [token] }
}

// How many things are open after these tokens, inside the value that they belong to.
pub spec fn nesting(tokens: [Token]) -> Int {
  tokens.count(token => token is :begin(_)) - tokens.count(token => token is :end)
}

// How many characters, elements or fields a value has, leaving out those of anything inside it.
pub spec fn own_count(tokens: [Token]) -> Int {
  last = tokens.last() else return 0
  earlier = tokens[..tokens.size - 1]
  if nesting(earlier) != 0 { return own_count(earlier) }

  own_count(earlier) + match last {
    :begin(:object | :array | :text | :scalar) => 1
    :content(characters) => characters
    :begin(:name) | :end | :separator => 0
  }
}
