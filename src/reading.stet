// A plain version of Builder, which keeps everything. Only proofs use it, to say which original a
// record's tokens stand for.
import ./excerpt { Spelling }
import ./lexer { Token }
import ./original { Member, Original, Verbatim, nesting }
import ./ranking { Rank, protected_rank }

// `label` is that of the child that's being read.
pub spec data Opened { is_object: Bool, members: List<Member> = [], label: List<u8> = [] }
pub spec type Leaf = name(List<u8>) | text(Spelling) | block(Verbatim)
pub spec data Reading { branches: List<Opened> = [], leaf: Leaf? = none, root: Original? = none }

// If the token begins a value, `rank` is that value's rank.
pub spec fn Reading.after(self, token: Token, bytes: [u8], rank: Rank) -> Reading {
  if @leaf is some(leaf) { return @after_in_leaf(leaf, token, bytes) }

  match token {
    :begin(:name) => Reading { ..self, leaf: :name(bytes) }
    :begin(:text) if rank != protected_rank => Reading { ..self, leaf: :text(Spelling {}) }
    :begin(kind)
      if kind is :object | :array and rank != protected_rank and @branches.size != 32 => Reading {
        ..self,
        branches: @branches + [Opened { is_object: kind == :object }],
      }
    :begin(kind) => Reading { ..self, leaf: :block(Verbatim { kind, rank, json: bytes }) }
    :end => {
      last = @branches.last() else return self
      outer = Reading { ..self, branches: @branches[..@branches.size - 1] }
      outer.with_value(:branch(last.is_object, last.members))
    }
    :separator | :content(_) => self
  }
}

spec fn Reading.after_in_leaf(self, leaf: Leaf, token: Token, bytes: [u8]) -> Reading {
  match leaf {
    :name(label) => @with_leaf(:name(label + bytes), token is :end)
    :text(spelling) => match token {
      :content(count) => @with_leaf(:text(spelling.followed_by(bytes, count)), false)
      else => @with_leaf(leaf, token is :end)
    }
    :block(block) =>
      @with_leaf(:block(block.followed_by(token, bytes)), nesting(block.tokens + [token]) == -1)
  }
}

pub spec fn Reading.with_leaf(self, leaf: Leaf, has_ended: Bool) -> Reading {
  if not has_ended { return Reading { ..self, leaf } }

  outer = Reading { ..self, leaf: none }
  match leaf {
    :name(label) => {
      last = @branches.last() else return outer
      outer.with_last(Opened { ..last, label: label + ":" })
    }
    :text(spelling) => outer.with_value(:text(spelling))
    :block(block) => outer.with_value(:block(block))
  }
}

pub spec fn Reading.with_value(self, value: Original) -> Reading {
  last = @branches.last() else return Reading { ..self, root: value }
  @with_last(Opened {
    ..last,
    members: last.members + [Member { label: last.label, value }],
    label: [],
  })
}

spec fn Reading.with_last(self, last: Opened) -> Reading {
  require @branches.size > 0

  Reading { ..self, branches: @branches.with_item_at(@branches.size - 1, last) }
}
