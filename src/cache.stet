// Simplifies and writes each different expression only once, however many files have it.

import ./expression { Expression }
import ./simplify { simplify }

// A simplified expression, and how it's written.
pub data Simplified { expression: Expression, text: Frozen<Text> }

pub type Cache { known: Map<Expression, Simplified> }
  claim every original, simplified in @known { simplified.is_of(original) }

pub fn Cache.new() -> Cache { Cache { known: Map() } }

pub fn Cache.simplified(edit self, original: Expression) -> Simplified {
  claim result.is_of(original)

  if @known.get(original) is some(found) { return found }

  expression = simplify(original)
  simplified = Simplified { expression, text: Frozen.of(expression.spdx()) }
  @known[original] = simplified
  simplified
}

pub fn simplify_all(originals: [Expression]) -> List<Simplified> {
  claim result.size == originals.size
  claim every at, original in originals { result[at].is_of(original) }

  var cache = Cache.new(), found = List<Simplified>()
  for original in originals { found.push(cache.simplified(original)) }

  found
}

pub spec fn Simplified.is_of(self, original: Expression) -> Bool {
  (simplify(original) returns _)
    and @expression == simplify(original)
    and (@expression.spdx() returns _)
    and @text.value == @expression.spdx()
}
