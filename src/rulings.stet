// Decides what applies to each file: an override, its header or a fallback.

import ./declarations { Rule }
import ./expression { Expression }
import ./header { Reading }
import ./mistakes { Mistake }
import ./parser { Unknown }
import ./simplify { simplify }

// What applies to a file. It has the header's flags and mistakes only if that's the header.
pub data Ruling {
  origin: Origin,
  expression: Expression,
  unknowns: List<Unknown> = [],
  mistakes: List<Mistake> = [],
}

// Where a file's expression came from. A declaration is given by its position in the caller's list.
pub type Origin = header | fallback(Size) | overridden(Overridden)

pub data Overridden { declaration: Size, header: Outcome }

// What a header gave: its simplified expression, or else all of its mistakes.
pub type Outcome = expression(Text) | mistakes(List<Mistake>)

pub fn ruling_for(name: [u8], take own: Reading, rules: [Rule]) -> Ruling {
  if last_match(rules, name, is_override: true) is some(at) {
    origin: Origin = :overridden(Overridden { declaration: at, header: outcome_of(own) })
    return Ruling { origin, expression: rules[at].parsed.expression }
  }

  if not own.has_license_line and last_match(rules, name, is_override: false) is some(at) {
    return Ruling { origin: :fallback(at), expression: rules[at].parsed.expression }
  }

  Ruling {
    origin: :header,
    expression: own.expression,
    unknowns: own.unknowns,
    mistakes: own.mistakes,
  }
}

fn last_match(rules: [Rule], name: [u8], is_override: Bool) -> Size? {
  rules.find_last_where(rule => rule.is_override == is_override and rule.pattern.matches(name))
}

fn outcome_of(own: Reading) -> Outcome {
  if own.mistakes.is_empty() {
    :expression(simplify(own.expression).spdx())
  } else {
    :mistakes(own.mistakes)
  }
}

pub fn Origin.declaration(self) -> Size? {
  match self {
    :header => none
    :fallback(at) => at
    :overridden(overridden) => overridden.declaration
  }
}

// The positions, in rising order, of the declarations that applied to no file.
pub fn unused_rules(rules: [Rule], rulings: [Ruling]) -> List<Size> {
  used = Set.of(rulings.filter_map(ruling => ruling.origin.declaration()))
  var unused = List<Size>()
  for at in 0..rules.size {
    if not used.has(at) { unused.push(at) }
  }

  unused
}
