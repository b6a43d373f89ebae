// Decides what applies to each file: an override, its header or a fallback.

import ./cache { Cache }
import ./declarations { CheckedDeclaration }
import ./expression { Expression, License, mentions }
import ./header { Reading, flags_all_in, is_flag_in, is_spelled_in }
import ./identifiers { Table }
import ./lines { Line }
import ./mistakes { Mistake }
import ./parser { Unknown }
import ./simplify { simplify }

// What applies to a file. It has the header's flags and mistakes only if that's the header.
pub data Ruling {
  origin: Origin,
  expression: Expression,
  unknowns: List<Unknown> = [],
  mistakes: List<Mistake> = [],
}

// Where a file's expression came from. A declaration is given by its position in the caller's list.
pub type Origin = header | fallback(Size) | overridden(Overridden)

pub data Overridden { declaration: Size, header: Outcome }

// What a header gave: its simplified expression, or else all of its mistakes.
pub type Outcome = expression(Text) | mistakes(List<Mistake>)

pub fn ruling_for(
  name: [u8],
  take own: Reading,
  declarations: [CheckedDeclaration],
  edit cache: Cache,
) -> Ruling {
  claim result.is_for(name, own, declarations)

  if last_match(declarations, name, is_override: true) is some(at) {
    origin: Origin =
      :overridden(Overridden { declaration: at, header: outcome_of(own, edit cache) })
    return Ruling { origin, expression: declarations[at].parsed.expression }
  }

  if not own.has_license_line and last_match(declarations, name, is_override: false) is some(at) {
    return Ruling { origin: :fallback(at), expression: declarations[at].parsed.expression }
  }

  Ruling {
    origin: :header,
    expression: own.expression,
    unknowns: own.unknowns,
    mistakes: own.mistakes,
  }
}

// Each origin has conditions that rule out the others.
pub spec fn Ruling.is_for(
  self,
  name: [u8],
  own: Reading,
  declarations: [CheckedDeclaration],
) -> Bool {
  // This would catch a slip in those conditions. What a license line says, right or wrong, has to
  // either apply or be reported as overridden.
  claim if result and @origin is :overridden(overridden) {
    overridden.header.is_of(own)
  } else if result and own.has_license_line {
    says_all_of(self, own)
  }

  match @origin {
    :overridden(overridden) => is_last_match(overridden.declaration, declarations, name, true)
      and says_just(self, declarations[overridden.declaration])
      and overridden.header.is_of(own)
    :fallback(at) => none_match(declarations, name, true)
      and not own.has_license_line
      and is_last_match(at, declarations, name, false)
      and says_just(self, declarations[at])
    :header => none_match(declarations, name, true)
      and (own.has_license_line or none_match(declarations, name, false))
      and says_all_of(self, own)
  }
}

fn last_match(declarations: [CheckedDeclaration], name: [u8], is_override: Bool) -> Size? {
  claim if result is some(at) {
    is_last_match(at, declarations, name, is_override)
  } else {
    none_match(declarations, name, is_override)
  }

  declarations.find_last_where(
    declaration => declaration.is_override == is_override and declaration.pattern.matches(name)
  )
}

fn outcome_of(own: Reading, edit cache: Cache) -> Outcome {
  claim result.is_of(own)

  if own.mistakes.is_empty() {
    :expression(cache.simplified(own.expression).text.value)
  } else {
    :mistakes(own.mistakes)
  }
}

pub fn Origin.declaration(self) -> Size? {
  match self {
    :header => none
    :fallback(at) => at
    :overridden(overridden) => overridden.declaration
  }
}

// The positions, in rising order, of the declarations that applied to no file.
pub fn unused_declarations(declarations: [CheckedDeclaration], rulings: [Ruling]) -> List<Size> {
  claim every at: Size {
    result.has(at)
      == (at < declarations.size and every ruling in rulings { ruling.origin.declaration() != at })
  }

  used = Set.of(rulings.filter_map(ruling => ruling.origin.declaration()))
  var unused = List<Size>()
  for at in 0..declarations.size {
    if not used.has(at) { unused.push(at) }
  }

  unused
}

// Whether each of its licenses is spelled at its origin, and its flags are of just the unknown
// names in the header's own lines, unless those are overridden.
pub spec fn Ruling.is_faithful(
  self,
  own_lines: [Line],
  declarations: [CheckedDeclaration],
  entries: Table,
) -> Bool {
  (every flag in @unknowns { @origin is :header and is_flag_in(flag, own_lines, entries) })
    and (@origin is :overridden(_)
      or not @mistakes.is_empty()
      or flags_all_in(@unknowns, own_lines, entries))
    and every license: License {
      if mentions(@expression, license) {
        is_spelled_by(license, @origin, own_lines, declarations, entries)
      }
    }
}

// Whether the license is spelled where a file's expression came from.
pub spec fn is_spelled_by(
  license: License,
  origin: Origin,
  own_lines: [Line],
  declarations: [CheckedDeclaration],
  entries: Table,
) -> Bool {
  match origin {
    :header => is_spelled_in(license, own_lines, entries)
    :fallback(at) | :overridden(Overridden { declaration: at, .. }) => declarations.get(at)
        is some(declaration)
      and is_spelled_in(license, [declaration.line], entries)
  }
}

spec fn Outcome.is_of(self, own: Reading) -> Bool {
  match self {
    :expression(text) => own.mistakes.is_empty() and text == simplify(own.expression).spdx()
    :mistakes(found) => not found.is_empty() and found == own.mistakes
  }
}

spec fn says_just(ruling: Ruling, declaration: CheckedDeclaration) -> Bool {
  ruling == Ruling { origin: ruling.origin, expression: declaration.parsed.expression }
}

spec fn says_all_of(ruling: Ruling, own: Reading) -> Bool {
  ruling.expression == own.expression
    and ruling.unknowns == own.unknowns
    and ruling.mistakes == own.mistakes
}

spec fn is_last_match(
  at: Int,
  declarations: [CheckedDeclaration],
  name: [u8],
  is_override: Bool,
) -> Bool {
  0 <= at < declarations.size
    and is_match(declarations[at], name, is_override)
    and every later in at + 1..declarations.size {
      not is_match(declarations[later], name, is_override)
    }
}

spec fn none_match(declarations: [CheckedDeclaration], name: [u8], is_override: Bool) -> Bool {
  every declaration in declarations { not is_match(declaration, name, is_override) }
}

spec fn is_match(declaration: CheckedDeclaration, name: [u8], is_override: Bool) -> Bool {
  declaration.is_override == is_override and declaration.pattern.describes(name)
}
