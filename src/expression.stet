// License expressions, what they mean, and how they're written.

// A license and its exception are one value, which the simplifier only ever moves or compares
// whole. So `GPL-2.0-only` and `GPL-2.0-only WITH Classpath-exception-2.0` are unrelated.
pub data License { id: Text, exception: Text? = none }

// How a group joins its operands.
pub table Joint | word: Str {
  all           | "AND"
  any           | "OR"
}

// No license line has an empty group, but the simplifier makes them on its way: an empty AND is
// always satisfied, and an empty OR never is. Operands are frozen so that many files can share
// them.
pub type Expression = license(License) | group(Joint, Frozen<List<Expression>>)

// Whether someone who accepts just the chosen licenses satisfies the expression.
pub spec fn holds(expression: Expression, chosen: SpecSet<License>) -> Bool {
  match expression {
    :license(license) => chosen.has(license)
    :group(:all, operands) => every operand in operands { holds(operand, chosen) }
    :group(:any, operands) => any operand in operands { holds(operand, chosen) }
  }
}

// What `holds` says of a group that has these operands.
pub spec fn holds_joined(joint: Joint, operands: [Expression], chosen: SpecSet<License>) -> Bool {
  match joint {
    :all => every operand in operands { holds(operand, chosen) }
    :any => any operand in operands { holds(operand, chosen) }
  }
}

// Whether every set of licenses that satisfies the premise satisfies the conclusion.
pub spec fn entails(premise: Expression, conclusion: Expression) -> Bool {
  every chosen: SpecSet<License> {
    if holds(premise, chosen) { holds(conclusion, chosen) }
  }
}

// Whether the expression has this license, with just this exception or with none.
pub spec fn mentions(expression: Expression, license: License) -> Bool {
  match expression {
    :license(own) => own == license
    :group(_, operands) => any operand in operands { mentions(operand, license) }
  }
}

pub spec fn license_list(expression: Expression) -> [License] {
  claim every license: License { result.has(license) == mentions(expression, license) }

  match expression {
    :license(license) => [license]
    :group(_, operands) => operands.flat_map(operand => license_list(operand))
  }
}

// Accepting more of an expression's licenses never stops it from being satisfied.
pub proof fn more_never_hurts(
  expression: Expression,
  fewer: SpecSet<License>,
  more: SpecSet<License>,
) {
  require every license: License {
    if mentions(expression, license) and fewer.has(license) { more.has(license) }
  }

  claim if holds(expression, fewer) { holds(expression, more) }

  if expression is :group(_, operands) {
    prove every operand in operands {
      if holds(operand, fewer) { holds(operand, more) }
    } by {
      more_never_hurts(operand, fewer, more)
    }
  }
}

// Whether each license in `part` is one that's in `sources`, with the same exception.
pub spec fn is_drawn_from(part: Expression, sources: [Expression]) -> Bool {
  every license: License {
    if mentions(part, license) {
      any source in sources { mentions(source, license) }
    }
  }
}

// Whether it's a license, or a choice of single licenses.
pub fn is_plain(term: Expression) -> Bool {
  claim if result {
    every chosen: SpecSet<License> {
      holds(term, chosen)
        == any license: License { mentions(term, license) and chosen.has(license) }
    }
  }

  :group(joint, options) = term else return true
  joint is :any and options.all(option => option is :license(_))
}

// A demand is one of the parts that a file's expression joins with AND.
pub spec fn demands_of(whole: Expression) -> [Expression] {
  claim every chosen: SpecSet<License> {
    holds_joined(:all, result, chosen) == holds(whole, chosen)
  }

  if whole is :group(:all, parts) { parts } else { [whole] }
}

// An expression only needs a term with no AND if one of its demands does.
pub proof fn one_demand_is_enough(whole: Expression, term: Expression) {
  require has_no_and(term), entails(whole, term)
  claim any demand in demands_of(whole) { entails(demand, term) }

  others = SpecSet.of(license_list(whole)).difference(SpecSet.of(license_list(term)))

  // This is the most that can be accepted without meeting the term, so some demand fails on it.
  prove not holds(term, others)
  if demands_of(whole).first_where(demand => not holds(demand, others)) is some(unmet) {
    prove every chosen: SpecSet<License> {
      if not holds(term, chosen) { not holds(unmet, chosen) }
    } by {
      more_never_hurts(unmet, chosen, others)
    }
  }
}

pub spec fn has_no_and(expression: Expression) -> Bool {
  claim if is_plain(expression) { result }
  claim if result {
    every chosen: SpecSet<License> {
      holds(expression, chosen)
        == any license: License { mentions(expression, license) and chosen.has(license) }
    }
  }

  :group(joint, options) = expression else return true
  joint is :any and every option in options { has_no_and(option) }
}

pub spec fn has_no_and_in_choice(expression: Expression) -> Bool {
  claim if has_plain_demands(expression) { result }

  :group(:all, parts) = expression else return has_no_and(expression)
  every part in parts { has_no_and_in_choice(part) }
}

// This is what's left of an expression with no AND inside a choice, once nested groups are merged.
pub spec fn has_plain_demands(expression: Expression) -> Bool {
  every demand in demands_of(expression) { is_plain(demand) }
}

// Joins the operands, without nesting a group in one of its own kind or making a group of one.
pub fn join(joint: Joint, operands: [Expression]) -> Expression {
  claim is_drawn_from(result, operands)
  claim every operand in operands { is_drawn_from(operand, [result]) }
  claim every chosen: SpecSet<License> {
    holds(result, chosen) == holds_joined(joint, operands, chosen)
  }

  claim if joint is :any and every operand in operands { is_plain(operand) } { is_plain(result) }
  claim if joint is :all and every operand in operands { has_plain_demands(operand) } {
    has_plain_demands(result)
  }

  flat = flatten(joint, operands)
  if flat.size == 1 { flat[0] } else { :group(joint, Frozen.of(flat)) }
}

// Replaces each operand that's a group of this kind with its own operands.
pub fn flatten(joint: Joint, operands: [Expression]) -> List<Expression> {
  claim every part in result { is_drawn_from(part, operands) }
  claim every operand in operands { is_drawn_from(operand, result) }
  claim if joint is :all {
    every part in result {
      any operand in operands { entails(operand, part) }
    }
  }

  claim every chosen: SpecSet<License> {
    holds_joined(joint, result, chosen) == holds_joined(joint, operands, chosen)
  }

  claim if joint is :any and every operand in operands { is_plain(operand) } {
    every part in result { part is :license(_) }
  }

  claim if joint is :all and every operand in operands { has_plain_demands(operand) } {
    every part in result { is_plain(part) }
  }

  var flat = List<Expression>()
  for operand in operands { flat.append(operand.split(joint)) }

  flat
}

// Returns the operands of a group of this kind, and anything else as its own only operand.
pub fn Expression.split(self, joint: Joint) -> List<Expression> {
  claim every part in result { is_drawn_from(part, [self]) }
  claim is_drawn_from(self, result)
  claim every chosen: SpecSet<License> {
    holds_joined(joint, result, chosen) == holds(self, chosen)
  }

  if self is :group(kind, operands) and kind == joint { operands } else { [self] }
}

// Counts a license each time that it appears.
pub fn Expression.license_count(self) -> Int {
  match self {
    :license(_) => 1
    :group(_, operands) => operands.sum(operand => operand.license_count())
  }
}

// Writes the expression in SPDX's syntax. Every inner group gets parentheses, so that a reader
// needn't know which operator binds tighter.
pub fn Expression.spdx(self) -> Text {
  match self {
    :license(license) => license.spdx()
    :group(joint, operands) => operands.map(operand => operand.as_operand()).join(" {joint.word} ")
  }
}

fn Expression.as_operand(self) -> Text {
  if self is :group(_, _) { "({@spdx()})" } else { @spdx() }
}

fn License.spdx(self) -> Text {
  if @exception is some(exception) { "{@id} WITH {exception}" } else { @id }
}
