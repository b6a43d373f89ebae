// Removes the repeated and absorbed parts of an expression.
//
// There's one rule. Within an AND, each operand may take the others to be true, and within an OR
// it may take them to be false, so any part of it that this settles can go. Nothing is multiplied
// out or factored, so an expression never grows, and its choices stay as their authors wrote them.

import ./expression {
  Expression, Joint, License, demands_of, entails, flatten, has_no_and, has_no_and_in_choice,
  has_plain_demands, holds, holds_joined, is_drawn_from, is_plain, join, one_demand_is_enough,
}

pub fn simplify(original: Expression) -> Expression {
  claim is_drawn_from(result, [original])
  claim every chosen: SpecSet<License> { holds(result, chosen) == holds(original, chosen) }
  claim if has_no_and(original) { is_plain(result) }
  claim if has_no_and_in_choice(original) { has_plain_demands(result) }

  :group(joint, children) = original else return original
  var operands = children.map(child => simplify(child))
  loop {
    invariant every operand in operands { is_drawn_from(operand, [original]) }
    invariant every chosen: SpecSet<License> {
      holds_joined(joint, operands, chosen) == holds(original, chosen)
    }

    invariant if has_no_and(original) {
      every operand in operands { is_plain(operand) }
    }

    invariant if has_no_and_in_choice(original) {
      every operand in operands { has_plain_demands(operand) }
    }

    operands = flatten(joint, operands).sorted_by(sort_key)

    // `absorb` would remove these too, but it compares every pair.
    operands.dedup()
    if not absorb(edit operands, joint) { return join(joint, operands) }
  }
}

// Sorting by this puts shorter expressions first, and the rest in alphabetical order.
pub fn sort_key(operand: Expression) -> (Int, Text, Text) {
  text = operand.spdx()
  (operand.license_count(), text.lower_ascii(), text)
}

// Shortens each operand by what the others settle, and returns whether any changed. Operands keep
// their positions, and one that's wholly absorbed becomes an empty group.
pub fn absorb(edit operands: List<Expression>, joint: Joint) -> Bool {
  claim operands.size == (old operands).size
  claim every at in 0..operands.size { is_drawn_from(operands[at], [(old operands)[at]]) }
  claim if joint is :all {
    every at in 0..operands.size { entails((old operands)[at], operands[at]) }
  }

  claim every chosen: SpecSet<License> {
    holds_joined(joint, operands, chosen) == holds_joined(joint, old operands, chosen)
  }

  claim every at in 0..operands.size { stays_plain((old operands)[at], operands[at], joint) }

  var has_changed = false

  // If either of two operands could go, this order removes the later one, which is the longer.
  for target in reverse 0..operands.size {
    spec before = operands[target]
    var is_shorter = false
    for other in 0..operands.size {
      invariant every at in 0..operands.size {
        (at == target and is_shorter) or stays_plain((old operands)[at], operands[at], joint)
      }

      invariant gains_no_and_in_choice(before, operands[target], joint)

      if other == target or not overlaps(operands[target], operands[other], joint) { continue }
      operands[target] = without_overlap(operands[target], operands[other], joint)
      is_shorter = true
    }

    // This compares every pair of the operand's own parts, so it isn't done for each sibling.
    if is_shorter {
      operands[target] = simplify(operands[target])
      has_changed = true
    }
  }

  has_changed
}

// Whether the sibling settles any part of the operand.
fn overlaps(operand: Expression, sibling: Expression, joint: Joint) -> Bool {
  if operand is :group(kind, parts) {
    // This is what a settled part is replaced by, so there's nothing left to do.
    if kind == joint and parts.is_empty() { return false }
    if parts.any(part => overlaps(part, sibling, joint)) { return true }
  }

  settles(sibling, operand, joint)
}

fn without_overlap(operand: Expression, sibling: Expression, joint: Joint) -> Expression {
  claim is_drawn_from(result, [operand])
  claim if joint is :all { entails(operand, result) }
  claim gains_no_and_in_choice(operand, result, joint)
  claim if joint is :all and has_no_and(operand) and not entails(sibling, operand) {
    has_no_and(result)
  }

  claim every chosen: SpecSet<License> {
    if holds(sibling, chosen) == (joint is :all) { holds(result, chosen) == holds(operand, chosen) }
  }

  if settles(sibling, operand, joint) { return :group(joint, Frozen.of([])) }
  :group(kind, parts) = operand else return operand
  :group(kind, Frozen.of(parts.map(part => without_overlap(part, sibling, joint))))
}

// Whether `sibling` joined with `part` means no more than `sibling` does.
fn settles(sibling: Expression, part: Expression, joint: Joint) -> Bool {
  match joint {
    :all => implies(sibling, part)
    :any => implies(part, sibling)
  }
}

// Returns true only if whatever satisfies the premise satisfies the conclusion. It finds every such
// case if the premise is an OR of ANDs, or the conclusion is an AND of ORs. Finding all the others
// is coNP-hard, so that a short header could stall a release.
pub fn implies(premise: Expression, conclusion: Expression) -> Bool {
  claim if result { entails(premise, conclusion) }
  claim if has_no_and(conclusion) and entails(premise, conclusion) { result }

  if conclusion is :group(:all, needs) { return needs.all(need => implies(premise, need)) }

  prove if has_no_and(conclusion) and entails(premise, conclusion) {
    any demand in demands_of(premise) { entails(demand, conclusion) }
  } by {
    one_demand_is_enough(premise, conclusion)
  }

  match premise {
    :license(_) => follows_from(premise, conclusion)
    :group(:any, options) => options.all(option => implies(option, conclusion))
    :group(:all, facts) =>
      follows_from(premise, conclusion) or facts.any(fact => implies(fact, conclusion))
  }
}

// Whether the conclusion can be put together from the premise, or from the operands of its AND.
// Calling `implies` from here would find a little more, but would take exponential time.
fn follows_from(premise: Expression, conclusion: Expression) -> Bool {
  claim if result { entails(premise, conclusion) }
  claim if premise is :license(own) and holds(conclusion, SpecSet.of([own])) { result }

  if premise == conclusion { return true }
  if premise is :group(:all, facts) and facts.has(conclusion) { return true }

  match conclusion {
    :license(_) => false
    :group(:all, needs) => needs.all(need => follows_from(premise, need))
    :group(:any, options) => options.any(option => follows_from(premise, option))
  }
}

// These two compare an operand of a group that has this joint with what it has been shortened to.

spec fn gains_no_and_in_choice(before: Expression, after: Expression, joint: Joint) -> Bool {
  match joint {
    :all => if has_no_and_in_choice(before) { has_no_and_in_choice(after) }
    :any => if has_no_and(before) { has_no_and(after) }
  }
}

spec fn stays_plain(before: Expression, after: Expression, joint: Joint) -> Bool {
  match joint {
    :all => if has_plain_demands(before) { has_plain_demands(after) }
    :any => if is_plain(before) { is_plain(after) }
  }
}
