// Decides whether a file's expression can be satisfied without a term.
//
// The simplifier may miss an implication, which only leaves a redundant part. Missing one here
// would leave a file off a term's list, so this is exact, and gives up if that would take too long.

import ./expression {
  Expression, Joint, License, entails, holds, is_plain, join, license_list, mentions,
  more_never_hurts,
}
import ./simplify { implies }

// How many uses of a license one search may visit. The problem is coNP-hard, so with no limit a
// header of a few kilobytes could stall a release.
pub const max_effort = 1_000_000

// Whether whatever satisfies the premise satisfies the term.
data Question { premise: Expression, term: Expression }

// Returns none if it gave up. `term_licenses` is passed in because each term meets many premises.
pub fn needs(
  premise: Expression,
  term: Expression,
  term_licenses: Set<License>,
  limit: Int = max_effort,
) -> Bool? {
  proved require every license: License { term_licenses.has(license) == mentions(term, license) }
  claim if result is some(answer) { answer == entails(premise, term) }
  claim if is_plain(term) { result is not none }

  spec others =
    amended(SpecSet.of(license_list(premise) + license_list(term)), term_licenses, false)
  prove accepts_the_rest(others, term_licenses, premise)
    and accepts_the_rest(others, term_licenses, term)
  if is_met_without(premise, term_licenses) and not is_met_without(term, term_licenses) {
    return false
  }

  if is_plain(term) or implies(premise, term) { return true }
  search(Question { premise, term }, limit)
}

pub fn licenses_in(whole: Expression) -> Set<License> {
  claim every license: License { result.has(license) == mentions(whole, license) }

  var found = Set<License>()
  add_licenses(whole, edit found)
  found
}

fn add_licenses(whole: Expression, edit found: Set<License>) {
  claim every license: License {
    found.has(license) == ((old found).has(license) or mentions(whole, license))
  }

  match whole {
    :license(license) => found.add(license)
    :group(_, parts) => for part in parts { add_licenses(part, edit found) }
  }
}

// Whether someone who accepts every other license satisfies the expression.
fn is_met_without(whole: Expression, refused: Set<License>) -> Bool {
  claim every chosen: SpecSet<License> {
    if accepts_the_rest(chosen, refused, whole) { result == holds(whole, chosen) }
  }

  claim every chosen: SpecSet<License> {
    if holds(whole, chosen)
        and every license: License { not (refused.has(license) and chosen.has(license)) } {
      result
    }
  }

  match whole {
    :license(license) => not refused.has(license)
    :group(:all, parts) => parts.all(part => is_met_without(part, refused))
    :group(:any, parts) => parts.any(part => is_met_without(part, refused))
  }
}

fn search(first: Question, limit: Int) -> Bool? {
  claim if result is some(answer) { answer == is_yes(first) }

  var pending: List<Question> = [first], effort = 0
  while pending.pop() is some(question) {
    invariant is_yes(first) == every open in pending { is_yes(open) }

    effort += question.premise.license_count() + question.term.license_count()
    if effort > limit { return none }
    pending.append(smaller_questions(question) else return false)
  }

  true
}

// Returns questions whose answers are all yes just when this one's is, or none if it's plainly no.
fn smaller_questions(question: Question) -> List<Question>? {
  claim is_yes(question) == (result is some(smaller) and every part in smaller { is_yes(part) })

  Question { premise, term } = question
  if term is :group(:all, parts) { return parts.map(part => Question { premise, term: part }) }
  if premise is :group(:any, parts) { return parts.map(part => Question { premise: part, term }) }

  in_premise = licenses_in(premise)
  in_term = licenses_in(term)
  if in_premise != in_term {
    return [narrowed(question, in_premise.difference(in_term), in_term.difference(in_premise))]
  }

  if in_term.keys().first() is some(license) { return both_ways(question, license) }

  // Neither has any license, so any one set decides.
  spec nothing = SpecSet<License>()
  prove accepts_the_rest(nothing, in_term, premise) and accepts_the_rest(nothing, in_term, term)
  if is_met_without(premise, in_term) and not is_met_without(term, in_term) { return none }
  []
}

// Someone who wants to meet the premise and not the term accepts whatever only the premise has, and
// refuses whatever only the term has.
fn narrowed(question: Question, accepted: Set<License>, refused: Set<License>) -> Question {
  proved require every license in accepted { not mentions(question.term, license) }
  proved require every license in refused { not mentions(question.premise, license) }
  claim is_yes(result) == is_yes(question)

  premise = given(question.premise, accepted, true)
  term = given(question.term, refused, false)
  prove every chosen: SpecSet<License> {
    if is_yes(question) and holds(premise, chosen) { holds(term, chosen) }
  } by {
    spec both = amended(amended(chosen, accepted, true), refused, false)
    more_never_hurts(question.premise, amended(chosen, accepted, true), both)
    more_never_hurts(question.term, both, amended(chosen, refused, false))
  }

  Question { premise, term }
}

// Asks once with the license accepted, and once with it refused.
fn both_ways(question: Question, license: License) -> List<Question> {
  claim is_yes(question) == every part in result { is_yes(part) }

  Question { premise, term } = question
  pivot = Set.of([license])
  accepted = Question { premise: given(premise, pivot, true), term: given(term, pivot, true) }
  refused = Question { premise: given(premise, pivot, false), term: given(term, pivot, false) }
  prove every chosen: SpecSet<License> {
    if is_yes(accepted) and is_yes(refused) and holds(premise, chosen) { holds(term, chosen) }
  } by {
    more_never_hurts(premise, chosen, amended(chosen, pivot, chosen.has(license)))
    more_never_hurts(term, amended(chosen, pivot, chosen.has(license)), chosen)
  }

  [accepted, refused]
}

// What's left of the expression once these licenses are all accepted, or all refused.
fn given(whole: Expression, licenses: Set<License>, is_accepted: Bool) -> Expression {
  claim every chosen: SpecSet<License> {
    holds(result, chosen) == holds(whole, amended(chosen, licenses, is_accepted))
  }

  match whole {
    :license(license) => if licenses.has(license) { constant(is_accepted) } else { whole }
    :group(joint, parts) => {
      rest = parts.map(part => given(part, licenses, is_accepted))
      decisive = constant(joint is :any)
      prove every chosen: SpecSet<License> {
        every at, part in parts {
          holds(rest[at], chosen) == holds(part, amended(chosen, licenses, is_accepted))
        }
      }

      if rest.has(decisive) { decisive } else { join(joint, rest) }
    }
  }
}

fn constant(is_met: Bool) -> Expression {
  :group(if is_met { Joint.all } else { Joint.any }, Frozen.of([]))
}

spec fn is_yes(question: Question) -> Bool { entails(question.premise, question.term) }

spec fn amended(
  chosen: SpecSet<License>,
  licenses: Set<License>,
  is_accepted: Bool,
) -> SpecSet<License> {
  claim every license: License {
    result.has(license) == if licenses.has(license) { is_accepted } else { chosen.has(license) }
  }

  changed = SpecSet.of(licenses.keys())
  if is_accepted { chosen.union(changed) } else { chosen.difference(changed) }
}

spec fn accepts_the_rest(
  chosen: SpecSet<License>,
  refused: Set<License>,
  whole: Expression,
) -> Bool {
  every license: License {
    if mentions(whole, license) { chosen.has(license) != refused.has(license) }
  }
}
