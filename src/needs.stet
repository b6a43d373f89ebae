// Decides whether a header can be satisfied without a term.
//
// The simplifier may miss an implication, which only leaves a redundant part. Missing one here
// would leave a file off a term's list, so this is exact, and gives up if that would take too long.

import ./expression { Expression, Joint, License, join }
import ./simplify { implies }

// How many uses of a license one search may visit. The problem is coNP-hard, so with no limit a
// header of a few kilobytes could stall a release.
pub const max_effort = 1_000_000

// Whether whatever satisfies the premise satisfies the term.
data Question { premise: Expression, term: Expression }

// Returns none if it gave up. `term_licenses` is passed in because each term meets many premises.
pub fn needs(
  premise: Expression,
  term: Expression,
  term_licenses: Set<License>,
  limit: Int = max_effort,
) -> Bool? {
  if is_met_without(premise, term_licenses) and not is_met_without(term, term_licenses) {
    return false
  }

  if is_plain(term) or implies(premise, term) { return true }
  search(Question { premise, term }, limit)
}

// Whether it's a license, or a choice of single licenses.
pub fn is_plain(term: Expression) -> Bool {
  :group(joint, options) = term else return true
  joint is :any and options.all(option => option is :license(_))
}

pub fn licenses_in(whole: Expression) -> Set<License> {
  var found = Set<License>()
  add_licenses(whole, edit found)
  found
}

fn add_licenses(whole: Expression, edit found: Set<License>) {
  match whole {
    :license(license) => found.add(license)
    :group(_, parts) => for part in parts { add_licenses(part, edit found) }
  }
}

// Whether someone who accepts every other license satisfies the expression.
fn is_met_without(whole: Expression, refused: Set<License>) -> Bool {
  match whole {
    :license(license) => not refused.has(license)
    :group(:all, parts) => parts.all(part => is_met_without(part, refused))
    :group(:any, parts) => parts.any(part => is_met_without(part, refused))
  }
}

fn search(first: Question, limit: Int) -> Bool? {
  var pending: List<Question> = [first], effort = 0
  while pending.pop() is some(question) {
    effort += question.premise.license_count() + question.term.license_count()
    if effort > limit { return none }
    pending.append(smaller_questions(question) else return false)
  }

  true
}

// Returns questions whose answers are all yes just when this one's is, or none if it's plainly no.
fn smaller_questions(question: Question) -> List<Question>? {
  Question { premise, term } = question
  if term is :group(:all, parts) { return parts.map(part => Question { premise, term: part }) }
  if premise is :group(:any, parts) { return parts.map(part => Question { premise: part, term }) }

  // Someone who wants to meet the premise and not the term accepts whatever only the premise has,
  // and refuses whatever only the term has.
  in_premise = licenses_in(premise)
  in_term = licenses_in(term)
  if in_premise != in_term {
    return [
      Question {
        premise: given(premise, in_premise.difference(in_term), true),
        term: given(term, in_term.difference(in_premise), false),
      },
    ]
  }

  if in_term.is_empty() {
    if is_met_without(premise, in_term) and not is_met_without(term, in_term) { return none }
    return []
  }

  pivot = Set.of(in_term.keys().first_items(1))
  [
    Question { premise: given(premise, pivot, true), term: given(term, pivot, true) },
    Question { premise: given(premise, pivot, false), term: given(term, pivot, false) },
  ]
}

// What's left of the expression once these licenses are all accepted, or all refused.
fn given(whole: Expression, licenses: Set<License>, is_accepted: Bool) -> Expression {
  match whole {
    :license(license) => if licenses.has(license) { constant(is_accepted) } else { whole }
    :group(joint, parts) => {
      rest = parts.map(part => given(part, licenses, is_accepted))
      decisive = constant(joint is :any)
      if rest.has(decisive) { decisive } else { join(joint, rest) }
    }
  }
}

fn constant(is_met: Bool) -> Expression {
  :group(if is_met { Joint.all } else { Joint.any }, [])
}
