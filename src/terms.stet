// Combines the files' expressions, and works out which files are responsible for each term.

import ./expression { Expression }
import ./simplify { absorb, implies, simplify, sort_key }

// One of the parts that a release joins with AND. `files` has the positions, in rising order, of
// the headers that can't be satisfied without it.
pub data Term { expression: Expression, files: List<Size> }

pub fn combine(headers: [Expression]) -> List<Term> {
  // Most files of a project say the same few things, so the slow steps see each demand only once.
  files_by_demand = group_by_demand(headers)
  demands = files_by_demand.keys().sorted_by(sort_key)

  var remainders = copy demands
  while absorb(edit remainders, :all) {}

  var terms = List<Term>()
  for origin, remainder in remainders {
    for part in remainder.split(:all) {
      terms.push(Term {
        expression: part,
        files: files_needing(part, demands[origin], files_by_demand),
      })
    }
  }

  terms.sorted_by(term => sort_key(term.expression))
}

// A demand is one of the parts that a header joins with AND.
fn group_by_demand(headers: [Expression]) -> Map<Expression, List<Size>> {
  var files_by_demand = Map<Expression, List<Size>>()
  for file, header in headers {
    for demand in simplify(header).split(:all) {
      files_by_demand.get_or_insert(demand, []).push(file)
    }
  }

  files_by_demand
}

// `origin` is the demand that the term is left over from. It's named because `implies` can miss a
// deeply nested case, and a term must never be left with no file.
fn files_needing(
  term: Expression,
  origin: Expression,
  files_by_demand: Map<Expression, List<Size>>,
) -> List<Size> {
  var files = List<Size>()
  for demand, demanders in files_by_demand {
    if demand == origin or implies(demand, term) { files.extend(demanders) }
  }

  files.sort()
  files.dedup()
  files
}
