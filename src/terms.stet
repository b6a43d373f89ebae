// Combines the files' expressions, and works out which files are responsible for each term.

import ./expression { Expression, License, entails, holds, holds_joined, is_drawn_from }
import ./simplify { absorb, implies, simplify, sort_key }

// One of the parts that a release joins with AND. `files` has the positions, in rising order, of
// the headers that can't be satisfied without it.
pub data Term { expression: Expression, files: List<Size> }

type FilesByDemand = Map<Expression, List<Size>>

pub fn combine(headers: [Expression]) -> List<Term> {
  // The same sets of licenses satisfy the terms as satisfy the headers.
  claim every chosen: Set<License> {
    all_hold(result, chosen) == holds_joined(:all, headers, chosen)
  }

  // No license loses an exception, gains one or changes its name.
  claim every term in result { is_drawn_from(term.expression, headers) }

  // Every term has a file, and no file is blamed for a term that it could do without.
  claim every term in result { are_responsible(term.files, term.expression, headers) }

  // Most files of a project say the same few things, so the slow steps see each demand only once.
  files_by_demand = group_by_demand(headers)
  demands = files_by_demand.keys().sorted_by(sort_key)
  remainders = remainders_of(demands)

  var terms = List<Term>()
  for origin, remainder in remainders {
    invariant every term in terms { is_drawn_from(term.expression, headers) }
    invariant every chosen: Set<License> {
      all_hold(terms, chosen) == holds_joined(:all, remainders[..origin], chosen)
    }

    invariant every term in terms { are_responsible(term.files, term.expression, headers) }

    terms.append(terms_of(remainder, demands[origin], files_by_demand))
  }

  terms.sorted_by(term => sort_key(term.expression))
}

pub spec fn all_hold(terms: [Term], chosen: Set<License>) -> Bool {
  every term in terms { holds(term.expression, chosen) }
}

pub spec fn are_responsible(files: [Size], term: Expression, headers: [Expression]) -> Bool {
  files.size > 0 and every file in files { file < headers.size and entails(headers[file], term) }
}

// A demand is one of the parts that a header joins with AND.
fn group_by_demand(headers: [Expression]) -> FilesByDemand {
  claim every demand, _ in result { is_drawn_from(demand, headers) }
  claim every chosen: Set<License> {
    (every demand, _ in result { holds(demand, chosen) }) == holds_joined(:all, headers, chosen)
  }

  claim every demand, files in result { are_responsible(files, demand, headers) }

  var files_by_demand: FilesByDemand = Map()
  for file, header in headers {
    invariant every demand, _ in files_by_demand { is_drawn_from(demand, headers) }
    invariant every chosen: Set<License> {
      (every demand, _ in files_by_demand { holds(demand, chosen) })
        == holds_joined(:all, headers[..file], chosen)
    }

    invariant every demand, files in files_by_demand { are_responsible(files, demand, headers) }

    demands = simplify(header).split(:all)
    for at, demand in demands {
      invariant every seen, _ in files_by_demand { is_drawn_from(seen, headers) }
      invariant every chosen: Set<License> {
        (every seen, _ in files_by_demand { holds(seen, chosen) })
          == (holds_joined(:all, headers[..file], chosen)
            and holds_joined(:all, demands[..at], chosen))
      }

      invariant every seen, files in files_by_demand { are_responsible(files, seen, headers) }

      files_by_demand.get_or_insert(demand, []).push(file)
    }
  }

  files_by_demand
}

// Returns what's left of each demand once the others have absorbed what they can.
fn remainders_of(demands: [Expression]) -> List<Expression> {
  claim result.size == demands.size
  claim every at, demand in demands { is_drawn_from(result[at], [demand]) }
  claim every chosen: Set<License> {
    holds_joined(:all, result, chosen) == holds_joined(:all, demands, chosen)
  }

  claim every at, demand in demands { entails(demand, result[at]) }

  var remainders = copy demands
  while absorb(edit remainders, :all) {}

  remainders
}

fn terms_of(
  remainder: Expression,
  origin: Expression,
  files_by_demand: FilesByDemand,
) -> List<Term> {
  remainder.split(:all)
    .map(part => Term { expression: part, files: files_needing(part, origin, files_by_demand) })
}

// `origin` is the demand that the term is left over from. It's named because `implies` can miss a
// deeply nested case, and a term must never be left with no file.
fn files_needing(
  term: Expression,
  origin: Expression,
  files_by_demand: FilesByDemand,
) -> List<Size> {
  claim every file in result {
    any demand, demanders in files_by_demand {
      demanders.has(file) and (demand == origin or entails(demand, term))
    }
  }

  claim if files_by_demand.get(origin) is some(demanders) and demanders.size > 0 { result.size > 0 }

  var files = List<Size>()
  for demand, demanders in files_by_demand {
    invariant if not _rest.has(origin)
        and files_by_demand.get(origin) is some(own)
        and own.size > 0 {
      files.size > 0
    }

    if demand == origin or implies(demand, term) { files.extend(demanders) }
  }

  files.sort()
  files.dedup()
  files
}
