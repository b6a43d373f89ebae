// Combines the files' expressions, and works out which files are responsible for each term.

import ./expression { Expression, License, entails, holds, holds_joined, is_drawn_from }
import ./needs { is_plain, licenses_in, needs }
import ./simplify { absorb, simplify, sort_key }

// One of the parts that a release joins with AND. `files` has the positions, in rising order, of
// the headers that can't be satisfied without it.
pub data Term { expression: Expression, files: List<Size> }

// It took too long to work out whether this file needs one of the terms.
pub data Undecided { file: Size }

// For each header, or each demand, the files that have it.
type Sources = Map<Expression, List<Size>>

pub fn combine(headers: [Expression]) -> List<Term> fails Undecided {
  // The same sets of licenses satisfy the terms as satisfy the headers.
  claim if succeeds {
    every chosen: Set<License> {
      all_hold(result, chosen) == holds_joined(:all, headers, chosen)
    }
  }

  // No license loses an exception, gains one or changes its name.
  claim if succeeds {
    every term in result { is_drawn_from(term.expression, headers) }
  }

  // Every term has a file, and no file is blamed for a term that it could do without.
  claim if succeeds {
    every term in result { are_responsible(term.files, term.expression, headers) }
  }

  // Most files of a project say the same few things, so the slow steps see each demand only once.
  simplified = headers.map(header => simplify(header))
  files_by_demand = group_by_demand(simplified)
  files_by_header = group_by_header(simplified)
  demands = files_by_demand.keys().sorted_by(sort_key)
  remainders = remainders_of(demands)

  var terms = List<Term>()
  for origin, remainder in remainders {
    invariant every term in terms { is_drawn_from(term.expression, headers) }
    invariant every chosen: Set<License> {
      all_hold(terms, chosen) == holds_joined(:all, remainders[..origin], chosen)
    }

    invariant every term in terms { are_responsible(term.files, term.expression, headers) }

    terms.append(terms_of(remainder, files_by_demand, files_by_header))
  }

  terms.sorted_by(term => sort_key(term.expression))
}

pub spec fn all_hold(terms: [Term], chosen: Set<License>) -> Bool {
  every term in terms { holds(term.expression, chosen) }
}

pub spec fn are_responsible(files: [Size], term: Expression, headers: [Expression]) -> Bool {
  files.size > 0 and every file in files { file < headers.size and entails(headers[file], term) }
}

fn group_by_header(headers: [Expression]) -> Sources {
  var files_by_header: Sources = Map()
  for file, header in headers { files_by_header.get_or_insert(header, []).push(file) }
  files_by_header
}

// A demand is one of the parts that a header joins with AND.
fn group_by_demand(headers: [Expression]) -> Sources {
  claim every demand, _ in result { is_drawn_from(demand, headers) }
  claim every chosen: Set<License> {
    (every demand, _ in result { holds(demand, chosen) }) == holds_joined(:all, headers, chosen)
  }

  claim every demand, files in result { are_responsible(files, demand, headers) }

  var files_by_demand: Sources = Map()
  for file, header in headers {
    invariant every demand, _ in files_by_demand { is_drawn_from(demand, headers) }
    invariant every chosen: Set<License> {
      (every demand, _ in files_by_demand { holds(demand, chosen) })
        == holds_joined(:all, headers[..file], chosen)
    }

    invariant every demand, files in files_by_demand { are_responsible(files, demand, headers) }

    demands = header.split(:all)
    for at, demand in demands {
      invariant every seen, _ in files_by_demand { is_drawn_from(seen, headers) }
      invariant every chosen: Set<License> {
        (every seen, _ in files_by_demand { holds(seen, chosen) })
          == (holds_joined(:all, headers[..file], chosen)
            and holds_joined(:all, demands[..at], chosen))
      }

      invariant every seen, files in files_by_demand { are_responsible(files, seen, headers) }

      files_by_demand.get_or_insert(demand, []).push(file)
    }
  }

  files_by_demand
}

// Returns what's left of each demand once the others have absorbed what they can.
fn remainders_of(demands: [Expression]) -> List<Expression> {
  claim result.size == demands.size
  claim every at, demand in demands { is_drawn_from(result[at], [demand]) }
  claim every chosen: Set<License> {
    holds_joined(:all, result, chosen) == holds_joined(:all, demands, chosen)
  }

  claim every at, demand in demands { entails(demand, result[at]) }

  var remainders = copy demands
  while absorb(edit remainders, :all) {}

  remainders
}

fn terms_of(
  remainder: Expression,
  files_by_demand: Sources,
  files_by_header: Sources,
) -> List<Term> {
  var terms = List<Term>()
  for part in remainder.split(:all) {
    // A header only needs a plain term if one of its demands does. For another it may take several,
    // as `(A OR B) AND (A OR C)` needs `A OR (B AND C)`.
    sources = if is_plain(part) { files_by_demand } else { files_by_header }
    terms.push(Term { expression: part, files: files_needing(part, sources) })
  }

  terms
}

fn files_needing(term: Expression, sources: Sources) -> List<Size> {
  term_licenses = licenses_in(term)
  var files = List<Size>()
  for source, owners in sources {
    is_needed = needs(source, term, term_licenses) else fail Undecided { file: owners[0] }
    if is_needed { files.extend(owners) }
  }

  files.sort()
  files.dedup()
  files
}
