// Combines the files' expressions, and works out which files are responsible for each term.

import ./cache { Simplified, simplify_all }
import ./expression {
  Expression, License, demands_of, entails, flatten, has_no_and_in_choice, has_plain_demands, holds,
  holds_joined, is_drawn_from, is_plain, one_demand_is_enough,
}
import ./needs { licenses_in, needs }
import ./simplify { absorb, simplify, sort_key }

// One of the parts that a release joins with AND. `files` has the positions, in rising order, of
// the files that can't be satisfied without it.
pub data Term { expression: Expression, files: List<Size> }

// `simplified` has each file's own expression, in the order given.
pub data Combined { terms: List<Term>, simplified: List<Simplified> }

// It took too long to work out whether this file needs one of the terms.
pub data Undecided { file: Size }

// For each expression, or each demand, the files that have it.
type Sources = Map<Expression, List<Size>>

// There's one expression for each file, which may be its header's or a declaration's.
pub fn combine(expressions: [Expression]) -> Combined fails Undecided {
  // Only an AND inside a choice can make it give up, however many files or terms there are.
  claim if every expression in expressions { has_no_and_in_choice(expression) } { succeeds }

  // The same sets of licenses satisfy the terms as satisfy the expressions.
  claim if succeeds {
    every chosen: SpecSet<License> {
      all_hold(result.terms, chosen) == holds_joined(:all, expressions, chosen)
    }
  }

  // No license loses an exception, gains one or changes its name.
  claim if succeeds {
    every term in result.terms { is_drawn_from(term.expression, expressions) }
  }

  // Every term has a file, and names just the files that can't be satisfied without it.
  claim if succeeds {
    every term in result.terms { are_responsible(term.files, term.expression, expressions) }
  }

  claim if succeeds {
    result.simplified.size == expressions.size
      and every file, expression in expressions { result.simplified[file].is_of(expression) }
  }

  // Most files of a project say the same few things, so the slow steps see each of them only once.
  with_texts = simplify_all(expressions)
  simplified = with_texts.map(one => one.expression)
  prove every file, expression in expressions { simplified[file] == simplify(expression) }
  files_by_expression = group_by_expression(simplified)
  files_by_demand = group_by_demand(files_by_expression, proof_only(simplified))
  parts = unabsorbed_parts(files_by_demand.keys())

  prove every expression in simplified { is_drawn_from(expression, expressions) }
  prove every part in parts { is_drawn_from(part, simplified) }
  prove every part in parts {
    any expression in simplified { entails(expression, part) }
  }

  var terms = List<Term>()
  for at, part in parts {
    invariant terms.size == at
    invariant every done, term in terms { term.expression == parts[done] }

    files = responsible_files(part, files_by_demand, files_by_expression, proof_only(simplified))
    prove every file, expression in expressions {
      entails(expression, part) == entails(simplified[file], part)
    }

    terms.push(Term { expression: part, files })
  }

  Combined { terms, simplified: with_texts }
}

pub spec fn all_hold(terms: [Term], chosen: SpecSet<License>) -> Bool {
  every term in terms { holds(term.expression, chosen) }
}

pub spec fn are_responsible(files: [Size], term: Expression, expressions: [Expression]) -> Bool {
  all_need(files, term, expressions)
    and is_rising(files)
    and every file, expression in expressions {
      if entails(expression, term) { files.has(file) }
    }
}

spec fn all_need(files: [Size], term: Expression, expressions: [Expression]) -> Bool {
  files.size > 0
    and every file in files { file < expressions.size and entails(expressions[file], term) }
}

spec fn is_rising(files: [Size]) -> Bool {
  every at in 1..files.size { files[at - 1] < files[at] }
}

// Whether each file is listed under its expression.
spec fn has_expressions(sources: Sources, expressions: [Expression]) -> Bool {
  every file, expression in expressions { is_listed(sources, expression, file) }
}

// Whether each file is listed under all of its demands.
spec fn has_demands(sources: Sources, expressions: [Expression]) -> Bool {
  every file, expression in expressions { has_listed(sources, demands_of(expression), file) }
}

spec fn has_listed(sources: Sources, demands: [Expression], file: Size) -> Bool {
  every demand in demands { is_listed(sources, demand, file) }
}

spec fn lists_all_of(sources: Sources, earlier: Sources) -> Bool {
  every source: Expression {
    every file: Size {
      if is_listed(earlier, source, file) { is_listed(sources, source, file) }
    }
  }
}

spec fn is_listed(sources: Sources, source: Expression, file: Size) -> Bool {
  sources.get(source) is some(files) and files.has(file)
}

// Whether each expression has a file, and only has its own.
spec fn has_own_files(sources: Sources, expressions: [Expression]) -> Bool {
  every expression, files in sources {
    files.size > 0
      and every file in files { file < expressions.size and expressions[file] == expression }
  }
}

// Whether each demand has a file, and only has those that make it.
spec fn has_own_demands(sources: Sources, expressions: [Expression]) -> Bool {
  every demand, files in sources {
    files.size > 0 and every file in files {
      file < expressions.size and demands_of(expressions[file]).has(demand)
    }
  }
}

fn group_by_expression(expressions: [Expression]) -> Sources {
  claim has_expressions(result, expressions) and has_own_files(result, expressions)
  claim every expression, files in result { all_need(files, expression, expressions) }

  var files_by_expression: Sources = Map()
  for file, expression in expressions { list_under(edit files_by_expression, expression, [file]) }

  files_by_expression
}

fn list_under(edit sources: Sources, source: Expression, files: [Size]) {
  claim every file in files { is_listed(sources, source, file) }
  claim lists_all_of(sources, old sources)

  sources.get_or_insert(source, []).extend(files)
}

fn group_by_demand(
  files_by_expression: Sources,
  expressions: ProofOnly<List<Expression>>,
) -> Sources {
  proved require has_expressions(files_by_expression, expressions)
    and has_own_files(files_by_expression, expressions)
  claim has_demands(result, expressions)
  claim every demand, _ in result { is_drawn_from(demand, expressions) }
  claim every chosen: SpecSet<License> {
    (every demand, _ in result { holds(demand, chosen) }) == holds_joined(:all, expressions, chosen)
  }

  claim every demand, files in result { all_need(files, demand, expressions) }
  claim every demand, _ in result {
    any expression in expressions { entails(expression, demand) }
  }

  claim if every expression in expressions { has_plain_demands(expression) } {
    every demand, _ in result { is_plain(demand) }
  }

  var files_by_demand: Sources = Map()
  for expression, files in files_by_expression {
    invariant every file, done in expressions {
      _rest.has(done) or has_listed(files_by_demand, demands_of(done), file)
    }

    invariant has_own_demands(files_by_demand, expressions)

    spec before = files_by_demand
    demands = expression.split(:all)
    prove demands == demands_of(expression)
    for at, demand in demands {
      invariant lists_all_of(files_by_demand, before)
      invariant every file in files { has_listed(files_by_demand, demands[..at], file) }
      invariant has_own_demands(files_by_demand, expressions)

      list_under(edit files_by_demand, demand, files)
    }
  }

  prove every demand, files in files_by_demand {
    files[0] < expressions.size and demands_of(expressions[files[0]]).has(demand)
  }

  files_by_demand
}

fn unabsorbed_parts(demands: [Expression]) -> List<Expression> {
  claim every part in result { is_drawn_from(part, demands) }
  claim every part in result {
    any demand in demands { entails(demand, part) }
  }

  claim every chosen: SpecSet<License> {
    holds_joined(:all, result, chosen) == holds_joined(:all, demands, chosen)
  }

  claim if every demand in demands { is_plain(demand) } {
    every part in result { is_plain(part) }
  }

  remainders = remainders_of(demands.sorted_by(sort_key))
  prove every remainder in remainders { is_drawn_from(remainder, demands) }
  prove every remainder in remainders {
    any demand in demands { entails(demand, remainder) }
  }

  flatten(:all, remainders).sorted_by(sort_key)
}

// Returns what's left of each demand once the others have absorbed what they can.
fn remainders_of(demands: [Expression]) -> List<Expression> {
  claim result.size == demands.size
  claim every at, demand in demands { is_drawn_from(result[at], [demand]) }
  claim every chosen: SpecSet<License> {
    holds_joined(:all, result, chosen) == holds_joined(:all, demands, chosen)
  }

  claim every at, demand in demands { entails(demand, result[at]) }
  claim every at, demand in demands {
    if is_plain(demand) { has_plain_demands(result[at]) }
  }

  var remainders = copy demands
  while absorb(edit remainders, :all) {}

  remainders
}

fn responsible_files(
  term: Expression,
  files_by_demand: Sources,
  files_by_expression: Sources,
  expressions: ProofOnly<List<Expression>>,
) -> List<Size> {
  proved require any expression in expressions { entails(expression, term) }
  proved require has_demands(files_by_demand, expressions)
    and has_expressions(files_by_expression, expressions)
  proved require every demand, files in files_by_demand { all_need(files, demand, expressions) }
  proved require every expression, files in files_by_expression {
    all_need(files, expression, expressions)
  }

  claim if succeeds { are_responsible(result, term, expressions) }
  claim if is_plain(term) { succeeds }

  // It may take several demands to need a term, as `(A OR B) AND (A OR C)` needs `A OR (B AND C)`.
  if not is_plain(term) { return files_needing(term, files_by_expression) }

  prove every expression in expressions {
    if entails(expression, term) {
      any demand in demands_of(expression) { entails(demand, term) }
    }
  } by {
    one_demand_is_enough(expression, term)
  }

  files_needing(term, files_by_demand)
}

fn files_needing(term: Expression, sources: Sources) -> List<Size> {
  claim if is_plain(term) { succeeds }
  claim if succeeds { is_rising(result) }
  claim if succeeds {
    every file in result {
      any source, owners in sources { owners.has(file) and entails(source, term) }
    }
  }

  claim if succeeds {
    every source, owners in sources {
      if entails(source, term) {
        every file in owners { result.has(file) }
      }
    }
  }

  term_licenses = licenses_in(term)
  var files = List<Size>()
  for source, owners in sources {
    invariant every seen, seen_owners in sources {
      if not _rest.has(seen) and entails(seen, term) {
        every file in seen_owners { files.has(file) }
      }
    }

    is_needed = needs(source, term, term_licenses) else fail Undecided { file: owners[0] }
    if is_needed { files.extend(owners) }
  }

  files.sort()
  files.dedup()
  files
}
