// Reads the license lines in source headers, and writes one simplified expression for a release.

import ./src/declarations { Declaration, Rule, read_rules }
import ./src/expression {
  Expression, License, has_no_and_in_choice, holds, is_drawn_from, join, mentions,
}
import ./src/header { flags_all_in, is_flag_in, is_spelled_in }
import ./src/identifiers { Index, Table, TableProblem }
import ./src/lines { license_lines }
import ./src/mistakes { Mistake }
import ./src/parser { Unknown }
import ./src/rulings { Origin, Ruling, ruling_for, unused_rules }
import ./src/terms { are_responsible }
import ./src/tokens { Place }

// `header` is the text at the top of the file, with its comment marks. Neither need be UTF-8.
pub data File { name: List<u8> = [], header: List<u8> }

pub data Release {
  // The terms joined with AND, in SPDX's syntax.
  expression: Text,
  terms: List<Term>,

  // Every use of a name that the table doesn't have, even in a term that was absorbed. Those in
  // headers come first, and then those in declarations.
  unknowns: List<Unknown>,

  // One entry for each file, in the order given.
  account: List<Entry>,

  // The positions, in rising order, of the declarations that applied to no file.
  unused: List<Size>,
}

// The expression that applies to a file, simplified and written as a release's is.
pub data Entry { expression: Text, origin: Origin }

// A license or a choice that the release needs. `files` has the positions, in rising order, of the
// headers that can't be satisfied without it.
pub data Term { expression: Text, files: List<Size> }

// An empty expression would say that a release needs no license, so having no headers is a problem.
pub type Problem =
  | no_headers
  | bad_table(TableProblem)
  | bad_declarations(List<Mistake>)
  | bad_headers(List<Mistake>)

Problem is Shown {
  fn text(self) -> Text {
    match self {
      :no_headers => "there are no headers"
      :bad_table(problem) => problem.text()
      :bad_declarations(mistakes) =>
        "the declarations have {mistakes.size.with_noun("mistake", "mistakes")}"
      :bad_headers(mistakes) => "the headers have {mistakes.size.with_noun("mistake", "mistakes")}"
    }
  }
}

// Results refer to a file or a declaration by its position in its list.
export fn normalize(files: [File], identifiers: Table, declared: [Declaration] = []) -> Release
    fails Problem {
  // The claims of `summarize` apply, to a ruling of every header by the caller's own table.
  claim if Index.new(identifiers) fails { fails :bad_table(_) }
  claim if Index.new(identifiers) returns index {
    if summarize(
      rulings_for(files, read_rules(declared, index), index),
      read_rules(declared, index),
    ) returns release {
      succeeds and result == release
    }
  }

  claim if Index.new(identifiers) returns index {
    if summarize(
      rulings_for(files, read_rules(declared, index), index),
      read_rules(declared, index),
    ) fails problem {
      fails reported and reported == problem
    }
  }

  // With a good table, readable headers that have no AND inside a choice always give an expression.
  claim if files.size > 0 and Index.new(identifiers) returns index {
    if every ruling in rulings_for(files, read_rules(declared, index), index) {
      is_ordinary(ruling)
    } {
      succeeds
    }
  }

  // No license is written unless a header spells it, with that same exception or with none.
  claim if succeeds and Index.new(identifiers) returns index {
    any written: Expression {
      result.expression == written.spdx() and every license: License {
        if mentions(written, license) {
          any at, file in files {
            is_spelled_in(license, license_lines(file.header, at, index), identifiers)
          }
        }
      }
    }
  }

  // Just the names that the table doesn't have are flagged.
  claim if succeeds and Index.new(identifiers) returns index {
    every at, file in files {
      flags_all_in(result.unknowns, license_lines(file.header, at, index), identifiers)
    }
  }

  claim if succeeds and Index.new(identifiers) returns index {
    every flag in result.unknowns {
      any at, file in files {
        is_flag_in(flag, license_lines(file.header, at, index), identifiers)
      }
    }
  }

  index = Index.new(identifiers) catch e { fail :bad_table(e) }
  rules = read_rules(declared, index) catch e { fail :bad_declarations(e.mistakes) }
  rulings = rulings_for(files, rules, index)
  prove every at, file in files {
    if rulings[at].mistakes.is_empty() {
      flags_all_in(rulings[at].unknowns, license_lines(file.header, at, index), identifiers)
    }
  }

  summarize(rulings, rules)
}

fn rulings_for(files: [File], rules: [Rule], index: Index) -> List<Ruling> {
  claim result.size == files.size
  claim every at, file in files {
    result[at] == ruling_for(file.name, header.read(file.header, at, index), rules)
  }

  List.filled_by(files.size, at => {
    ruling_for(files[at].name, header.read(files[at].header, at, index), rules)
  })
}

fn summarize(rulings: [Ruling], rules: [Rule]) -> Release fails Problem {
  // No file is left out, and no mistake or flag is lost.
  claim fails
    == (rulings.is_empty()
      or rulings.any(ruling => not ruling.mistakes.is_empty())
      or (terms.combine(rulings.map(ruling => ruling.expression)) fails))
  claim if rulings.any(ruling => not ruling.mistakes.is_empty()) {
    fails :bad_headers(reported) and reported == rulings.flat_map(ruling => ruling.mistakes)
  }

  claim if rulings.size > 0 and every ruling in rulings { is_ordinary(ruling) } { succeeds }
  claim if succeeds {
    result.unknowns == rulings.flat_map(ruling => ruling.unknowns)
  }

  claim if succeeds {
    any written: Expression {
      result.expression == written.spdx()
        and stands_for(written, rulings.map(ruling => ruling.expression))
    }
  }

  // The terms make up that expression, and each names just the files that need it.
  claim if succeeds {
    any parts: List<Expression> {
      parts.size == result.terms.size
        and result.expression == join(:all, parts).spdx()
        and stands_for(join(:all, parts), rulings.map(ruling => ruling.expression))
        and every at, term in result.terms {
          term.expression == parts[at].spdx()
            and are_responsible(term.files, parts[at], rulings.map(ruling => ruling.expression))
        }
    }
  }

  if rulings.is_empty() { fail :no_headers }
  if rulings.any(ruling => not ruling.mistakes.is_empty()) {
    fail :bad_headers(rulings.flat_map(ruling => ruling.mistakes))
  }

  expressions = rulings.map(ruling => ruling.expression)
  combined = terms.combine(expressions) catch e {
    place = Place { source: :file(e.file), line: 1, column: 1 }
    fail :bad_headers([Mistake { kind: :too_intricate, place }])
  }

  whole = join(:all, combined.terms.map(term => term.expression))
  prove stands_for(whole, expressions)

  Release {
    expression: whole.spdx(),
    terms: combined.terms.map(term => Term {
      expression: term.expression.spdx(),
      files: term.files,
    }),
    unknowns: rulings.flat_map(ruling => ruling.unknowns)
      + rules.flat_map(rule => rule.parsed.unknowns),
    account: List.filled_by(rulings.size, at => {
      Entry { expression: combined.simplified[at].spdx(), origin: rulings[at].origin }
    }),
    unused: unused_rules(rules, rulings),
  }
}

spec fn is_ordinary(ruling: Ruling) -> Bool {
  ruling.mistakes.is_empty() and has_no_and_in_choice(ruling.expression)
}

// Whether `whole` is satisfied by the same sets of licenses as all of the headers, and has only
// their licenses.
spec fn stands_for(whole: Expression, headers: [Expression]) -> Bool {
  is_drawn_from(whole, headers) and every chosen: SpecSet<License> {
    holds(whole, chosen) == every each_header in headers { holds(each_header, chosen) }
  }
}

export fn problem_message(problem: Problem) -> Text { problem.text() }

export fn mistake_message(mistake: Mistake) -> Text { mistake.message() }

// A name for the kind of mistake, such as "no_license", for a program to test.
export fn mistake_code(mistake: Mistake) -> Text { mistake.kind.name }
