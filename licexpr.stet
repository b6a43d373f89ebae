// Reads the license lines in source headers, and writes one simplified expression for a release.

import ./src/expression {
  Expression, License, has_no_and_in_choice, holds, is_drawn_from, join, mentions,
}
import ./src/header { Reading, flags_all_in, is_flag_in, is_spelled_in }
import ./src/identifiers { Index, Table, TableProblem }
import ./src/lines { license_lines }
import ./src/mistakes { Mistake }
import ./src/parser { Unknown }
import ./src/terms { are_responsible }
import ./src/tokens { Place }

pub data Release {
  // The terms joined with AND, in SPDX's syntax.
  expression: Text,
  terms: List<Term>,

  // Every use of a name that the table doesn't have, even in a term that was absorbed.
  unknowns: List<Unknown>,

  // One entry for each file, in the order given.
  account: List<Entry>,
}

// The expression that applies to a file, simplified and written as a release's is.
pub data Entry { expression: Text }

// A license or a choice that the release needs. `files` has the positions, in rising order, of the
// headers that can't be satisfied without it.
pub data Term { expression: Text, files: List<Size> }

// An empty expression would say that a release needs no license, so having no headers is a problem.
pub type Problem = no_headers | bad_table(TableProblem) | bad_headers(List<Mistake>)

Problem is Shown {
  fn text(self) -> Text {
    match self {
      :no_headers => "there are no headers"
      :bad_table(problem) => problem.text()
      :bad_headers(mistakes) => "the headers have {mistakes.size.with_noun("mistake", "mistakes")}"
    }
  }
}

// Each header is the text at the top of one file, with its comment marks. Results refer to a file
// by its position in `headers`.
export fn normalize(headers: [List<u8>], identifiers: Table) -> Release fails Problem {
  // The claims of `summarize` apply, to a reading of every header by the caller's own table.
  claim if Index.new(identifiers) fails { fails :bad_table(_) }
  claim if Index.new(identifiers) returns index {
    if summarize(read_all(headers, index)) returns release { succeeds and result == release }
  }

  claim if Index.new(identifiers) returns index {
    if summarize(read_all(headers, index)) fails problem { fails reported and reported == problem }
  }

  // With a good table, readable headers that have no AND inside a choice always give an expression.
  claim if headers.size > 0 and Index.new(identifiers) returns index {
    if every reading in read_all(headers, index) { is_ordinary(reading) } { succeeds }
  }

  // No license is written unless a header spells it, with that same exception or with none.
  claim if succeeds and Index.new(identifiers) returns index {
    any written: Expression {
      result.expression == written.spdx() and every license: License {
        if mentions(written, license) {
          any file, text in headers {
            is_spelled_in(license, license_lines(text, file, index), identifiers)
          }
        }
      }
    }
  }

  // Just the names that the table doesn't have are flagged.
  claim if succeeds and Index.new(identifiers) returns index {
    every file, text in headers {
      flags_all_in(result.unknowns, license_lines(text, file, index), identifiers)
    }
  }

  claim if succeeds and Index.new(identifiers) returns index {
    every flag in result.unknowns {
      any file, text in headers {
        is_flag_in(flag, license_lines(text, file, index), identifiers)
      }
    }
  }

  index = Index.new(identifiers) catch e { fail :bad_table(e) }
  readings = read_all(headers, index)
  prove every file, text in headers {
    if readings[file].mistakes.is_empty() {
      flags_all_in(readings[file].unknowns, license_lines(text, file, index), identifiers)
    }
  }

  summarize(readings)
}

fn read_all(headers: [List<u8>], index: Index) -> List<Reading> {
  claim result.size == headers.size
  claim every file, text in headers { result[file] == header.read(text, file, index) }

  List.filled_by(headers.size, file => header.read(headers[file], file, index))
}

fn summarize(readings: [Reading]) -> Release fails Problem {
  // No file is left out, and no mistake or flag is lost.
  claim fails
    == (readings.is_empty()
      or readings.any(reading => not reading.mistakes.is_empty())
      or (terms.combine(readings.map(reading => reading.expression)) fails))
  claim if readings.any(reading => not reading.mistakes.is_empty()) {
    fails :bad_headers(reported) and reported == readings.flat_map(reading => reading.mistakes)
  }

  claim if readings.size > 0 and every reading in readings { is_ordinary(reading) } { succeeds }
  claim if succeeds {
    result.unknowns == readings.flat_map(reading => reading.unknowns)
  }

  claim if succeeds {
    any written: Expression {
      result.expression == written.spdx()
        and stands_for(written, readings.map(reading => reading.expression))
    }
  }

  // The terms make up that expression, and each names just the files that need it.
  claim if succeeds {
    any parts: List<Expression> {
      parts.size == result.terms.size
        and result.expression == join(:all, parts).spdx()
        and stands_for(join(:all, parts), readings.map(reading => reading.expression))
        and every at, term in result.terms {
          term.expression == parts[at].spdx()
            and are_responsible(term.files, parts[at], readings.map(reading => reading.expression))
        }
    }
  }

  if readings.is_empty() { fail :no_headers }
  if readings.any(reading => not reading.mistakes.is_empty()) {
    fail :bad_headers(readings.flat_map(reading => reading.mistakes))
  }

  expressions = readings.map(reading => reading.expression)
  combined = terms.combine(expressions) catch e {
    place = Place { file: e.file, line: 1, column: 1 }
    fail :bad_headers([Mistake { kind: :too_intricate, place }])
  }

  whole = join(:all, combined.terms.map(term => term.expression))
  prove stands_for(whole, expressions)

  Release {
    expression: whole.spdx(),
    terms: combined.terms.map(term => Term {
      expression: term.expression.spdx(),
      files: term.files,
    }),
    unknowns: readings.flat_map(reading => reading.unknowns),
    account: combined.simplified.map(own => Entry { expression: own.spdx() }),
  }
}

spec fn is_ordinary(reading: Reading) -> Bool {
  reading.mistakes.is_empty() and has_no_and_in_choice(reading.expression)
}

// Whether `whole` is satisfied by the same sets of licenses as all of the headers, and has only
// their licenses.
spec fn stands_for(whole: Expression, headers: [Expression]) -> Bool {
  is_drawn_from(whole, headers) and every chosen: SpecSet<License> {
    holds(whole, chosen) == every each_header in headers { holds(each_header, chosen) }
  }
}

export fn problem_message(problem: Problem) -> Text { problem.text() }

export fn mistake_message(mistake: Mistake) -> Text { mistake.message() }

// A name for the kind of mistake, such as "no_license", for a program to test.
export fn mistake_code(mistake: Mistake) -> Text { mistake.kind.name }
