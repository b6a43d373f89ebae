// Reads the license lines in source headers, and writes one simplified expression for a release.

import ./src/expression { Expression, join }
import ./src/header
import ./src/identifiers { Index, Table, TableProblem }
import ./src/mistakes { Mistake }
import ./src/parser { Unknown }
import ./src/terms

pub data Release {
  // The terms joined with AND, in SPDX's syntax.
  expression: Text,
  terms: List<Term>,

  // Every use of a name that the table doesn't have, even in a term that was absorbed.
  unknowns: List<Unknown>,
}

// A license or a choice that the release needs. `files` has the positions, in rising order, of the
// headers that can't be satisfied without it.
pub data Term { expression: Text, files: List<Size> }

// An empty expression would say that a release needs no license, so having no headers is a problem.
pub type Problem = no_headers | bad_table(TableProblem) | bad_headers(List<Mistake>)

Problem is Shown {
  fn text(self) -> Text {
    match self {
      :no_headers => "there are no headers"
      :bad_table(problem) => problem.text()
      :bad_headers(mistakes) => "the headers have {mistakes.size.with_noun("mistake", "mistakes")}"
    }
  }
}

// Each header is the text at the top of one file, with its comment marks. Results refer to a file
// by its position in `headers`.
export fn normalize(headers: [List<u8>], identifiers: Table) -> Release fails Problem {
  index = Index.new(identifiers) catch e { fail :bad_table(e) }
  if headers.is_empty() { fail :no_headers }

  var expressions = List<Expression>(), unknowns = List<Unknown>(), mistakes = List<Mistake>()
  for file, text in headers {
    reading = header.read(text, file, index)
    expressions.push(reading.expression)
    unknowns.extend(reading.unknowns)
    mistakes.extend(reading.mistakes)
  }

  if not mistakes.is_empty() { fail :bad_headers(mistakes) }

  combined = terms.combine(expressions)
  Release {
    expression: join(:all, combined.map(term => term.expression)).spdx(),
    terms: combined.map(term => Term { expression: term.expression.spdx(), files: term.files }),
    unknowns,
  }
}

export fn problem_message(problem: Problem) -> Text { problem.text() }

export fn mistake_message(mistake: Mistake) -> Text { mistake.message() }

// A name for the kind of mistake, such as "no_license", for a program to test.
export fn mistake_code(mistake: Mistake) -> Text { mistake.kind.name }
