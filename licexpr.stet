// Reads the license lines in source headers, and writes one simplified expression for a release.

import ./src/cache { Cache }
import ./src/declarations { Declaration, CheckedDeclaration, check_declarations }
import ./src/expression {
  Expression, License, has_no_and_in_choice, holds, is_drawn_from, join, mentions,
}
import ./src/header { flags_all_in, is_flag_in, more_flags_lose_none }
import ./src/identifiers { Index, Table, TableProblem }
import ./src/lines { license_lines }
import ./src/mistakes { Mistake }
import ./src/parser { Unknown }
import ./src/rulings { Origin, Ruling, is_spelled_by, ruling_for, unused_declarations }
import ./src/simplify { simplify }
import ./src/terms { are_responsible }
import ./src/tokens { Place }

// `header` is the text at the top of the file, with its comment marks. Neither need be UTF-8.
pub data File { name: List<u8> = [], header: List<u8> }

pub data Release {
  // The terms joined with AND, in SPDX's syntax.
  expression: Text,
  terms: List<Term>,

  // Every use of a name that the table doesn't have, even in a term that was absorbed. Those in
  // headers come first, and then those in declarations.
  unknowns: List<Unknown>,

  // One entry for each file, in the order given.
  account: List<Entry>,

  // The positions, in rising order, of the declarations that applied to no file.
  unused: List<Size>,
}

// The expression that applies to a file, simplified and written as a release's is.
pub data Entry { expression: Text, origin: Origin }

// A license or a choice that the release needs. `files` has the positions, in rising order, of the
// files that can't be satisfied without it.
pub data Term { expression: Text, files: List<Size> }

// An empty expression would say that a release needs no license, so having no headers is a problem.
pub type Problem =
  | no_headers
  | bad_table(TableProblem)
  | bad_declarations(List<Mistake>)
  | bad_headers(List<Mistake>)

Problem is Shown {
  fn text(self) -> Text {
    match self {
      :no_headers => "there are no headers"
      :bad_table(problem) => problem.text()
      :bad_declarations(mistakes) =>
        "the declarations have {mistakes.size.with_noun("mistake", "mistakes")}"
      :bad_headers(mistakes) => "the headers have {mistakes.size.with_noun("mistake", "mistakes")}"
    }
  }
}

// Results refer to a file or a declaration by its position in its list.
export fn normalize(files: [File], identifiers: Table, declared: [Declaration] = []) -> Release
    fails Problem {
  // These names only have a value if the table and the declarations are good.
  spec good_index = Index.new(identifiers)
  spec good_declarations = check_declarations(declared, good_index)
  spec all_rulings = rulings_for(files, good_declarations, good_index)
  spec is_set_up =
    (Index.new(identifiers) succeeds) and (check_declarations(declared, good_index) succeeds)

  // A bad table comes first, and then bad declarations.
  claim if Index.new(identifiers) fails {
    fails :bad_table(_)
  } else if check_declarations(declared, good_index) fails bad {
    fails :bad_declarations(reported) and reported == bad.mistakes
  }

  // Otherwise the claims of `summarize` apply, to a ruling on every file by the caller's own table
  // and declarations.
  claim if is_set_up and summarize(all_rulings, good_declarations) returns release {
    succeeds and result == release
  }

  claim if is_set_up and summarize(all_rulings, good_declarations) fails problem {
    fails reported and reported == problem
  }

  // There's always an expression if what applies is readable and has no AND inside a choice.
  claim if is_set_up and files.size > 0 and every ruling in all_rulings { is_ordinary(ruling) } {
    succeeds
  }

  claim if succeeds { result.account.size == files.size }

  // No license is written unless what applies to some file spells it, with that same exception or
  // with none.
  claim if succeeds {
    any whole: Expression {
      result.expression == whole.spdx() and every license: License {
        if mentions(whole, license) {
          any at, file in files {
            is_spelled_by(
              license,
              result.account[at].origin,
              license_lines(file.header, at, good_index),
              good_declarations,
              identifiers,
            )
          }
        }
      }
    }
  }

  // Just the names that the table doesn't have are flagged, in every declaration and in every
  // header that isn't overridden.
  claim if succeeds {
    every at, file in files {
      result.account[at].origin is :overridden(_)
        or flags_all_in(result.unknowns, license_lines(file.header, at, good_index), identifiers)
    }
  }

  claim if succeeds {
    every declaration in good_declarations {
      flags_all_in(result.unknowns, [declaration.line], identifiers)
    }
  }

  claim if succeeds {
    every flag in result.unknowns {
      (any declaration in good_declarations { is_flag_in(flag, [declaration.line], identifiers) })
        or any at, file in files {
          result.account[at].origin is :header
            and is_flag_in(flag, license_lines(file.header, at, good_index), identifiers)
        }
    }
  }

  index = Index.new(identifiers) catch e { fail :bad_table(e) }
  declarations = check_declarations(declared, index) catch e { fail :bad_declarations(e.mistakes) }
  rulings = rulings_for(files, declarations, index)
  release = summarize(rulings, declarations)

  prove every declaration in declarations {
    flags_all_in(release.unknowns, [declaration.line], identifiers)
  } by {
    more_flags_lose_none(
      declaration.parsed.unknowns,
      release.unknowns,
      [declaration.line],
      identifiers,
    )
  }

  prove every at, file in files {
    if rulings[at].origin is not :overridden(_) {
      flags_all_in(release.unknowns, license_lines(file.header, at, index), identifiers)
    }
  } by {
    more_flags_lose_none(
      rulings[at].unknowns,
      release.unknowns,
      license_lines(file.header, at, index),
      identifiers,
    )
  }

  release
}

fn rulings_for(files: [File], declarations: [CheckedDeclaration], index: Index) -> List<Ruling> {
  proved require every declaration in declarations { declaration.is_faithful(index.entries) }
  claim result.size == files.size
  claim every at, file in files {
    result[at].is_for(file.name, header.read(file.header, at, index), declarations)
  }

  claim every at, file in files {
    result[at].is_faithful(license_lines(file.header, at, index), declarations, index.entries)
  }

  var cache = Cache.new(), rulings = List<Ruling>()
  for at, file in files {
    rulings.push(
      ruling_for(file.name, header.read(file.header, at, index), declarations, edit cache)
    )
  }

  rulings
}

fn summarize(rulings: [Ruling], declarations: [CheckedDeclaration]) -> Release fails Problem {
  // No file is left out, and no mistake or flag is lost.
  claim fails
    == (rulings.is_empty()
      or rulings.any(ruling => not ruling.mistakes.is_empty())
      or (terms.combine(rulings.map(ruling => ruling.expression)) fails))
  claim if rulings.any(ruling => not ruling.mistakes.is_empty()) {
    fails :bad_headers(reported) and reported == rulings.flat_map(ruling => ruling.mistakes)
  }

  claim if rulings.size > 0 and every ruling in rulings { is_ordinary(ruling) } { succeeds }
  claim if succeeds {
    result.unknowns
      == rulings.flat_map(ruling => ruling.unknowns)
        + declarations.flat_map(declaration => declaration.parsed.unknowns)
  }

  // The release's expression stands for all of the files. The terms make it up, and each names just
  // the files that need it.
  claim if succeeds {
    any parts: List<Expression> {
      parts.size == result.terms.size
        and result.expression == join(:all, parts).spdx()
        and stands_for(join(:all, parts), rulings.map(ruling => ruling.expression))
        and every at, term in result.terms {
          term.expression == parts[at].spdx()
            and are_responsible(term.files, parts[at], rulings.map(ruling => ruling.expression))
        }
    }
  }

  // The account has each file once, with what applies to it.
  claim if succeeds {
    result.account.size == rulings.size and every at, entry in result.account {
      entry.origin == rulings[at].origin
        and entry.expression == simplify(rulings[at].expression).spdx()
    }
  }

  claim if succeeds { result.unused == unused_declarations(declarations, rulings) }

  // The account's expressions together mean what the release's does.
  claim if succeeds {
    any overall: Expression {
      result.expression == overall.spdx() and any own: List<Expression> {
        is_account_of(result.account, own) and means_all(overall, own)
      }
    }
  }

  if rulings.is_empty() { fail :no_headers }
  if rulings.any(ruling => not ruling.mistakes.is_empty()) {
    fail :bad_headers(rulings.flat_map(ruling => ruling.mistakes))
  }

  expressions = rulings.map(ruling => ruling.expression)
  combined = terms.combine(expressions) catch e {
    fail :bad_headers([Mistake { kind: :too_intricate, place: Place.start_of(:file(e.file)) }])
  }

  whole = join(:all, combined.terms.map(term => term.expression))
  account = List.filled_by(rulings.size, at => {
    Entry { expression: combined.simplified[at].text.value, origin: rulings[at].origin }
  })

  prove stands_for(whole, expressions)
  spec simplified = combined.simplified.map(one => one.expression)
  prove is_account_of(account, simplified) and means_all(whole, simplified)

  Release {
    expression: whole.spdx(),
    terms: combined.terms.map(term => Term {
      expression: term.expression.spdx(),
      files: term.files,
    }),
    unknowns: rulings.flat_map(ruling => ruling.unknowns)
      + declarations.flat_map(declaration => declaration.parsed.unknowns),
    account,
    unused: unused_declarations(declarations, rulings),
  }
}

spec fn is_account_of(account: [Entry], own: [Expression]) -> Bool {
  account.size == own.size and every at, entry in account { entry.expression == own[at].spdx() }
}

spec fn is_ordinary(ruling: Ruling) -> Bool {
  ruling.mistakes.is_empty() and has_no_and_in_choice(ruling.expression)
}

// Whether `whole` is satisfied by the same sets of licenses as all of the parts, and has only
// their licenses.
spec fn stands_for(whole: Expression, parts: [Expression]) -> Bool {
  is_drawn_from(whole, parts) and means_all(whole, parts)
}

spec fn means_all(whole: Expression, parts: [Expression]) -> Bool {
  every chosen: SpecSet<License> {
    holds(whole, chosen) == every part in parts { holds(part, chosen) }
  }
}

export fn problem_message(problem: Problem) -> Text { problem.text() }

export fn mistake_message(mistake: Mistake) -> Text { mistake.message() }

// A name for the kind of mistake, such as "no_license", for a program to test.
export fn mistake_code(mistake: Mistake) -> Text { mistake.kind.name }
