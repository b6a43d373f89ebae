// Reads the licenses that a caller declares for files.

import ./aliases { with_whole_aliases }
import ./expression { License, mentions }
import ./header { flags_all_in, is_flag_in, is_spelled_in }
import ./identifiers { Index, Table }
import ./lines { Line, parse_line }
import ./mistakes { Mistake }
import ./parser { Parsed }
import ./patterns { Pattern }
import ./tokens { Place }

// The expression is one line, with no tag or comment marks. One that isn't an override is a
// fallback.
pub data Declaration { pattern: List<u8>, expression: List<u8>, is_override: Bool = false }

// A declaration whose pattern and expression have both been parsed.
pub data CheckedDeclaration {
  pattern: Pattern,
  line: ProofOnly<Line>,
  parsed: Parsed,
  is_override: Bool,
}

pub data BadDeclarations { mistakes: List<Mistake> }

pub fn check_declarations(declarations: [Declaration], index: Index) -> List<CheckedDeclaration>
    fails BadDeclarations {
  // Every declaration is checked, and no mistake is lost.
  claim succeeds
    == every at, declaration in declarations { check_declaration(declaration, at, index) succeeds }
  claim every at, declaration in declarations {
    if check_declaration(declaration, at, index) fails mistake {
      fails bad and bad.mistakes.has(mistake)
    }
  }

  claim if succeeds {
    result.size == declarations.size and every at, declaration in declarations {
      result[at] == check_declaration(declaration, at, index)
    }
  }

  claim if succeeds {
    every checked in result { checked.is_faithful(index.entries) }
  }

  var good = List<CheckedDeclaration>(), mistakes = List<Mistake>()
  for at, declaration in declarations {
    invariant mistakes.is_empty()
      == every done in 0..at { check_declaration(declarations[done], done, index) succeeds }
    invariant every done in 0..at {
      if check_declaration(declarations[done], done, index) fails mistake { mistakes.has(mistake) }
    }

    invariant if mistakes.is_empty() {
      good.size == at and every done in 0..at {
        good[done] == check_declaration(declarations[done], done, index)
      }
    }

    checked = check_declaration(declaration, at, index) catch e {
      mistakes.push(e)
      continue
    }

    good.push(checked)
  }

  if not mistakes.is_empty() { fail BadDeclarations { mistakes } }
  good
}

fn check_declaration(declaration: Declaration, at: Size, index: Index) -> CheckedDeclaration
    fails Mistake {
  claim succeeds
    == (Pattern.parse(declaration.pattern) is not none
      and (parse_line(declared_line(declaration, at, index), index) succeeds))
  claim if succeeds {
    Pattern.parse(declaration.pattern) == result.pattern
      and result.line == declared_line(declaration, at, index)
      and result.parsed == parse_line(result.line, index)
      and result.is_override == declaration.is_override
  }

  claim if succeeds { result.is_faithful(index.entries) }

  pattern = Pattern.parse(declaration.pattern)
    else fail Mistake { kind: :bad_pattern, place: Place.start_of(:declaration(at)) }

  line = declared_line(declaration, at, index)
  parsed = parse_line(line, index)
  CheckedDeclaration {
    pattern,
    line: proof_only(line),
    parsed,
    is_override: declaration.is_override,
  }
}

// The declaration's expression, in the form that a header's license lines have.
fn declared_line(declaration: Declaration, at: Size, index: Index) -> Line {
  start = Place.start_of(:declaration(at))
  written = tokens.split(tokens.with_plain_spaces(declaration.expression), start)
  :expression(with_whole_aliases(written, index), start)
}

// Whether its line spells each license in its expression, and its flags are of just that line's
// unknown names.
pub spec fn CheckedDeclaration.is_faithful(self, entries: Table) -> Bool {
  flags_all_in(@parsed.unknowns, [@line], entries)
    and (every flag in @parsed.unknowns { is_flag_in(flag, [@line], entries) })
    and every license: License {
      if mentions(@parsed.expression, license) { is_spelled_in(license, [@line], entries) }
    }
}
