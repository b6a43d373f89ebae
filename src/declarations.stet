// Reads the licenses that a caller declares for files.

import ./aliases { with_whole_aliases }
import ./identifiers { Index }
import ./lines { Line, parse_line }
import ./mistakes { Mistake }
import ./parser { Parsed }
import ./patterns { Pattern }
import ./tokens { Place }

// The expression is one line, with no tag or comment marks. One that isn't an override is a
// fallback.
pub data Declaration { pattern: List<u8>, expression: List<u8>, is_override: Bool = false }

// A declaration that has been read.
pub data Rule { pattern: Pattern, parsed: Parsed, is_override: Bool }

pub data BadDeclarations { mistakes: List<Mistake> }

pub fn read_rules(declarations: [Declaration], index: Index) -> List<Rule> fails BadDeclarations {
  var rules = List<Rule>(), mistakes = List<Mistake>()
  for at, declaration in declarations {
    rule = read_rule(declaration, at, index) catch e {
      mistakes.push(e)
      continue
    }

    rules.push(rule)
  }

  if not mistakes.is_empty() { fail BadDeclarations { mistakes } }
  rules
}

fn read_rule(declaration: Declaration, at: Size, index: Index) -> Rule fails Mistake {
  pattern = Pattern.parse(declaration.pattern)
    else fail Mistake { kind: :bad_pattern, place: start_of(at) }

  parsed = parse_line(declared_line(declaration, at, index), index)
  Rule { pattern, parsed, is_override: declaration.is_override }
}

// The declaration's expression, in the form that a header's license lines have.
fn declared_line(declaration: Declaration, at: Size, index: Index) -> Line {
  start = start_of(at)
  :expression(with_whole_aliases(tokens.split(declaration.expression, start), index), start)
}

fn start_of(at: Size) -> Place { Place { source: :declaration(at), line: 1, column: 1 } }
