// Parses the license lines in a file's header.

import ./expression { Expression, join }
import ./identifiers { Index }
import ./lines { Line, license_lines }
import ./mistakes { Mistake }
import ./parser { Parsed, Unknown }
import ./tokens { Place }

// What a header says. The expression joins all of its license lines with AND, and is only the
// whole story if there are no mistakes.
pub data Reading { expression: Expression, unknowns: List<Unknown>, mistakes: List<Mistake> }

pub fn read(header: [u8], file: Size, index: Index) -> Reading {
  var expressions = List<Expression>(), unknowns = List<Unknown>(), mistakes = List<Mistake>()
  found = license_lines(header, file, index)
  for line in found {
    parsed = parse_line(line, index) catch e {
      mistakes.push(e)
      continue
    }

    expressions.push(parsed.expression)
    unknowns.extend(parsed.unknowns)
  }

  if found.is_empty() {
    mistakes.push(Mistake { kind: :no_license, place: Place { file, line: 1, column: 1 } })
  }

  Reading { expression: join(:all, expressions), unknowns, mistakes }
}

fn parse_line(line: Line, index: Index) -> Parsed fails Mistake {
  match line {
    :expression(all_tokens, start) => parser.parse(all_tokens, start, index)
    :unreadable(mistake) => fail mistake
  }
}
