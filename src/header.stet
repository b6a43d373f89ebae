// Parses the license lines in a file's header.

import ./expression { Expression, License, holds, join, mentions }
import ./identifiers { Index, Table }
import ./lines { Line, license_lines, parse_line }
import ./mistakes { Mistake }
import ./parser { Unknown }
import ./spelling { flags_all, is_flag_of, is_spelled }
import ./tokens { Place }

// What a header says. The expression joins all of its license lines with AND, and is only the
// whole story if there are no mistakes.
pub data Reading {
  expression: Expression,
  unknowns: List<Unknown>,
  mistakes: List<Mistake>,

  // A line counts even if it's wrong or misplaced. Without one, the only mistake is `no_license`.
  has_license_line: Bool,
}

pub fn read(header: [u8], file: Size, index: Index) -> Reading {
  spec all_lines = license_lines(header, file, index)

  claim result.has_license_line == (all_lines.size > 0)
  claim result.has_license_line or (result.mistakes is [only] and only.kind is :no_license)

  // No license line is passed over, and a header has to have one.
  claim result.mistakes.is_empty()
    == (all_lines.size > 0 and every line in all_lines { parse_line(line, index) succeeds })
  claim if result.mistakes.is_empty() {
    every chosen: SpecSet<License> {
      holds(result.expression, chosen)
        == every line in all_lines { holds(parse_line(line, index).expression, chosen) }
    }
  }

  claim every license: License {
    if mentions(result.expression, license) { is_spelled_in(license, all_lines, index.entries) }
  }

  claim every flag in result.unknowns { is_flag_in(flag, all_lines, index.entries) }
  claim if result.mistakes.is_empty() { flags_all_in(result.unknowns, all_lines, index.entries) }

  var expressions = List<Expression>(), unknowns = List<Unknown>(), mistakes = List<Mistake>()
  found = license_lines(header, file, index)
  for at, line in found {
    invariant mistakes.is_empty() == every done in found[..at] { parse_line(done, index) succeeds }
    invariant if mistakes.is_empty() {
      expressions.size == at and every done in 0..at {
        expressions[done] == parse_line(found[done], index).expression
      }
    }

    invariant every part in expressions {
      every license: License {
        if mentions(part, license) { is_spelled_in(license, found, index.entries) }
      }
    }

    invariant if mistakes.is_empty() { flags_all_in(unknowns, found[..at], index.entries) }

    parsed = parse_line(line, index) catch e {
      mistakes.push(e)
      continue
    }

    expressions.push(parsed.expression)
    unknowns.extend(parsed.unknowns)
  }

  if found.is_empty() {
    mistakes.push(Mistake { kind: :no_license, place: Place.start_of(:file(file)) })
  }

  Reading {
    expression: join(:all, expressions),
    unknowns,
    mistakes,
    has_license_line: not found.is_empty(),
  }
}

// Whether one of the lines spells this license, with just this exception or with none.
pub spec fn is_spelled_in(license: License, found: [Line], entries: Table) -> Bool {
  opaque

  any line in found {
    line is :expression(spelled, _) and is_spelled(license, spelled, entries)
  }
}

// Whether the flag has the spelling and the place of an unknown name in one of the lines.
pub spec fn is_flag_in(flag: Unknown, found: [Line], entries: Table) -> Bool {
  opaque

  any line in found {
    line is :expression(spelled, _) and is_flag_of(flag, spelled, entries)
  }
}

// Whether every unknown name in the lines has a flag.
pub spec fn flags_all_in(flags: [Unknown], found: [Line], entries: Table) -> Bool {
  opaque

  every line in found {
    if line is :expression(spelled, _) { flags_all(flags, spelled, spelled.size, entries) }
  }
}

pub proof fn more_flags_lose_none(
  fewer: [Unknown],
  more: [Unknown],
  found: [Line],
  entries: Table,
) {
  require flags_all_in(fewer, found, entries), every flag in fewer { more.has(flag) }
  claim flags_all_in(more, found, entries)
}
