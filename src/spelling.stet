// Which licenses a line's tokens spell, and which of its names are unknown. The parser is proved
// against this, which knows nothing of the grammar: a name is a whole run of words, and it's an
// exception if it follows WITH.

import ./expression { Expression, License, mentions }
import ./identifiers { Table }
import ./parser { Unknown }
import ./tokens { Symbol, Token }

// Whether the expression has each license that the tokens spell, and no other.
pub spec fn has_licenses_of(whole: Expression, tokens: [Token], entries: Table) -> Bool {
  keeps_licenses([whole], tokens, 0, tokens.size, entries)
    and adds_no_license([whole], tokens, entries)
}

pub spec fn keeps_licenses(
  parts: [Expression],
  tokens: [Token],
  from: Int,
  to: Int,
  entries: Table,
) -> Bool {
  every at in from..to {
    if starts_license(tokens, at) {
      any part in parts { has_license_at(part, tokens, at, entries) }
    }
  }
}

pub spec fn has_license_at(part: Expression, tokens: [Token], at: Int, entries: Table) -> Bool {
  any license: License {
    mentions(part, license) and is_spelled_at(license, tokens, at, entries)
  }
}

pub spec fn adds_no_license(parts: [Expression], tokens: [Token], entries: Table) -> Bool {
  every part in parts {
    every license: License {
      if mentions(part, license) { is_spelled(license, tokens, entries) }
    }
  }
}

pub spec fn is_spelled(license: License, tokens: [Token], entries: Table) -> Bool {
  any at in 0..tokens.size {
    starts_license(tokens, at) and is_spelled_at(license, tokens, at, entries)
  }
}

// If WITH follows the name, the license has to have the exception that follows WITH. If not, it may
// only have one that the name itself stands for.
pub spec fn is_spelled_at(license: License, tokens: [Token], at: Int, entries: Table) -> Bool {
  opaque

  end = name_end(tokens, at)
  if not has_symbol(tokens, end, :with_) { return names_license(tokens, at, license, entries) }

  names_license(tokens, at, License { id: license.id }, entries)
    and license.exception is some(exception)
    and names_exception(tokens, end + 1, exception, entries)
}

pub spec fn names_license(tokens: [Token], at: Int, license: License, entries: Table) -> Bool {
  name = name_at(tokens, at, entries)
  if entries.knows(name) { return entries.gives(name, :license(license)) }
  license.id == name and license.exception is none
}

pub spec fn names_exception(tokens: [Token], at: Int, exception: Text, entries: Table) -> Bool {
  name = name_at(tokens, at, entries)
  if entries.knows(name) { entries.gives(name, :exception(exception)) } else { exception == name }
}

// Whether each unknown name that starts before `to` has a flag, and only unknown names do.
pub spec fn are_flags_of(flags: [Unknown], tokens: [Token], to: Int, entries: Table) -> Bool {
  flags_all(flags, tokens, to, entries)
    and every flag in flags { is_flag_of(flag, tokens, entries) }
}

pub spec fn flags_all(flags: [Unknown], tokens: [Token], to: Int, entries: Table) -> Bool {
  every at in 0..to {
    if starts_unknown(tokens, at, entries) {
      any flag in flags { is_flag_at(flag, tokens, at, entries) }
    }
  }
}

pub spec fn is_flag_of(flag: Unknown, tokens: [Token], entries: Table) -> Bool {
  any at in 0..tokens.size { is_flag_at(flag, tokens, at, entries) }
}

pub spec fn is_flag_at(flag: Unknown, tokens: [Token], at: Int, entries: Table) -> Bool {
  starts_unknown(tokens, at, entries)
    and flag.name == name_at(tokens, at, entries)
    and flag.place == tokens[at].place
}

pub spec fn starts_unknown(tokens: [Token], at: Int, entries: Table) -> Bool {
  starts_name(tokens, at) and not entries.knows(name_at(tokens, at, entries))
}

// After WITH, a last word "exception" is only part of the name if the table has it that way.
pub spec fn name_at(tokens: [Token], at: Int, entries: Table) -> [u8] {
  opaque

  if not has_symbol(tokens, at, :word) { return [] }
  end = name_end(tokens, at)
  has_noun = has_symbol(tokens, at - 1, :with_)
    and end > at + 1
    and tokens[end - 1].text.equals_no_case_ascii("exception")
    and not entries.knows(spaced(tokens[at..end]))
  if has_noun { spaced(tokens[at..end - 1]) } else { spaced(tokens[at..end]) }
}

pub spec fn spaced(words: [Token]) -> [u8] {
  claim if words.size == 1 { result == words[0].text }

  words.map(word => word.text).join(" ")
}

pub spec fn name_end(tokens: [Token], at: Int) -> Int {
  claim at <= result and (result == at or result <= tokens.size)
  claim every inside in at..result { has_symbol(tokens, inside, :word) }
  claim not has_symbol(tokens, result, :word)
  decreases max(tokens.size - at, 0)

  if has_symbol(tokens, at, :word) { name_end(tokens, at + 1) } else { at }
}

pub spec fn starts_license(tokens: [Token], at: Int) -> Bool {
  starts_name(tokens, at) and not has_symbol(tokens, at - 1, :with_)
}

// Whether no expression could have this comma or opening parenthesis: it follows an operand, and
// isn't a comma before AND or OR.
pub spec fn breaks_off(tokens: [Token], at: Int) -> Bool {
  ends_operand(tokens, at - 1)
    and (has_symbol(tokens, at, :open)
      or (has_symbol(tokens, at, :comma)
        and not has_symbol(tokens, at + 1, :and_)
        and not has_symbol(tokens, at + 1, :or_)))
}

pub spec fn ends_operand(tokens: [Token], at: Int) -> Bool {
  has_symbol(tokens, at, :word) or has_symbol(tokens, at, :close)
}

spec fn starts_name(tokens: [Token], at: Int) -> Bool {
  has_symbol(tokens, at, :word) and not has_symbol(tokens, at - 1, :word)
}

pub spec fn has_symbol(tokens: [Token], at: Int, symbol: Symbol) -> Bool {
  0 <= at < tokens.size and tokens[at].symbol == symbol
}
