// What can be wrong with a header or a declaration.

import ./tokens { Place }

pub table MistakeKind  | explanation: Str {
  no_license           | "the header has no license line"
  bad_encoding         | "the header is in UTF-16 or UTF-32, so save it as UTF-8"
  missing_colon        | "expected a colon after SPDX-License-Identifier"
  misplaced_tag        | "this license isn't read in the middle of a line, so give it a line of its own"
  misplaced_pointer    | "nothing after a pointer is read as part of the license, so put the pointer last"
  unclear_wrap         | "this may be more of the license line above, so join the two, or put a blank line between them"
  unclear_choice       | "the text before this license line may offer a choice, so write one line with OR"
  bad_character        | "this character can't be in a license expression"
  expected_license     | "expected a license"
  expected_exception   | "expected an exception after WITH"
  expected_operator    | "expected AND, OR or WITH"
  unclosed_parenthesis | "this parenthesis is never closed"
  unopened_parenthesis | "this parenthesis was never opened"
  bad_comma            | "expected AND or OR after a comma"
  mixed_commas         | "mixing \", and\" with \", or\" needs parentheses"
  detached_exception   | "an exception has to follow its license and WITH"
  not_an_exception     | "the table has this as a license, and not an exception"
  exception_on_group   | "WITH has to follow one license, and not a parenthesis"
  second_exception     | "this license already has an exception"
  or_later             | "write \"or later\" as a plus, or use an -or-later identifier"
  too_deep             | "parentheses are nested too deeply"
  too_intricate        | "the choices are too intricate to work out which terms this file needs"
  bad_pattern          | "a pattern can't be empty, or have three stars in a row"
}

// `found` is the text at that place, in printable ASCII. It's empty if something is missing there.
pub data Mistake { kind: MistakeKind, place: Place, found: Text = "" }

// Says what's wrong, but not where, since only the caller knows the file's name.
pub fn Mistake.message(self) -> Text {
  if @found.is_empty() { @kind.explanation } else { "{@kind.explanation}, at \"{@found}\"" }
}
