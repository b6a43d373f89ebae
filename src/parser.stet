// Parses SPDX's license expressions, and the commas that Debian's add. From loosest to tightest:
//
//   sentence = choice { "," ("and" | "or") choice }
//   choice   = all_of { "or" all_of }
//   all_of   = operand { "and" operand }
//   operand  = "(" sentence ")" | name [ "with" name [ "exception" ] ]

import ./aliases { alias_size, has_joint }
import ./expression { Expression, Joint, License, join }
import ./identifiers { Index }
import ./mistakes { Mistake, MistakeKind }
import ./spelling {
  adds_no_license, are_flags_of, breaks_off, ends_operand, has_licenses_of, has_symbol,
  is_spelled_at, keeps_licenses, name_at, name_end, names_exception, names_license, spaced,
}
import ./tokens { Place, Symbol, Token, name_of, sentence_end }

// Everything that walks an expression recurses, on the stack of the caller's thread.
pub const max_nesting = 100

// A use of a name that the table doesn't have.
pub data Unknown { name: Text, place: Place }

pub data Parsed { expression: Expression, unknowns: List<Unknown> }

type Parser {
  index: read Index,
  tokens: [Token],
  end: Place,
  at: Size = 0,
  unknowns: List<Unknown> = [],
}

// `start` is where the expression should be, and is reported if there are no tokens.
pub fn parse(tokens: [Token], start: Place, index: Index) -> Parsed fails Mistake {
  // Each license keeps its name and its exception, and none is lost or made up.
  claim if succeeds { has_licenses_of(result.expression, tokens, index.entries) }
  claim if succeeds {
    are_flags_of(result.unknowns, tokens, tokens.size, index.entries)
  }

  claim if succeeds {
    every at in 0..tokens.size { not breaks_off(tokens, at) }
  }

  var parser = Parser { index, tokens, end: tokens.last()?.end() else start }
  expression = parser.sentence(0)
  if parser.is_at(:close) { fail parser.mistake(:unopened_parenthesis) }
  if parser.at < tokens.size { fail parser.mistake(:expected_operator) }

  Parsed { expression, unknowns: parser.unknowns }
}

// "A, and B, or C" is refused, since its two readings offer different choices.
fn Parser.sentence(edit self, depth: Size) -> Expression fails Mistake {
  proved require @is_between_licenses()
  claim if succeeds { @has_read([result], old self) }

  var operands: List<Expression> = [@choice(depth)], joint: Joint? = none
  while @eat(:comma) {
    invariant joint is not none or operands.size == 1
    invariant @has_read(operands, old self)

    if not (@is_at(:and_) or @is_at(:or_)) { fail @mistake(:bad_comma) }
    next: Joint = if @is_at(:and_) { :all } else { :any }
    if joint is some(earlier) and earlier != next { fail @mistake(:mixed_commas) }

    joint = next
    @at += 1
    operands.push(@choice(depth))
  }

  if joint is some(kind) { join(kind, operands) } else { operands[0] }
}

fn Parser.choice(edit self, depth: Size) -> Expression fails Mistake {
  proved require @is_between_licenses()
  claim if succeeds { @has_read([result], old self) }

  var operands: List<Expression> = [@all_of(depth)]
  while @eat(:or_) {
    invariant @has_read(operands, old self)

    operands.push(@all_of(depth))
  }

  join(:any, operands)
}

fn Parser.all_of(edit self, depth: Size) -> Expression fails Mistake {
  proved require @is_between_licenses()
  claim if succeeds { @has_read([result], old self) }

  var operands: List<Expression> = [@operand(depth)]
  while @eat(:and_) {
    invariant @has_read(operands, old self)

    operands.push(@operand(depth))
  }

  join(:all, operands)
}

fn Parser.operand(edit self, depth: Size) -> Expression fails Mistake {
  proved require @is_between_licenses()
  claim if succeeds { @has_read([result], old self) }

  if not @is_at(:open) { return :license(@license_with_exception()) }
  if depth >= max_nesting { fail @mistake(:too_deep) }

  open = @tokens[@at]
  @at += 1
  inner = @sentence(depth + 1)
  if @at == @tokens.size { fail mistake_at(open, :unclosed_parenthesis) }
  if not @eat(:close) { fail @mistake(:expected_operator) }
  if @is_at(:with_) { fail @mistake(:exception_on_group) }

  inner
}

fn Parser.license_with_exception(edit self) -> License fails Mistake {
  proved require @is_between_licenses()
  claim if succeeds { @has_read([:license(result)], old self) }

  var license = @license()
  if @is_at(:with_) and license.exception is none {
    @at += 1
    license.exception = @exception()
  }

  if @is_at(:with_) { fail @mistake(:second_exception) }
  prove is_spelled_at(license, @tokens, old @at, @index.entries)
  license
}

fn Parser.license(edit self) -> License fails Mistake {
  proved require @is_between_licenses()
  claim if succeeds { @has_passed_name(old self) }
  claim if succeeds { names_license(@tokens, old @at, result, @index.entries) }

  follows_or = @at > 0 and @tokens[@at - 1].symbol is :or_
  words = @eat_words()
  if words.is_empty() { fail @mistake(:expected_license) }

  prove spaced(words) == name_at(@tokens, old @at, @index.entries)
  match @index.look_up(name_of(words)) {
    some(:license(license)) => license
    some(:exception(_)) => fail mistake_at(words[0], :detached_exception)
    none => {
      // "GPL-2.0 or later" would otherwise be a choice between GPL-2.0-only and a license "later".
      if follows_or and words[0].text.trim_chars(sentence_end).equals_no_case_ascii("later") {
        fail mistake_at(words[0], :or_later)
      }

      License { id: flag(words, @index, edit @unknowns) }
    }
  }
}

fn Parser.exception(edit self) -> Text fails Mistake {
  proved require has_symbol(@tokens, @at - 1, :with_)
  claim if succeeds { @has_passed_name(old self) }
  claim if succeeds { names_exception(@tokens, old @at, result, @index.entries) }

  spelled = @eat_words()
  if spelled.is_empty() { fail @mistake(:expected_exception) }

  // In Debian's "with OpenSSL exception", the last word isn't part of the name.
  has_noun = spelled.size > 1
    and spelled[spelled.size - 1].is_exception_noun()
    and @index.look_up(name_of(spelled)) is none
  words = if has_noun { spelled[..spelled.size - 1] } else { spelled }

  prove spaced(words) == name_at(@tokens, old @at, @index.entries)
  match @index.look_up(name_of(words)) {
    some(:exception(exception)) => exception
    some(:license(_)) => fail mistake_at(words[0], :not_an_exception)
    none => flag(words, @index, edit @unknowns)
  }
}

// Records a name that the table doesn't have, and returns it as it's spelled. Only an alias can be
// several words, so an unknown name that is has lost an operator.
fn flag(words: [Token], index: Index, edit unknowns: List<Unknown>) -> Text fails Mistake {
  require not words.is_empty()

  if words.size > 1 {
    fail mistake_at(extra_word(words, index), :expected_operator)
  }

  unknowns.push(Unknown { name: words[0].text, place: words[0].place })
  words[0].text
}

// Where an unknown name of several words needs an operator. In "GPL-2.0 or later version", that's
// after the alias, and not at its own "or".
fn extra_word(words: [Token], index: Index) -> Token {
  size = alias_size(words, index)
  if has_joint(name_of(words[..size])) { words[size] } else { words[1] }
}

fn Parser.eat_words(edit self) -> List<Token> {
  claim @at == name_end(@tokens, old @at)
  claim old @at <= @at <= @tokens.size and result == @tokens[old @at..@at]

  start = @at
  while @is_at(:word) { @at += 1 }
  copy @tokens[start..@at]
}

fn Parser.is_at(self, symbol: Symbol) -> Bool { @tokens.get(@at)?.symbol == symbol }

fn Parser.eat(edit self, symbol: Symbol) -> Bool {
  if not @is_at(symbol) { return false }
  @at += 1
  true
}

// A mistake at the next token, or at the end if there's none.
fn Parser.mistake(self, kind: MistakeKind) -> Mistake {
  token = @tokens.get(@at) else return Mistake { kind, place: @end }
  mistake_at(token, if token.symbol is :stray { :bad_character } else { kind })
}

fn mistake_at(token: Token, kind: MistakeKind) -> Mistake {
  Mistake { kind, place: token.place, found: token.text }
}

spec fn Parser.is_between_licenses(self) -> Bool {
  not ends_operand(@tokens, @at - 1) and not has_symbol(@tokens, @at - 1, :with_)
}

// Whether the parts have the licenses in the tokens that were passed since `before`.
spec fn Parser.has_read(self, parts: [Expression], before: Parser) -> Bool {
  @follows(before)
    and keeps_licenses(parts, @tokens, before.at, @at, @index.entries)
    and adds_no_license(parts, @tokens, @index.entries)
}

spec fn Parser.has_passed_name(self, before: Parser) -> Bool {
  @follows(before) and before.at < @at and @at == name_end(@tokens, before.at)
}

spec fn Parser.follows(self, before: Parser) -> Bool {
  @tokens == before.tokens
    and identical(@index, before.index)
    and before.at <= @at <= @tokens.size
    and (@has_flagged() or not before.has_flagged())
    and every passed in before.at..@at { not breaks_off(@tokens, passed) }
}

spec fn Parser.has_flagged(self) -> Bool { are_flags_of(@unknowns, @tokens, @at, @index.entries) }
