// The caller's table of identifiers, and what a name in a header means by it.

import ./expression { License }
import ./tokens

// An old name, which may be several words. `current` is a listed license, a listed exception, or
// one of each, as in "GPL-2.0-only WITH Classpath-exception-2.0".
pub data Alias { old: Text, current: Text }

pub data Table { licenses: List<Text>, exceptions: List<Text> = [], aliases: List<Alias> = [] }

// Each case holds the entry that's at fault.
pub type TableProblem = not_a_name(Text) | two_meanings(Text) | bad_target(Text)

TableProblem is Shown {
  fn text(self) -> Text {
    match self {
      :not_a_name(name) => "no header could spell the table's entry \"{name}\""
      :two_meanings(name) => "the table gives \"{name}\" two meanings"
      :bad_target(name) => "the alias \"{name}\" has to stand for a listed license, a listed exception, or one WITH the other"
    }
  }
}

pub type Meaning = license(License) | exception(Text)

// A table that has been checked. The keys are in lower case, since SPDX ignores an identifier's
// case.
pub type Index {
  listed: Map<Text, Meaning>,
  aliases: Map<Text, Meaning>,

  // Each alias's first word, its first two words, and so on up to all of it.
  alias_beginnings: Set<Text>,
}

pub fn Index.new(entries: Table) -> Index fails TableProblem {
  alias_beginnings = Set.of(entries.aliases.flat_map(alias => beginnings(alias.old.lower_ascii())))
  var index = Index { listed: Map(), aliases: Map(), alias_beginnings }
  for id in entries.licenses { index.add_listed(id, :license(License { id })) }
  for id in entries.exceptions { index.add_listed(id, :exception(id)) }
  for alias in entries.aliases { index.add_alias(alias) }
  index
}

// Returns none for a name that the table doesn't have.
pub fn Index.look_up(self, name: Str) -> Meaning? {
  @aliases.get(name.lower_ascii()) else @look_up_listed(name)
}

// Whether these are the first words of an alias, or all of one.
pub fn Index.begins_alias(self, words: Str) -> Bool { @alias_beginnings.has(words.lower_ascii()) }

fn beginnings(name: Str) -> List<Text> {
  words = name.words().list()
  List.filled_by(words.size, last => words[..last + 1].join(" "))
}

// Any listed license may take a plus, for "or later". An alias may not, since adding one to its
// target would turn GPL-2.0+ into GPL-2.0-only+.
fn Index.look_up_listed(self, name: Str) -> Meaning? {
  key = name.lower_ascii()
  if @listed.get(key) is some(meaning) { return meaning }

  :license(license) = try @listed.get(try key.strip_suffix("+")) else return none
  :license(License { id: "{license.id}+" })
}

fn Index.add_listed(edit self, id: Str, meaning: Meaning) fails TableProblem {
  if not tokens.is_word(id) { fail :not_a_name(id) }
  if @listed.get_or_insert(id.lower_ascii(), meaning) != meaning { fail :two_meanings(id) }
}

fn Index.add_alias(edit self, alias: Alias) fails TableProblem {
  if not alias.old.split(' ').all(word => tokens.is_word(word)) { fail :not_a_name(alias.old) }
  meaning = @look_up_target(alias.current) else fail :bad_target(alias.old)

  key = alias.old.lower_ascii()
  if @listed.get(key) is some(listed) and listed != meaning { fail :two_meanings(alias.old) }
  if @aliases.get_or_insert(key, meaning) != meaning { fail :two_meanings(alias.old) }
}

fn Index.look_up_target(self, target: Str) -> Meaning? {
  match target.words().list() {
    [name] => @look_up_listed(name)
    [name, operator, exception_name] if operator.equals_no_case_ascii("with") => {
      :license(license) = try @look_up_listed(name) else return none
      :exception(exception) = try @look_up_listed(exception_name) else return none
      :license(License { ..license, exception })
    }
    else => none
  }
}
