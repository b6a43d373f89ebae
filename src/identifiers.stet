// The caller's table of identifiers, and what a name in a header means by it.

import ./aliases { hides_expression }
import ./expression { License }
import ./tokens

// An old name, which may be several words, with commas and operators between them. `current` is a
// listed license, a listed exception, or one of each, as in "GPL-2.0-only WITH
// Classpath-exception-2.0".
pub data Alias { old: Text, current: Text }

pub data Table { licenses: List<Text>, exceptions: List<Text> = [], aliases: List<Alias> = [] }

// Each case holds the entry that's at fault.
pub type TableProblem = not_a_name(Text) | two_meanings(Text) | bad_target(Text)

TableProblem is Shown {
  fn text(self) -> Text {
    match self {
      :not_a_name(name) => "no header could spell the table's entry \"{name}\""
      :two_meanings(name) => "the table gives \"{name}\" two meanings"
      :bad_target(name) => "the alias \"{name}\" has to stand for a listed license, a listed exception, or one WITH the other"
    }
  }
}

pub type Meaning = license(License) | exception(Text)

// A table that has been checked.
pub type Index {
  names: Names,

  // Each alias's first word, its first two words, and so on up to all of it.
  alias_beginnings: Set<Text>,

  // No name that the table knows has more bytes than this, even with a plus.
  pub readonly longest_name: Int,
  pub readonly entries: ProofOnly<Table>,
}
  claim @names.is_of(@entries)

// The keys are in lower case, since SPDX ignores an identifier's case.
type Names { listed: Map<Text, Meaning>, aliases: Map<Text, Meaning> }

pub fn Index.new(entries: Table) -> Index fails TableProblem {
  claim if succeeds { result.entries == entries }

  names = Names.new(entries)
  keys = names.listed.keys() + names.aliases.keys()
  index = Index {
    names,
    alias_beginnings: Set.of(entries.aliases.flat_map(alias => beginnings(alias.key()))),
    longest_name: keys.map(key => key.size + 1).max() else 0,
    entries: proof_only(entries),
  }

  for alias in entries.aliases {
    if hides_expression(alias.old, index) { fail :two_meanings(alias.old) }
  }

  index
}

// Returns none for a name that the table doesn't have.
pub fn Index.look_up(self, name: Str) -> Meaning? {
  // Every entry is found, and a name only gets the meaning of an entry with that very name.
  claim (result is not none) == @entries.knows(name)
  claim if result is some(meaning) { @entries.gives(name, meaning) }

  @names.aliases.get(name.lower_ascii()) else @names.look_up_listed(name)
}

pub fn Index.is_alias(self, name: Str) -> Bool {
  claim result == @entries.is_alias(name)

  @names.aliases.has(name.lower_ascii())
}

// Whether these are the first words of an alias, or all of one.
pub fn Index.begins_alias(self, words: Str) -> Bool { @alias_beginnings.has(words.lower_ascii()) }

fn Alias.key(self) -> Text { tokens.respaced(@old).lower_ascii() }

fn beginnings(name: Str) -> List<Text> {
  words = name.words().list()
  List.filled_by(words.size, last => words[..last + 1].join(" "))
}

fn Names.new(entries: Table) -> Names fails TableProblem {
  claim if succeeds { result.is_of(entries) }

  var names = Names { listed: Map(), aliases: Map() }
  for at, id in entries.licenses {
    invariant every done in entries.licenses[..at] {
      names.listed.get(done.lower_ascii()) is some(:license(_))
    }

    names.add_listed(id, :license(License { id }))
  }

  for at, id in entries.exceptions {
    invariant every key, meaning in names.listed { entries.lists(key, meaning) }
    invariant every done in entries.licenses {
      names.listed.get(done.lower_ascii()) is some(:license(_))
    }

    invariant every done in entries.exceptions[..at] { names.listed.has(done.lower_ascii()) }

    names.add_listed(id, :exception(id))
  }

  for at, alias in entries.aliases {
    invariant every key, meaning in names.aliases { entries.has_alias(key, meaning) }
    invariant every done in entries.aliases[..at] { names.aliases.has(done.key()) }

    names.add_alias(alias)
  }

  names
}

// Any listed license may take a plus, for "or later". An alias may not, since adding one to its
// target would turn GPL-2.0+ into GPL-2.0-only+.
fn Names.look_up_listed(self, name: Str) -> Meaning? {
  claim every entries: Table {
    if @lists_only(entries) and result is some(meaning) { entries.spells(name, meaning) }
  }

  key = name.lower_ascii()
  if @listed.get(key) is some(meaning) { return meaning }

  :license(license) = try @listed.get(try key.strip_suffix("+")) else return none
  :license(License { id: "{license.id}+" })
}

fn Names.add_listed(edit self, id: Str, meaning: Meaning) fails TableProblem {
  if not tokens.is_word(id) { fail :not_a_name(id) }
  if @listed.get_or_insert(id.lower_ascii(), meaning) != meaning { fail :two_meanings(id) }
}

fn Names.add_alias(edit self, alias: Alias) fails TableProblem {
  if not tokens.is_name(alias.old) { fail :not_a_name(alias.old) }
  meaning = @look_up_target(alias.current) else fail :bad_target(alias.old)

  key = alias.key()
  if @listed.get(key) is some(listed) and listed != meaning { fail :two_meanings(alias.old) }
  if @aliases.get_or_insert(key, meaning) != meaning { fail :two_meanings(alias.old) }
}

fn Names.look_up_target(self, target: Str) -> Meaning? {
  claim every entries: Table {
    if @lists_only(entries) and result is some(meaning) { entries.is_target(target, meaning) }
  }

  match target.words().list() {
    [name] => @look_up_listed(name)
    [name, operator, exception_name] if operator.equals_no_case_ascii("with") => {
      :license(license) = try @look_up_listed(name) else return none
      :exception(exception) = try @look_up_listed(exception_name) else return none
      :license(License { ..license, exception })
    }
    else => none
  }
}

// What a table says, for the claims above. A key is a name in lower case.

pub spec fn Table.knows(self, name: [u8]) -> Bool {
  key = name.lower_ascii()
  (any id in @licenses { key == id.lower_ascii() or key == id.lower_ascii() + "+" })
    or (any id in @exceptions { key == id.lower_ascii() })
    or @is_alias(name)
}

pub spec fn Table.is_alias(self, name: [u8]) -> Bool {
  any alias in @aliases { name.lower_ascii() == alias.key() }
}

pub spec fn Table.gives(self, name: [u8], meaning: Meaning) -> Bool {
  @has_alias(name.lower_ascii(), meaning) or @spells(name, meaning)
}

spec fn Table.lists(self, key: [u8], meaning: Meaning) -> Bool {
  match meaning {
    :license(license) =>
      @licenses.has(license.id) and license.id.lower_ascii() == key and license.exception is none
    :exception(id) => @exceptions.has(id) and id.lower_ascii() == key
  }
}

// Whether the name is that of a listed identifier, or of a listed license and a plus.
spec fn Table.spells(self, name: [u8], meaning: Meaning) -> Bool {
  match meaning {
    :license(license) => license.exception is none and @spells_license(name, license.id)
    :exception(id) => @exceptions.has(id) and id.lower_ascii() == name.lower_ascii()
  }
}

spec fn Table.spells_license(self, name: [u8], id: [u8]) -> Bool {
  any listed in @licenses {
    (id == listed and name.lower_ascii() == listed.lower_ascii())
      or (id == listed + "+" and name.lower_ascii() == listed.lower_ascii() + "+")
  }
}

spec fn Table.has_alias(self, key: [u8], meaning: Meaning) -> Bool {
  any alias in @aliases { alias.key() == key and @is_target(alias.current, meaning) }
}

spec fn Table.is_target(self, target: [u8], meaning: Meaning) -> Bool {
  words = target.word_list()
  if words.size == 1 { return @spells(words[0], meaning) }

  words.size == 3
    and words[1].equals_no_case_ascii("with")
    and meaning is :license(license)
    and @spells_license(words[0], license.id)
    and license.exception is some(exception)
    and @spells(words[2], :exception(exception))
}

spec fn Names.is_of(self, entries: Table) -> Bool {
  @lists_only(entries)
    and (every key, meaning in @aliases { entries.has_alias(key, meaning) })
    and (every id in entries.licenses { @listed.get(id.lower_ascii()) is some(:license(_)) })
    and (every id in entries.exceptions { @listed.has(id.lower_ascii()) })
    and every alias in entries.aliases { @aliases.has(alias.key()) }
}

spec fn Names.lists_only(self, entries: Table) -> Bool {
  every key, meaning in @listed { entries.lists(key, meaning) }
}
