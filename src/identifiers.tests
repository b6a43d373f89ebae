import ./samples { sample_table }

fn meaning_of(name: Str) -> Meaning? { Index.new(sample_table()).look_up(name) }
fn license(id: Str) -> Meaning? { :license(License { id }) }

fn with_alias(name: Str, current: Str) -> Index {
  var entries = sample_table()
  entries.aliases.push(Alias { old: name, current })
  Index.new(entries)
}

test "a name is found in any case, and gets the table's spelling" {
  expect meaning_of(each("MIT", "mit", "EXPAT")) == license("MIT")
  expect meaning_of(each("classpath", "Classpath-Exception-2.0"))
    == :exception("Classpath-exception-2.0")
}

test "a similar name isn't found" {
  expect meaning_of(each("MIT-0", "MI", "MIT.", "Apache-2", "Apache2.0", "GPL-2.0-onl")) is none
}

test "a listed license takes a plus, but an alias and an exception don't" {
  expect meaning_of("apache-2.0+") == license("Apache-2.0+")
  expect meaning_of("GPL-2.0+") == license("GPL-2.0-or-later")
  expect meaning_of(each("GPL-2+", "X+")) is none
}

test "an alias can bring an exception with it" {
  expect meaning_of("GPL-2.0-with-classpath")
    == :license(License { id: "GPL-2.0-only", exception: "Classpath-exception-2.0" })
}

test "an entry may be repeated, but not contradicted" {
  expect with_alias(each("expat", "mit"), "MIT").look_up("Expat") == license("MIT")
  expect with_alias("expat", "A") fails :two_meanings("expat")
  expect with_alias("MIT", "A") fails :two_meanings("MIT")
  expect Index.new(Table { licenses: ["MIT", "mit"] }) fails :two_meanings("mit")
  expect Index.new(Table { licenses: ["A"], exceptions: ["A"] }) fails :two_meanings("A")
}

test "an alias has to stand for what's listed" {
  target = each("", "Nope", "Expat", "A OR B", "A WITH B", "X WITH Y", "A WITH X WITH Y")
  expect with_alias("Old", target) fails :bad_target("Old")
}

test "an entry that no header could spell is refused" {
  name = each("", "a/b", "GPL or", "with GPL", "GPL,", "a (or b) c", "two  spaces", "a,\tb", "AND")
  expect with_alias(name, "MIT") fails :not_a_name(_)
  expect Index.new(Table { licenses: [name] }) fails :not_a_name(_)
}

test "only an alias may have a comma or an operator" {
  name = each("GPL or later", "GPL,2")
  expect with_alias(name, "MIT") succeeds
  expect Index.new(Table { licenses: [name] }) fails :not_a_name(_)
}
