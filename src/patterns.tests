import random

fn is_match(pattern: Str, name: Str) -> Bool {
  (Pattern.parse(pattern) else panic("the pattern is bad")).matches(name)
}

test "a star stays inside one folder, and case matters" {
  expect is_match("*.c", each("a.c", ".c", "./a.c"))
  expect not is_match("*.c", each("x/a.c", "a.C", "a.cc", "././a.c"))
}

test "two stars and a slash may match nothing, at the start or after a slash" {
  expect is_match(each("**/*.c", "./**/*.c", "**/**/a.c"), each("a.c", "x/y/a.c"))
  expect is_match("x/**/a.c", each("x/a.c", "x/y/z/a.c"))
  expect not is_match("x/**/a.c", "x/ba.c")
  expect is_match("x**/a.c", "x/a.c") and not is_match("x**/a.c", "xa.c")
}

test "two stars match any run" {
  expect is_match("./x/**", each("x/y/a.c", "x/"))
  expect not is_match("./x/**", each("x", "xy/a.c"))
  expect is_match("**", each("", "/", "../a\n.c"))
}

test "every other character matches itself" {
  name = each("a?[b].c", `a\b`, `{a,b}`, "é.c")
  expect is_match(name, name)
  expect not is_match("a?[b].c", "axb.c")
}

expect Pattern.parse(each("", "./", "***", "x/***", "a****b")) is none
expect not is_match("*a".repeat(30) + "b", "a".repeat(200))

// The model tries every run for every star. `is_at_folder` is whether this part of the pattern is
// at its start or after a slash.
fn model_matches(pattern: Str, name: Str, is_at_folder: Bool = true) -> Bool {
  if pattern.is_empty() { return name.is_empty() }
  if pattern[0] != '*' {
    return name.get(0) == pattern[0] and model_matches(pattern[1..], name[1..], pattern[0] == '/')
  }

  if is_at_folder and pattern.starts_with("**/") and model_matches(pattern[3..], name) {
    return true
  }

  stars = if pattern.starts_with("**") { 2 } else { 1 }
  longest = if stars == 2 { name.size } else { name.find_or_end('/') }
  for size in 0..=longest {
    if model_matches(pattern[stars..], name[size..], false) { return true }
  }

  false
}

fn random_text(edit rng: random.Rng, parts: [Str]) -> Text {
  List.filled_by(1 + rng.below(6), _ => parts[rng.below(parts.size)]).join("")
}

test "a pattern matches just the names that the model says" (seed: Int) {
  var rng = random.new(seed)
  for _ in 0..500 {
    pattern = random_text(edit rng, ["a", "b", "/", "./", "*", "**", "**/"])
    name = random_text(edit rng, ["a", "a", "b", "/", "./", ""])
    if pattern == "./" or pattern.contains("***") {
      expect Pattern.parse(pattern) is none
    } else {
      expect is_match(pattern, name)
        == model_matches(pattern.trim_prefix("./"), name.trim_prefix("./"))
    }
  }
}
