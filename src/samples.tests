// Values that several modules' tests share.

import random
import ./expression { Expression, Joint, License }
import ./identifiers { Alias, Index, Table }
import ./parser
import ./tokens { Place }

pub fn sample_table() -> Table {
  Table {
    licenses: ["A", "B", "C", "D", "E", "MIT", "Apache-2.0", "GPL-2.0-only", "GPL-2.0-or-later"],
    exceptions: ["X", "Y", "Classpath-exception-2.0"],
    aliases: [
      Alias { old: "Expat", current: "MIT" },
      Alias { old: "Apache License 2.0", current: "Apache-2.0" },
      Alias { old: "GPL-2", current: "GPL-2.0-only" },
      Alias { old: "GPL-2.0", current: "GPL-2.0-only" },
      Alias { old: "GPL-2.0+", current: "GPL-2.0-or-later" },
      Alias { old: "Classpath", current: "Classpath-exception-2.0" },
      Alias { old: "GPL-2.0-with-classpath", current: "GPL-2.0-only WITH Classpath-exception-2.0" },
    ],
  }
}

pub fn expression_of(text: Str) -> Expression {
  start = Place.start_of(:file(0))
  parser.parse(tokens.split(text, start), start, Index.new(sample_table())).expression
}

// There are few enough of these to try every set of them. Three differ only in their exception, and
// one isn't in the table.
pub const sample_licenses: List<License> = [
  License { id: "A" },
  License { id: "A", exception: "X" },
  License { id: "A", exception: "Y" },
  License { id: "B" },
  License { id: "C" },
  License { id: "Mystery" },
]

pub fn random_expression(edit rng: random.Rng, depth: Int) -> Expression {
  if depth == 0 or rng.below(4) == 0 {
    return :license(sample_licenses[rng.below(sample_licenses.size)])
  }

  joint: Joint = if rng.below(2) == 0 { :all } else { :any }
  :group(
    joint,
    Frozen.of(List.filled_by(2 + rng.below(2), _ => random_expression(edit rng, depth - 1))),
  )
}

// The model of what an expression means: for each of the 64 sets of sample licenses, a bit that
// says whether it satisfies the expression.
pub fn truth_table(formula: Expression) -> u64 {
  var bits: u64 = 0
  for set in 0..64 {
    if is_satisfied(formula, set) { bits |= u64(1) << set }
  }

  bits
}

fn is_satisfied(formula: Expression, set: Int) -> Bool {
  match formula {
    :license(license) => {
      position = sample_licenses.find(license) else panic("this isn't a sample license")
      ((set >> position) & 1) == 1
    }
    :group(:all, operands) => operands.all(operand => is_satisfied(operand, set))
    :group(:any, operands) => operands.any(operand => is_satisfied(operand, set))
  }
}
