// Values that several modules' tests share.

import ./identifiers { Alias, Table }

pub fn sample_table() -> Table {
  Table {
    licenses: ["A", "B", "C", "D", "E", "MIT", "Apache-2.0", "GPL-2.0-only", "GPL-2.0-or-later"],
    exceptions: ["X", "Y", "Classpath-exception-2.0"],
    aliases: [
      Alias { old: "Expat", current: "MIT" },
      Alias { old: "Apache License 2.0", current: "Apache-2.0" },
      Alias { old: "GPL-2", current: "GPL-2.0-only" },
      Alias { old: "GPL-2.0", current: "GPL-2.0-only" },
      Alias { old: "GPL-2.0+", current: "GPL-2.0-or-later" },
      Alias { old: "Classpath", current: "Classpath-exception-2.0" },
      Alias { old: "GPL-2.0-with-classpath", current: "GPL-2.0-only WITH Classpath-exception-2.0" },
    ],
  }
}
