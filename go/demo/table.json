{
  "licenses": ["Apache-2.0", "BSD-3-Clause", "GPL-2.0-only", "GPL-2.0-or-later", "ISC", "MIT"],
  "exceptions": ["Classpath-exception-2.0", "LLVM-exception"],
  "aliases": {
    "Apache License 2.0": "Apache-2.0",
    "Classpath": "Classpath-exception-2.0",
    "Expat": "MIT",
    "GPL-2+": "GPL-2.0-or-later",
    "GPL-2.0": "GPL-2.0-only",
    "GPL-2.0+": "GPL-2.0-or-later",
    "GPL-2.0-with-classpath-exception": "GPL-2.0-only WITH Classpath-exception-2.0"
  }
}
