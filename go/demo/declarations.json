[
  {"pattern": "old/*", "license": "GPL-2.0", "override": true},
  {"pattern": "**", "license": "MIT"}
]
