// The order of a release's terms and flags, with the demo's table.

import ./demo { files_with, flags_of, release_of }

test "terms are ordered by their number of licenses, and then alphabetically in any case" {
  header = "// License: (MIT or ISC) and GPL-2.0 and curl and Apache-2.0"
  release = release_of(files_with([header]))
  expect release.expression == "Apache-2.0 AND curl AND GPL-2.0-only AND (ISC OR MIT)"
  expect flags_of(release) == ["curl in files[0] 1:42"]
}

test "SPDX's special names are flagged in the header's order, and CR CR LF is two line breaks" {
  release = release_of(files_with(["// Ann\r\r\n// License: NONE or LicenseRef-Own"]))
  expect release.expression == "LicenseRef-Own OR NONE"
  expect flags_of(release) == ["NONE in files[0] 3:13", "LicenseRef-Own in files[0] 3:21"]
}
