# Notes

## Open questions
- **Does an unknown identifier stay in the expression even when it's absorbed?** SPEC.md says both
  that absorbed terms go and that an unknown identifier is kept. Here it's a term like any other, so
  `MIT` and `MIT OR Foo` give `MIT`, which is right whatever Foo turns out to be. Foo is still
  flagged, with its spelling and its place.
- **What is a "term", and which files are "responsible" for it?** Here a term is one of the parts
  that the release's expression joins with AND: a license, or a choice. A file is responsible for
  it if that file's header can't be met without it. A file that only offers it as a choice isn't.
- **Should one bad header stop the release?** Here it does, and so does a header with no license
  line, since an expression that leaves a file out would promise too little.

## Rules that must always hold
1. The release's expression is satisfied by exactly the same sets of licenses as all of the headers
   together.
2. An exception never leaves its license, and never moves to another one.
3. An identifier that the table doesn't know is kept as it's spelled and flagged. It's never
   replaced with a similar one.
4. Every term names the files that need it, and no file is blamed for a term that it doesn't need.
5. No file is silently left out. If a header can't be read there's no expression, and I'm told the
   file, line and column.
6. The same files give the same expression, in whatever order I list them.
