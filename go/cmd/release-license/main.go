// Release-license prints the license expression of a set of source files.
//
//	release-license -table table.json [-declare declarations.json] [-files] FILE...
//
// It exits with 0 if all is well, 1 if there's no expression, 2 if it's used wrongly, and 3 if the
// expression was printed but some identifiers are unknown.
package main

import (
	"bytes"
	"encoding/json"
	"flag"
	"fmt"
	"io"
	"os"
	"strings"

	"licexpr"
)

func main() {
	os.Exit(run(os.Args[1:], os.Stdout, os.Stderr))
}

// A fileOption counts its uses, since a second one would drop the first one's file.
type fileOption struct {
	path string
	uses int
}

func (option *fileOption) set(path string) error {
	option.path = path
	option.uses++
	return nil
}

func run(args []string, stdout, stderr io.Writer) int {
	flags := flag.NewFlagSet("release-license", flag.ContinueOnError)
	flags.SetOutput(stderr)
	var table, declare fileOption
	flags.Func("table", "a JSON `file` of licenses, exceptions and aliases", table.set)
	flags.Func("declare", "a JSON `file` that declares licenses for patterns of names", declare.set)
	listFiles := flags.Bool("files", false, "end the report with what applies to each file")
	lines := flags.Int("lines", 30, "a header ends at the first blank line after this many lines")
	if flags.Parse(args) != nil {
		return 2
	}
	if table.uses > 1 {
		fmt.Fprintln(stderr, "-table may only be given once")
		return 2
	}
	if declare.uses > 1 {
		fmt.Fprintln(stderr, "-declare may only be given once")
		return 2
	}
	if table.path == "" || flags.NArg() == 0 || *lines < 0 {
		fmt.Fprintln(stderr, "usage: release-license -table table.json [-declare declarations.json] [-files] [-lines N] FILE...")
		return 2
	}

	release, err := releaseOf(flags.Args(), table.path, declare.path, *lines)
	if err == nil {
		_, err = io.WriteString(stdout, report(release, *listFiles))
	}
	if err != nil {
		fmt.Fprintln(stderr, err)
		return 1
	}

	for _, unknown := range release.Unknowns {
		fmt.Fprintf(stderr, "%v: unknown identifier %q\n", unknown.Place, unknown.Name)
	}
	noteDeclarations(stderr, release)
	if len(release.Unknowns) > 0 {
		return 3
	}
	return 0
}

func releaseOf(paths []string, tablePath, declarePath string, lines int) (*licexpr.Release, error) {
	table, err := readTable(tablePath)
	if err != nil {
		return nil, err
	}

	var declarations []licexpr.Declaration
	if declarePath != "" {
		if err := readJSON(declarePath, "declarations", &declarations); err != nil {
			return nil, err
		}
	}

	files := make([]licexpr.File, len(paths))
	for i, path := range paths {
		source, err := os.ReadFile(path)
		if err != nil {
			return nil, err
		}
		files[i] = licexpr.File{Name: path, Header: headerOf(source, lines)}
	}
	return licexpr.NormalizeWith(files, table, declarations)
}

func readTable(path string) (table licexpr.Table, err error) {
	err = readJSON(path, "table", &table)
	return table, err
}

// readJSON refuses a file if decoding would drop any part of it.
func readJSON(path, noun string, into any) error {
	text, err := os.ReadFile(path)
	if err != nil {
		return err
	}

	decoder := json.NewDecoder(bytes.NewReader(text))
	decoder.DisallowUnknownFields()
	if err := decoder.Decode(into); err != nil {
		return fmt.Errorf("%s: %w", path, err)
	}
	if !json.Valid(text) {
		return fmt.Errorf("%s: there's more text after the %s", path, noun)
	}
	if err := checkKeys(text, true); err != nil {
		return fmt.Errorf("%s: %w", path, err)
	}
	return nil
}

// checkKeys refuses an object that gives a key two values, since decoding keeps only the last.
// It ignores the case of a table's keys and a declaration's, as decoding does, but not an alias's.
func checkKeys(value json.RawMessage, ignoreCase bool) error {
	var items []json.RawMessage
	if json.Unmarshal(value, &items) == nil {
		for _, item := range items {
			if err := checkKeys(item, ignoreCase); err != nil {
				return err
			}
		}
		return nil
	}

	decoder := json.NewDecoder(bytes.NewReader(value))
	if token, err := decoder.Token(); token != json.Delim('{') {
		return err
	}

	members := map[string]json.RawMessage{}
	for decoder.More() {
		token, err := decoder.Token()
		if err != nil {
			return err
		}
		key := token.(string)
		if ignoreCase {
			key = strings.ToLower(strings.ToUpper(key)) // To the decoder, even "ſ" is "s".
		}
		var member json.RawMessage
		if err := decoder.Decode(&member); err != nil {
			return err
		}
		if earlier, ok := members[key]; ok && !bytes.Equal(earlier, member) {
			return fmt.Errorf("the key %q has two values", key)
		}
		members[key] = member
		if err := checkKeys(member, false); err != nil {
			return err
		}
	}
	return nil
}

// headerOf only stops at a blank line, so that it never cuts a wrapped expression in two.
func headerOf(source []byte, lines int) []byte {
	// In UTF-16 and UTF-32, bytes that look like a blank line may be parts of letters.
	for _, mark := range []string{"\xff\xfe", "\xfe\xff", "\x00\x00\xfe\xff"} {
		if bytes.HasPrefix(source, []byte(mark)) {
			return source
		}
	}

	var header []byte
	for i, line := range bytes.SplitAfter(source, []byte("\n")) {
		if i >= lines && len(bytes.TrimSpace(line)) == 0 {
			break
		}
		header = append(header, line...)
	}
	return header
}

func report(release *licexpr.Release, listFiles bool) string {
	var text strings.Builder
	fmt.Fprintln(&text, release.Expression)
	for _, term := range release.Terms {
		fmt.Fprintf(&text, "\n%s\n", term.Expression)
		for _, file := range term.Files {
			fmt.Fprintf(&text, "  %s\n", file)
		}
	}
	if listFiles {
		fmt.Fprintln(&text)
		for _, entry := range release.Account {
			fmt.Fprintf(&text, "%s: %s", entry.File, entry.Expression)
			if entry.Declaration != 0 {
				fmt.Fprintf(&text, " (declaration %d)", entry.Declaration)
			}
			fmt.Fprintln(&text)
		}
	}
	return text.String()
}

func noteDeclarations(stderr io.Writer, release *licexpr.Release) {
	for _, entry := range release.Account {
		if entry.Overridden != nil {
			fmt.Fprintf(stderr, "%s: overridden by declaration %d; its header gave %s\n",
				entry.File, entry.Declaration, describe(entry.Overridden))
		}
	}
	for _, number := range release.Unused {
		fmt.Fprintf(stderr, "declaration %d: unused, since it applied to no file\n", number)
	}
}

func describe(outcome *licexpr.Outcome) string {
	if len(outcome.Mistakes) == 0 {
		return outcome.Expression
	}

	texts := make([]string, len(outcome.Mistakes))
	for i, mistake := range outcome.Mistakes {
		texts[i] = fmt.Sprintf("%s at %v (%s)", mistake.Code, mistake.Place, mistake.Message)
	}
	return strings.Join(texts, "; ")
}
