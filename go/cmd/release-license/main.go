// Release-license prints the license expression of a set of source files.
//
//	release-license -table table.json FILE...
//
// It exits with 0 if all is well, 1 if there's no expression, 2 if it's used wrongly, and 3 if the
// expression was printed but some identifiers are unknown.
package main

import (
	"bytes"
	"encoding/json"
	"flag"
	"fmt"
	"io"
	"os"
	"strings"

	"licexpr"
)

func main() {
	os.Exit(run(os.Args[1:], os.Stdout, os.Stderr))
}

func run(args []string, stdout, stderr io.Writer) int {
	flags := flag.NewFlagSet("release-license", flag.ContinueOnError)
	flags.SetOutput(stderr)
	tablePath := flags.String("table", "", "a JSON `file` of licenses, exceptions and aliases")
	lines := flags.Int("lines", 30, "a header ends at the first blank line after this many lines")
	if flags.Parse(args) != nil {
		return 2
	}
	if *tablePath == "" || flags.NArg() == 0 || *lines < 0 {
		fmt.Fprintln(stderr, "usage: release-license -table table.json [-lines N] FILE...")
		return 2
	}

	release, err := releaseOf(flags.Args(), *tablePath, *lines)
	if err == nil {
		_, err = io.WriteString(stdout, report(release))
	}
	if err != nil {
		fmt.Fprintln(stderr, err)
		return 1
	}

	for _, unknown := range release.Unknowns {
		fmt.Fprintf(stderr, "%v: unknown identifier %q\n", unknown.Place, unknown.Name)
	}
	if len(release.Unknowns) > 0 {
		return 3
	}
	return 0
}

func releaseOf(paths []string, tablePath string, lines int) (*licexpr.Release, error) {
	table, err := readTable(tablePath)
	if err != nil {
		return nil, err
	}

	files := make([]licexpr.File, len(paths))
	for i, path := range paths {
		source, err := os.ReadFile(path)
		if err != nil {
			return nil, err
		}
		files[i] = licexpr.File{Name: path, Header: headerOf(source, lines)}
	}
	return licexpr.Normalize(files, table)
}

func readTable(path string) (table licexpr.Table, err error) {
	text, err := os.ReadFile(path)
	if err != nil {
		return table, err
	}

	decoder := json.NewDecoder(bytes.NewReader(text))
	decoder.DisallowUnknownFields()
	if err := decoder.Decode(&table); err != nil {
		return table, fmt.Errorf("%s: %w", path, err)
	}
	if !json.Valid(text) {
		return table, fmt.Errorf("%s: there's more text after the table", path)
	}
	if err := checkKeys(text); err != nil {
		return table, fmt.Errorf("%s: %w", path, err)
	}
	return table, nil
}

// checkKeys refuses an object that gives a key two values, since decoding keeps only the last.
func checkKeys(value json.RawMessage) error {
	decoder := json.NewDecoder(bytes.NewReader(value))
	if token, err := decoder.Token(); token != json.Delim('{') {
		return err
	}

	members := map[json.Token]json.RawMessage{}
	for decoder.More() {
		key, err := decoder.Token()
		if err != nil {
			return err
		}
		var member json.RawMessage
		if err := decoder.Decode(&member); err != nil {
			return err
		}
		if earlier, ok := members[key]; ok && !bytes.Equal(earlier, member) {
			return fmt.Errorf("the key %q has two values", key)
		}
		members[key] = member
		if err := checkKeys(member); err != nil {
			return err
		}
	}
	return nil
}

// headerOf only stops at a blank line, so that it never cuts a wrapped expression in two.
func headerOf(source []byte, lines int) []byte {
	var header []byte
	for i, line := range bytes.SplitAfter(source, []byte("\n")) {
		if i >= lines && len(bytes.TrimSpace(line)) == 0 {
			break
		}
		header = append(header, line...)
	}
	return header
}

func report(release *licexpr.Release) string {
	var text strings.Builder
	fmt.Fprintln(&text, release.Expression)
	for _, term := range release.Terms {
		fmt.Fprintf(&text, "\n%s\n", term.Expression)
		for _, file := range term.Files {
			fmt.Fprintf(&text, "  %s\n", file)
		}
	}
	return text.String()
}
