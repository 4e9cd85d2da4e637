// Audit runs the built program, $PROGRAM, on Go code that has no errors, and checks each report
// against that code. It shares nothing with src/, so that one slip can't be in both.
//
//	audit [-packages PATTERNS] [-unbuilt SUBFOLDER] FOLDER LIBRARY...
package main

import (
	"flag"
	"fmt"
	"log"
	"maps"
	"os"
	"os/exec"
	"path/filepath"
	"slices"
	"strings"
)

var (
	patterns = flag.String("packages", "./...", "what `go list` calls the folder's packages")
	unbuilt  = flag.String("unbuilt", "", "a subfolder whose examples take too long to give to the compiler")
	problems int
)

func complain(format string, values ...any) {
	problems++
	log.Printf(format, values...)
}

func must[T any](value T, err error) T {
	if err != nil {
		log.Panic(err)
	}
	return value
}

// output runs a command in a folder, and returns what it printed.
func output(folder string, words ...string) []byte {
	command := exec.Command(words[0], words[1:]...)
	command.Dir, command.Stderr = folder, os.Stderr
	return must(command.Output())
}

func main() {
	log.SetFlags(0)
	flag.Parse()
	code := load(must(filepath.Abs(flag.Arg(0))), strings.Fields(*patterns))
	build := newBuild(code)
	for _, library := range flag.Args()[1:] {
		code.audit(library, build)
	}
	build.run()
	if problems > 0 {
		log.Fatalf("%d problems", problems)
	}
}

func (c *code) audit(library string, build *build) {
	report := parseReport(string(output(".", os.Getenv("PROGRAM"), c.folder, "--library", library)))
	calls := c.callsOf(library)
	for _, name := range slices.Sorted(maps.Keys(calls)) {
		if report[name] == nil {
			complain("%s.%s is called, but isn't in the report", library, name)
		}
	}
	examples, placeholders, without := 0, 0, 0
	for _, name := range slices.Sorted(maps.Keys(report)) {
		checkCounts(library+"."+name, report[name], calls[name])
		partners, line := partnersOf(calls[name])
		if line != report[name].partners {
			complain("%s.%s should have %q, not %q", library, name, line, report[name].partners)
		}
		for _, style := range report[name].styles {
			origins := slices.DeleteFunc(slices.Clone(calls[name]), func(c call) bool { return c.origin != style.origin })
			if len(origins) == 0 {
				complain("%s doesn't call %s.%s", style.origin, library, name)
			} else if style.example == "" {
				without++
			} else if example := c.checkExample(style.example, origins, partners); example != nil {
				examples, placeholders = examples+1, placeholders+len(example.placeholders)
				if *unbuilt == "" || !strings.HasPrefix(style.origin, *unbuilt) {
					build.add(style.example, example, origins[0])
				}
			}
		}
	}
	fmt.Printf("%s: %d functions, %d examples with %d placeholders, %d styles without one\n", library, len(report), examples, placeholders, without)
}

func checkCounts(name string, reported *section, calls []call) {
	callers := map[*pkg]bool{}
	for _, call := range calls {
		callers[call.caller] = true
	}
	if reported.calls != len(calls) || reported.packages != len(callers) {
		complain("%s has %d calls in %d packages, not %d in %d", name, len(calls), len(callers), reported.calls, reported.packages)
	}
	total := 0
	for _, style := range reported.styles {
		if total += style.votes; style.votes < 1 || style.votes > len(callers) {
			complain("%s has %d callers, but a style with %d votes", name, len(callers), style.votes)
		}
	}
	if total < len(callers) || total > len(calls) {
		complain("%s has %d calls in %d packages, but %d votes", name, len(calls), len(callers), total)
	}
}

// checkExample traces an example to one of the calls on its line. It's nil if that fails.
func (c *code) checkExample(text string, origins []call, partners []string) *example {
	example, err := c.readExample(text, origins[0].caller)
	if err == nil {
		for _, origin := range origins {
			if err = c.trace(example, origin, partners); err == nil {
				return example
			}
		}
	}
	complain("the example from %s: %v\n%s", origins[0].origin, err, text)
	return nil
}
