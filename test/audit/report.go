package main

import (
	"regexp"
	"strconv"
	"strings"
)

// A section is what a report says about one function.
type section struct {
	calls, packages int
	partners        string // The line that lists them, if there is one.
	styles          []*style
}

type style struct {
	votes   int
	origin  string // As in a/b.go:12.
	example string // It's empty if the style has none.
}

var (
	countsLine = regexp.MustCompile(`^([\d,]+) calls? in ([\d,]+) packages?\.$`)
	styleLine  = regexp.MustCompile(`^### Style \d+: ([\d,]+) of`)
	originLine = regexp.MustCompile(`^(?:From|No call .* See) (.+:\d+)[:.]$`)
)

func parseReport(text string) map[string]*section {
	number := func(digits string) int { return must(strconv.Atoi(strings.ReplaceAll(digits, ",", ""))) }
	report := map[string]*section{}
	var function *section
	var last *style
	isInFence := false
	for _, line := range strings.Split(text, "\n") {
		if strings.HasPrefix(line, "```") {
			isInFence = !isInFence
		} else if isInFence {
			last.example += line + "\n"
		} else if name, ok := strings.CutPrefix(line, "## "); ok {
			if report[name] != nil {
				complain("%s has two sections", name)
			}
			function = &section{}
			report[name] = function
		} else if found := countsLine.FindStringSubmatch(line); found != nil {
			function.calls, function.packages = number(found[1]), number(found[2])
		} else if strings.HasPrefix(line, "Often followed by") {
			function.partners = line
		} else if found := styleLine.FindStringSubmatch(line); found != nil {
			last = &style{votes: number(found[1])}
			function.styles = append(function.styles, last)
		} else if found := originLine.FindStringSubmatch(line); found != nil {
			last.origin = found[1]
		}
	}
	return report
}
