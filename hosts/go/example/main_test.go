package main

import (
	"os"
	"strings"
	"testing"
)

func TestReadmeShowsThisProgramAndItsOutput(t *testing.T) {
	readme := string(must(os.ReadFile("../../../README.md")))
	source := must(os.ReadFile("main.go"))
	for _, block := range []string{"```go\n" + string(source) + "```", "```\n" + printed(t) + "```"} {
		if !strings.Contains(readme, block) {
			t.Errorf("README.md doesn't have this block:\n%s", block)
		}
	}
}

// printed runs the program, and returns its output.
func printed(t *testing.T) string {
	file := must(os.CreateTemp(t.TempDir(), "output"))
	defer file.Close()
	stdout := os.Stdout
	defer func() { os.Stdout = stdout }()
	os.Stdout = file
	main()
	return string(must(os.ReadFile(file.Name())))
}
