package main

import (
	"os"
	"path/filepath"
	"strings"
	"testing"
	"testing/synctest"
)

func TestTheReadmeShowsThisProgramAndWhatItPrints(t *testing.T) {
	printed, err := os.Create(filepath.Join(t.TempDir(), "printed"))
	if err != nil {
		t.Fatal(err)
	}
	defer printed.Close()

	stdout := os.Stdout
	os.Stdout = printed
	synctest.Test(t, func(*testing.T) { main() })
	os.Stdout = stdout

	readme := read(t, "../../../README.md")
	for language, path := range map[string]string{"go": "main.go", "text": printed.Name()} {
		if block := "```" + language + "\n" + read(t, path) + "```\n"; !strings.Contains(readme, block) {
			t.Errorf("README.md should have this block:\n%s", block)
		}
	}
}

func read(t *testing.T, path string) string {
	contents, err := os.ReadFile(path)
	if err != nil {
		t.Fatal(err)
	}
	return string(contents)
}
