// Confirm proposes a repair of a submission, and asks the pupil about each edit.
//
//	confirm [-data FOLDER] [-yes] SUBMISSION
//
// The questions go to standard error, and the text with the confirmed edits to standard output.
package main

import (
	"bufio"
	"flag"
	"fmt"
	"io"
	"os"
	"path/filepath"
	"strings"

	"relayout"
)

func main() {
	data := flag.String("data", "..", "the folder that has layouts/ and words/")
	yes := flag.Bool("yes", false, "confirm every edit without asking")
	flag.Parse()
	if flag.NArg() != 1 {
		fmt.Fprintln(os.Stderr, "usage: confirm [-data FOLDER] [-yes] SUBMISSION")
		os.Exit(2)
	}
	if err := run(*data, flag.Arg(0), *yes); err != nil {
		fmt.Fprintln(os.Stderr, err)
		os.Exit(1)
	}
}

func run(data, path string, yes bool) error {
	submission, err := os.ReadFile(path)
	if err != nil {
		return err
	}
	repairer, err := load(data)
	if err != nil {
		return err
	}
	defer repairer.Close()

	proposal, err := repairer.Propose(string(submission))
	if err != nil {
		return err
	}
	confirmed := proposal.Edits
	if !yes {
		if confirmed, err = ask(proposal.Edits, os.Stdin, os.Stderr); err != nil {
			return err
		}
	}
	text, err := relayout.Apply(string(submission), confirmed)
	if err != nil {
		return err
	}
	_, err = fmt.Print(text)
	return err
}

// ask returns the edits that got a yes. Once the answers run out, the rest are declined.
func ask(edits []relayout.Edit, in io.Reader, out io.Writer) ([]relayout.Edit, error) {
	var confirmed []relayout.Edit
	answers := bufio.NewScanner(in)
	for _, edit := range edits {
		note := ""
		if edit.IsGuess {
			note = " (a guess)"
		}
		fmt.Fprintf(out, "%s → %s%s? [y/N] ", edit.Before, edit.After, note)
		if !answers.Scan() {
			break
		}
		switch strings.ToLower(strings.TrimSpace(answers.Text())) {
		case "y", "yes", "так":
			confirmed = append(confirmed, edit)
		}
	}
	return confirmed, answers.Err()
}

func load(data string) (*relayout.Repairer, error) {
	var config relayout.Config
	var err error
	if config.UkrainianLayout, config.OtherLayouts, err = readFolder(filepath.Join(data, "layouts")); err != nil {
		return nil, err
	}
	if config.UkrainianWords, config.ForeignWords, err = readFolder(filepath.Join(data, "words")); err != nil {
		return nil, err
	}
	return relayout.New(config)
}

// readFolder reads a folder's uk.txt, and its other .txt files.
func readFolder(folder string) (ukrainian relayout.Source, others []relayout.Source, err error) {
	entries, err := os.ReadDir(folder)
	if err != nil {
		return ukrainian, nil, err
	}
	for _, entry := range entries {
		name, isText := strings.CutSuffix(entry.Name(), ".txt")
		if !isText {
			continue
		}
		text, err := os.ReadFile(filepath.Join(folder, entry.Name()))
		if err != nil {
			return ukrainian, nil, err
		}
		if source := (relayout.Source{Name: name, Text: string(text)}); name == "uk" {
			ukrainian = source
		} else {
			others = append(others, source)
		}
	}
	if ukrainian.Name == "" {
		return ukrainian, nil, fmt.Errorf("%s has no uk.txt", folder)
	}
	return ukrainian, others, nil
}
