// Confirm proposes a repair of a submission, and asks the pupil about each edit and each doubt.
//
//	confirm [-data FOLDER] [-yes] [-point WORD]... SUBMISSION
//
// The questions go to standard error, and the text with the confirmed edits and the picked choices
// to standard output.
package main

import (
	"bufio"
	"flag"
	"fmt"
	"io"
	"os"
	"path/filepath"
	"regexp"
	"strconv"
	"strings"

	"relayout"
)

func main() {
	data := flag.String("data", "..", "the folder that has layouts/ and words/")
	yes := flag.Bool("yes", false, "confirm every edit, and pick no choice, without asking")
	var pointed []string
	flag.Func("point", "say that this `word` is mistyped, wherever it is; may be repeated", func(word string) error {
		pointed = append(pointed, word)
		return nil
	})
	flag.Parse()
	if flag.NArg() != 1 {
		fmt.Fprintln(os.Stderr, "usage: confirm [-data FOLDER] [-yes] [-point WORD]... SUBMISSION")
		os.Exit(2)
	}
	if err := run(*data, flag.Arg(0), *yes, pointed); err != nil {
		fmt.Fprintln(os.Stderr, err)
		os.Exit(1)
	}
}

func run(data, path string, yes bool, pointed []string) error {
	contents, err := os.ReadFile(path)
	if err != nil {
		return err
	}
	submission := string(contents)
	spans, err := findWords(submission, pointed)
	if err != nil {
		return err
	}
	repairer, err := load(data)
	if err != nil {
		return err
	}
	defer repairer.Close()

	proposal, err := repairer.Propose(submission, relayout.PointAt(spans...))
	if err != nil {
		return err
	}
	edits := proposal.Edits
	if !yes {
		confirmed, picks, err := ask(proposal, os.Stdin, os.Stderr)
		if err != nil {
			return err
		}
		if edits, err = repairer.Combine(submission, proposal, confirmed, picks); err != nil {
			return err
		}
	}
	text, err := relayout.Apply(submission, edits)
	if err != nil {
		return err
	}
	_, err = fmt.Print(text)
	return err
}

// A word is whatever lies between white space, so it includes its punctuation.
var wordPattern = regexp.MustCompile(`[^\p{Z}\p{Cc}]+`)

// findWords returns every place where the text has one of the words.
func findWords(text string, words []string) ([]relayout.Span, error) {
	var spans []relayout.Span
	for _, word := range words {
		earlier := len(spans)
		for _, place := range wordPattern.FindAllStringIndex(text, -1) {
			if text[place[0]:place[1]] == word {
				spans = append(spans, relayout.Span{Start: place[0], End: place[1]})
			}
		}
		if len(spans) == earlier {
			return nil, fmt.Errorf("the submission has no word %q; give it whole, with its punctuation", word)
		}
	}
	return spans, nil
}

// ask returns the edits and the picks that the pupil wants. Once the answers run out, the rest are declined.
func ask(proposal relayout.Proposal, in io.Reader, out io.Writer) ([]relayout.Edit, []relayout.Pick, error) {
	answers := bufio.NewScanner(in)
	confirmed := askAboutEdits(proposal.Edits, answers, out)
	picks := askAboutDoubts(proposal.Doubts, answers, out)
	return confirmed, picks, answers.Err()
}

func askAboutEdits(edits []relayout.Edit, answers *bufio.Scanner, out io.Writer) []relayout.Edit {
	var confirmed []relayout.Edit
	for _, edit := range edits {
		fmt.Fprintf(out, "%s → %s%s? [y/N] ", edit.Before, edit.After, guessNote(edit))
		if !answers.Scan() {
			break
		}
		switch strings.ToLower(strings.TrimSpace(answers.Text())) {
		case "y", "yes", "так":
			confirmed = append(confirmed, edit)
		}
	}
	return confirmed
}

// askAboutDoubts doesn't ask again about a word that has a pick for everywhere.
func askAboutDoubts(doubts []relayout.Doubt, answers *bufio.Scanner, out io.Writer) []relayout.Pick {
	var picks []relayout.Pick
	settled := map[string]bool{}
	for _, doubt := range doubts {
		if settled[doubt.Word] {
			continue
		}
		fmt.Fprintf(out, "%s may be:\n", doubt.Word)
		for i, choice := range doubt.Choices {
			fmt.Fprintf(out, "  %d. %s [%s]%s\n", i+1, choice.Word, choice.Layout, guessNote(choice.Edit))
		}
		number, everywhere, answered := askForNumber(len(doubt.Choices), answers, out)
		if !answered {
			break
		}
		if number > 0 {
			picks = append(picks, relayout.Pick{Choice: doubt.Choices[number-1], Everywhere: everywhere})
			settled[doubt.Word] = everywhere
		}
	}
	return picks
}

// askForNumber asks until it gets a number from 1 to highest, or an empty answer, which gives 0.
// A number that's followed by "!" is for everywhere.
func askForNumber(highest int, answers *bufio.Scanner, out io.Writer) (number int, everywhere, answered bool) {
	for {
		fmt.Fprint(out, "Which number? Add ! to pick it everywhere, as in 1! [Enter for none] ")
		if !answers.Scan() {
			return 0, false, false
		}
		answer := strings.TrimSpace(answers.Text())
		if answer == "" {
			return 0, false, true
		}
		digits, everywhere := strings.CutSuffix(answer, "!")
		if number, err := strconv.Atoi(digits); err == nil && 1 <= number && number <= highest {
			return number, everywhere, true
		}
	}
}

func guessNote(edit relayout.Edit) string {
	if edit.IsGuess {
		return " (a guess)"
	}
	return ""
}

func load(data string) (*relayout.Repairer, error) {
	var config relayout.Config
	var err error
	if config.UkrainianLayout, config.OtherLayouts, err = readFolder(filepath.Join(data, "layouts")); err != nil {
		return nil, err
	}
	if config.UkrainianWords, config.ForeignWords, err = readFolder(filepath.Join(data, "words")); err != nil {
		return nil, err
	}
	return relayout.New(config)
}

// readFolder reads a folder's uk.txt, and its other .txt files.
func readFolder(folder string) (ukrainian relayout.Source, others []relayout.Source, err error) {
	entries, err := os.ReadDir(folder)
	if err != nil {
		return ukrainian, nil, err
	}
	for _, entry := range entries {
		name, isText := strings.CutSuffix(entry.Name(), ".txt")
		if !isText {
			continue
		}
		text, err := os.ReadFile(filepath.Join(folder, entry.Name()))
		if err != nil {
			return ukrainian, nil, err
		}
		if source := (relayout.Source{Name: name, Text: string(text)}); name == "uk" {
			ukrainian = source
		} else {
			others = append(others, source)
		}
	}
	if ukrainian.Name == "" {
		return ukrainian, nil, fmt.Errorf("%s has no uk.txt", folder)
	}
	return ukrainian, others, nil
}
