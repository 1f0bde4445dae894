package relayout_test

import (
	"errors"
	"math"
	"os"
	"reflect"
	"slices"
	"strings"
	"sync"
	"testing"

	"relayout"
)

func source(t testing.TB, folder, name string) relayout.Source {
	text, err := os.ReadFile("../" + folder + "/" + name + ".txt")
	if err != nil {
		t.Fatal(err)
	}
	return relayout.Source{Name: name, Text: string(text)}
}

func sampleConfig(t testing.TB) relayout.Config {
	return relayout.Config{
		UkrainianLayout: source(t, "layouts", "uk"),
		UkrainianWords:  source(t, "words", "uk"),
		OtherLayouts:    []relayout.Source{source(t, "layouts", "us"), source(t, "layouts", "de"), source(t, "layouts", "ru")},
		ForeignWords:    []relayout.Source{source(t, "words", "en")},
	}
}

func open(t testing.TB, config relayout.Config) *relayout.Repairer {
	repairer, err := relayout.New(config)
	if err != nil {
		t.Fatal(err)
	}
	t.Cleanup(repairer.Close)
	return repairer
}

// checkEdits expects that the edits turn the typed text into the wanted one, and can be undone.
func checkEdits(t *testing.T, typed string, edits []relayout.Edit, want string) {
	t.Helper()
	if edited, err := relayout.Apply(typed, edits); err != nil || edited != want {
		t.Errorf("Apply gave %.100q, %v", edited, err)
	}
	if original, err := relayout.Undo(want, edits); err != nil || original != typed {
		t.Errorf("Undo gave %.100q, %v", original, err)
	}
}

func TestProposeConfirmAndUndo(t *testing.T) {
	const typed = "Ghbdsn? \xff\x00 cdsn xbnfkf"
	proposal, err := open(t, sampleConfig(t)).Propose(typed, relayout.Protect(relayout.Span{Start: 11, End: 15}))
	want := relayout.Proposal{
		Text: "Привіт, \xff\x00 cdsn читала",
		Edits: []relayout.Edit{
			{Start: 0, Before: "Ghbdsn?", After: "Привіт,", Layout: "us"},
			{Start: 16, Before: "xbnfkf", After: "читала", Layout: "us", IsGuess: true},
		},
		Protected: []relayout.Span{{Start: 11, End: 15}},
	}
	if err != nil || !reflect.DeepEqual(proposal, want) {
		t.Fatalf("got %+v, %v", proposal, err)
	}

	checkEdits(t, typed, proposal.Edits[1:], "Ghbdsn? \xff\x00 cdsn читала")
}

func TestDoubts(t *testing.T) {
	proposal, err := open(t, sampleConfig(t)).Propose("Z k.,k. ceve. cdj. her ,f,ec./")
	want := []relayout.Doubt{
		{Start: 8, Word: "ceve.", Choices: []relayout.Choice{
			{Edit: relayout.Edit{Start: 8, Before: "ceve.", After: "сумую", Layout: "us", IsGuess: true}, Word: "сумую"},
			{Edit: relayout.Edit{Start: 8, Before: "ceve", After: "суму", Layout: "us", IsGuess: true}, Word: "суму."},
		}},
		{Start: 19, Word: "her", Choices: []relayout.Choice{
			{Edit: relayout.Edit{Start: 19, Before: "her", After: "рук", Layout: "us"}, Word: "рук"},
		}},
	}
	if err != nil || !reflect.DeepEqual(proposal.Doubts, want) {
		t.Fatalf("got %+v, %v", proposal.Doubts, err)
	}
}

func TestPickAndUndo(t *testing.T) {
	const typed = "Z k.,k. ys; cdj. her ,f,ec./"
	proposal, err := open(t, sampleConfig(t)).Propose(typed)
	if err != nil {
		t.Fatal(err)
	}
	knife, hands := proposal.Doubts[0].Choices[0], proposal.Doubts[1].Choices[0]

	// This reorders the proposal's own list too, as a service easily might.
	all := proposal.Edits
	slices.Reverse(all)

	for _, answer := range []struct {
		confirmed []relayout.Edit
		picked    []relayout.Choice
		want      string
	}{
		{all, []relayout.Choice{hands, knife}, "Я люблю ніж свою рук бабусю."},
		{nil, []relayout.Choice{knife}, "Z k.,k. ніж cdj. her ,f,ec./"},
		{all, nil, proposal.Text},
		{nil, nil, typed},
	} {
		edits, err := proposal.Combine(answer.confirmed, answer.picked)
		if err != nil {
			t.Fatal(err)
		}
		checkEdits(t, typed, edits, answer.want)
	}
}

func TestRefusedAnswers(t *testing.T) {
	proposal, err := open(t, sampleConfig(t)).Propose("Z k.,k. ceve. cdj. her vfvf Python nfnj 45? ,f,ec./")
	if err != nil {
		t.Fatal(err)
	}
	if _, err := proposal.Combine(nil, proposal.Doubts[0].Choices); !errors.Is(err, relayout.ErrSecondPick) {
		t.Errorf("two picks gave %v", err)
	}

	python := relayout.Edit{Start: 28, Before: "Python", After: "Знерщт", Layout: "us", IsGuess: true}
	for _, edit := range []relayout.Edit{python, {}, {Start: -1}, {Start: math.MaxInt}, {Layout: "\xff"}} {
		_, editErr := proposal.Combine([]relayout.Edit{edit}, nil)
		_, pickErr := proposal.Combine(nil, []relayout.Choice{{Edit: edit, Word: edit.After}})
		if !errors.Is(editErr, relayout.ErrNotOffered) || !errors.Is(pickErr, relayout.ErrNotOffered) {
			t.Errorf("%+v gave %v and %v", edit, editErr, pickErr)
		}
	}
}

func everywhere(choice relayout.Choice) relayout.Pick {
	return relayout.Pick{Choice: choice, Everywhere: true}
}

func TestPickForEverywhere(t *testing.T) {
	const typed = "Z k.,k. ceve. cdj. ceve. ,f,ec./\nceve. \xff $$ ceve. $$ ceve."
	repairer := open(t, sampleConfig(t))
	proposal, err := repairer.Propose(typed, relayout.Protect(relayout.Span{Start: len(typed) - 1, End: len(typed)}))
	if err != nil {
		t.Fatal(err)
	}
	first, second := proposal.Doubts[0].Choices, proposal.Doubts[1].Choices
	slices.Reverse(proposal.Edits)

	// The answers are combined at the same time, by one repairer.
	var done sync.WaitGroup
	for want, picks := range map[string][]relayout.Pick{
		"Я люблю сумую свою сумую бабусю.\nсумую": {everywhere(second[0])},
		"Я люблю сумую свою суму. бабусю.\nсумую": {everywhere(first[0]), {Choice: second[1]}},
		"Я люблю сумую свою ceve. бабусю.\nceve.": {{Choice: first[0]}},
		"Я люблю ceve. свою ceve. бабусю.\nceve.": nil,
	} {
		done.Add(1)
		go func() {
			defer done.Done()
			edits, err := repairer.Combine(typed, proposal, proposal.Edits, picks)
			if err != nil {
				t.Error(err)
			}
			checkEdits(t, typed, edits, want+" \xff $$ ceve. $$ ceve.")
		}()
	}
	done.Wait()
}

func TestRefusedPicksForEverywhere(t *testing.T) {
	const typed = "Z k.,k. ceve. cdj. ceve. ,f,ec./\nceve."
	repairer := open(t, sampleConfig(t))
	proposal, err := repairer.Propose(typed)
	if err != nil {
		t.Fatal(err)
	}
	first, second := proposal.Doubts[0].Choices[0], proposal.Doubts[1].Choices[0]
	for _, refusal := range []struct {
		text  string
		other relayout.Pick
		want  error
	}{
		{typed, everywhere(second), relayout.ErrSecondPick},
		{typed, relayout.Pick{Choice: first}, relayout.ErrSecondPick},
		{typed, everywhere(relayout.Choice{Edit: second.Edit, Word: "сумно"}), relayout.ErrNotOffered},
		{typed, everywhere(relayout.Choice{Edit: relayout.Edit{Start: -1}}), relayout.ErrNotOffered},
		{proposal.Text, relayout.Pick{Choice: second}, relayout.ErrOtherText},
	} {
		picks := []relayout.Pick{everywhere(first), refusal.other}
		if _, err := repairer.Combine(refusal.text, proposal, nil, picks); !errors.Is(err, refusal.want) {
			t.Errorf("%+v gave %v", refusal, err)
		}
	}

	repairer.Close()
	if _, err := repairer.Combine(typed, proposal, nil, nil); !errors.Is(err, relayout.ErrClosed) {
		t.Errorf("a closed repairer gave %v", err)
	}
}

func TestPointing(t *testing.T) {
	repairer := open(t, sampleConfig(t))
	caret, world := relayout.Span{Start: 8, End: 9}, relayout.Span{Start: 12, End: 16}
	proposal, err := repairer.Propose("ghbdsn 8^30 cdsn", relayout.PointAt(caret, world), relayout.Protect(world))
	want := relayout.Proposal{
		Text:      "привіт 8^30 cdsn",
		Edits:     []relayout.Edit{{Start: 0, Before: "ghbdsn", After: "привіт", Layout: "us"}},
		Protected: []relayout.Span{world},
		Doubts: []relayout.Doubt{{Start: 7, Word: "8^30", Choices: []relayout.Choice{
			{Edit: relayout.Edit{Start: 7, Before: "8^30", After: "8:30", Layout: "us"}, Word: "8:30"},
			{Edit: relayout.Edit{Start: 7, Before: "8^30", After: "8'30", Layout: "de"}, Word: "8'30"},
		}}},
	}
	if err != nil || !reflect.DeepEqual(proposal, want) {
		t.Errorf("got %+v, %v", proposal, err)
	}

	for _, span := range []relayout.Span{{Start: 2, End: 1}, {Start: 0, End: 4}} {
		if _, err := repairer.Propose("abc", relayout.PointAt(span)); !errors.Is(err, relayout.ErrBadSpan) {
			t.Errorf("pointing at %v gave %v", span, err)
		}
	}
}

func TestEveryForeignListCounts(t *testing.T) {
	config := sampleConfig(t)
	config.ForeignWords = nil
	for _, step := range []struct{ added, want string }{
		{"hello", "привіт руку читала ті"},
		{"here 6", "привіт here читала ті"},
		{"xbnfkf", "привіт here xbnfkf ті"},
		{"ты 6", "привіт here xbnfkf ты"},
	} {
		config.ForeignWords = append(config.ForeignWords, relayout.Source{Name: step.added, Text: step.added})
		proposal, err := open(t, config).Propose("ghbdsn here xbnfkf ты", relayout.SwitchPenalty(0))
		if err != nil || proposal.Text != step.want {
			t.Errorf("adding %q gave %q, %v", step.added, proposal.Text, err)
		}
	}
}

func TestEmptyInputs(t *testing.T) {
	if proposal, err := open(t, relayout.Config{}).Propose(""); err != nil || proposal.Text != "" {
		t.Errorf("Propose gave %+v, %v", proposal, err)
	}
	if text, err := relayout.Undo("", []relayout.Edit{{}}); err != nil || text != "" {
		t.Errorf("Undo gave %q, %v", text, err)
	}
}

func TestSwitchPenalty(t *testing.T) {
	repairer := open(t, sampleConfig(t))
	for penalty, want := range map[uint32]string{0: "я", relayout.DefaultSwitchPenalty: "z", math.MaxUint32: "z"} {
		if proposal, err := repairer.Propose("z", relayout.SwitchPenalty(penalty)); err != nil || proposal.Text != want {
			t.Errorf("a penalty of %d gave %q, %v", penalty, proposal.Text, err)
		}
	}
}

func TestRefusals(t *testing.T) {
	for text, line := range map[string]int{"мама\nтато 9": 2, "\xec\xe0\xec\xe0": 0} {
		_, err := relayout.New(relayout.Config{UkrainianWords: relayout.Source{Name: "bad", Text: text}})
		var setup *relayout.SetupError
		if !errors.As(err, &setup) || setup.Source != "bad" || setup.Line != line {
			t.Errorf("the word list %q gave %v", text, err)
		}
	}

	_, err := open(t, sampleConfig(t)).Propose("abc", relayout.Protect(relayout.Span{Start: -1, End: 2}))
	if !errors.Is(err, relayout.ErrBadSpan) {
		t.Errorf("a bad span gave %v", err)
	}

	for _, edit := range []relayout.Edit{{Before: "x", After: "y"}, {Start: -1}, {Start: math.MaxInt}, {After: "\xff"}} {
		_, applyErr := relayout.Apply("abc", []relayout.Edit{edit})
		_, undoErr := relayout.Undo("abc", []relayout.Edit{edit})
		if !errors.Is(applyErr, relayout.ErrMismatch) || !errors.Is(undoErr, relayout.ErrMismatch) {
			t.Errorf("%+v gave %v and %v", edit, applyErr, undoErr)
		}
	}
}

func TestApplyAndUndoIgnoreTheLayout(t *testing.T) {
	edits := []relayout.Edit{{Start: 0, Before: "ghbdsn", After: "привіт", Layout: "\xff"}}
	checkEdits(t, "ghbdsn", edits, "привіт")
}

func TestABadSpanIsNamed(t *testing.T) {
	repairer := open(t, sampleConfig(t))
	for want, test := range map[string]struct{ protect, pointAt []relayout.Span }{
		"(pointed span 1)": {
			protect: []relayout.Span{{Start: 0, End: 1}, {Start: 1, End: 2}},
			pointAt: []relayout.Span{{Start: 0, End: 1}, {Start: 0, End: 4}},
		},
		"(protected span 1)": {
			protect: []relayout.Span{{Start: 0, End: 1}, {Start: 0, End: 4}},
			pointAt: []relayout.Span{{Start: 0, End: 9}},
		},
	} {
		_, err := repairer.Propose("abc", relayout.Protect(test.protect...), relayout.PointAt(test.pointAt...))
		if !errors.Is(err, relayout.ErrBadSpan) || !strings.HasSuffix(err.Error(), want) {
			t.Errorf("%+v gave %v", test, err)
		}
	}
}

func TestGoroutinesShareARepairerUntilItCloses(t *testing.T) {
	repairer := open(t, sampleConfig(t))
	var warm, done sync.WaitGroup
	for typed, want := range map[string]string{"ghbdsn cdsn": "привіт світ", "öbnny": "життя", "свыт": "світ", "hello": "hello"} {
		warm.Add(1)
		done.Add(1)
		go func() {
			defer done.Done()
			const callsBeforeClose = 500
			for calls := 0; ; calls++ {
				if calls == callsBeforeClose {
					warm.Done()
				}
				proposal, err := repairer.Propose(typed)
				if calls >= callsBeforeClose && errors.Is(err, relayout.ErrClosed) {
					return
				}
				if err != nil || proposal.Text != want {
					t.Errorf("%q gave %q, %v", typed, proposal.Text, err)
				}
			}
		}()
	}
	warm.Wait()
	repairer.Close()
	done.Wait()
}

func TestNoRunOfMarksChangesAProperlyTypedText(t *testing.T) {
	repairer := open(t, sampleConfig(t))
	const marks = "`~!@#$%^&*()-_=+[]{}\\|;:'\",<.>/?"
	runs := []string{""}
	for next := 0; len(runs[next]) < 3; next++ {
		for _, mark := range marks {
			runs = append(runs, runs[next]+string(mark))
		}
	}
	for _, run := range runs {
		for _, text := range []string{run, "Я не знаю " + run, "I love my dog " + run} {
			proposal, err := repairer.Propose(text)
			if err != nil || len(proposal.Edits)+len(proposal.Doubts) > 0 {
				t.Fatalf("%q gave %+v, %v", text, proposal, err)
			}
		}
	}
}
