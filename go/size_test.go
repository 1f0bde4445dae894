package relayout_test

import (
	"fmt"
	"slices"
	"strings"
	"testing"
	"time"

	"relayout"
)

// Each of these would take hours if any step were quadratic.
func TestMegabyteTexts(t *testing.T) {
	repairer := open(t, sampleConfig(t))
	const size = 1 << 20
	for typed, meant := range map[string]string{
		"Z k.,k. Python nf cdj. ,f,ec./ ": "Я люблю Python та свою бабусю. ",
		"z + f ":                          "z + f ",
		"hello":                           "hello",
		"a-":                              "a-",
		"(":                               "(",
		`\( `:                             `\( `,
		"$1\n":                            "$1\n",
		"$1 $ ":                           "$1 $ ",
		`\begin{math} `:                   `\begin{math} `,
		"ab - ":                           "ab - ",
		"S = d e f ":                      "S = d e f ",
		"z % ":                            "z % ",
		`$z \$ `:                          `$z \$ `,
		"$z\n":                            "$z\n",
		":( z ":                           ":( z ",
		")wt vfvf= s ":                    "(це мама) і ",
		")z= vfvf= hello= z\n":            ")z= мама) hello= z\n",
		"dbdxf’vj “vfvf” ":                "вивчаємо “мама” ",
		"$z$":                             "$z$",
		"$z$$^2$ cdsn $$ z $$ ":           "$z$$^2$ світ $$ z $$ ",
		"ghbdsn\u00a0$-z$ ":               "привіт\u00a0$-z$ ",
		":/ ":                             ":/ ",
		"ghbdsn ]] ":                      "привіт її ",
		"❤️":                              "❤️",
		"🇺🇦;bnnz lzre.❤️❤️ ":              "🇺🇦життя дякую❤️❤️ ",
		"\xff":                            "\xff",
	} {
		t.Run(fmt.Sprintf("%q", typed), func(t *testing.T) {
			t.Parallel()
			count := size / len(typed)
			text := strings.Repeat(typed, count)
			proposal, err := repairer.Propose(text)
			if err != nil || proposal.Text != strings.Repeat(meant, count) {
				t.Fatalf("got %.60q, %v", proposal.Text, err)
			}
			checkEdits(t, text, proposal.Edits, proposal.Text)
		})
	}
}

// Returns the proposal and how long it took. A slow one gets a second try, in case the machine was busy.
func timed(t *testing.T, repairer *relayout.Repairer, text string, limit time.Duration) (relayout.Proposal, time.Duration) {
	for try := 1; ; try++ {
		start := time.Now()
		proposal, err := repairer.Propose(text)
		if err != nil {
			t.Fatal(err)
		}
		if took := time.Since(start); took <= limit || try == 2 {
			return proposal, took
		}
	}
}

func TestFormulasAfterManySpaces(t *testing.T) {
	const limit = 2 * time.Second
	text := strings.Repeat(" ", 500_000) + strings.Repeat("$z$ ", 125_000)
	proposal, took := timed(t, open(t, sampleConfig(t)), text, limit)
	if len(proposal.Edits) != 0 || len(proposal.Protected) != 125_000 || took > limit {
		t.Fatalf("got %d edits and %d spans in %v", len(proposal.Edits), len(proposal.Protected), took)
	}
}

// If something in one half of a text searches the other again each time, the whole takes far longer
// than its halves do apart.
func TestNoHalfOfATextSlowsTheOther(t *testing.T) {
	repairer := open(t, sampleConfig(t))
	fillers := []string{" ", "\u00a0", "\n", `\`, "$", "5", "❤️"}
	patterns := []string{"$z$ ", "$z$", "5 $ ", "$$ z ", "$$$ ", `\(z\)$ `, "$z\n", "z = ", "]] "}
	half := func(part string) string { return strings.Repeat(part, 60_000/len(part)) }

	alone := map[string]time.Duration{}
	for _, part := range append(fillers, patterns...) {
		_, alone[part] = timed(t, repairer, half(part), time.Minute)
	}
	for _, filler := range fillers {
		for _, pattern := range patterns {
			limit := 5*(alone[filler]+alone[pattern]) + 500*time.Millisecond
			for _, pair := range [][2]string{{filler, pattern}, {pattern, filler}} {
				if _, took := timed(t, repairer, half(pair[0])+half(pair[1]), limit); took > limit {
					t.Errorf("%q and then %q took %v", pair[0], pair[1], took)
				}
			}
		}
	}
}

// Each text is one line, and every doubt's first choice is picked.
func TestMegabytesOfDoubts(t *testing.T) {
	repairer := open(t, sampleConfig(t))
	for _, test := range []struct {
		typed, meant string
		isPointedAt  bool
	}{
		{typed: "Z k.,k. ys; cdj. her Python ceve. ,f,ec./ ", meant: "Я люблю ніж свою рук Python сумую бабусю. "},
		{typed: "öbnny üks, hello her ceve. hello ;bnnz [ks, ", meant: "життя хліб hello рук сумую hello життя хліб "},
		{typed: "Z k.,k. 8^30 cdj. $z$ ,f,ec./ ", meant: "Я люблю 8:30 свою $z$ бабусю. ", isPointedAt: true},
	} {
		t.Run(test.typed, func(t *testing.T) {
			count := (1 << 20) / len(test.typed)
			text := strings.Repeat(test.typed, count)
			var spans []relayout.Span
			for start := 0; test.isPointedAt && start < len(text); start += len(test.typed) {
				spans = append(spans, relayout.Span{Start: start, End: len(text)})
			}
			proposal, err := repairer.Propose(text, relayout.PointAt(spans...))
			if err != nil {
				t.Fatal(err)
			}

			var picked []relayout.Choice
			for _, doubt := range proposal.Doubts {
				picked = append(picked, doubt.Choices[0])
			}
			slices.Reverse(picked)
			edits, err := proposal.Combine(proposal.Edits, picked)
			if err != nil {
				t.Fatal(err)
			}
			checkEdits(t, text, edits, strings.Repeat(test.meant, count))
		})
	}
}

// Each different word that's a doubt gets a pick for everywhere. Run it with -v to see the times.
func TestMegabytesOfPicksForEverywhere(t *testing.T) {
	repairer := open(t, sampleConfig(t))

	// Each number gives another word. Its `?` is the key for a comma, so it's only offered that.
	var numbers strings.Builder
	for number := 10_000; numbers.Len() < 1<<19; number++ {
		fmt.Fprintf(&numbers, "%d? ", number)
	}
	commas := strings.ReplaceAll(numbers.String(), "?", ",")

	const count = (1 << 20) / 50
	for name, test := range map[string]struct{ typed, meant string }{
		"a few words, many times": {
			strings.Repeat("Z k.,k. ys; cdj. her Python ceve. ,f,ec./\nceve. her\n", count),
			strings.Repeat("Я люблю ніж свою рук Python сумую бабусю.\nсумую рук\n", count),
		},
		"many words, twice": {
			"ghbdsn Python " + numbers.String() + "\n" + numbers.String(),
			"привіт Python " + commas + "\n" + commas,
		},
	} {
		t.Run(name, func(t *testing.T) {
			proposal, err := repairer.Propose(test.typed)
			if err != nil {
				t.Fatal(err)
			}

			var picks []relayout.Pick
			isPicked := map[string]bool{}
			for _, doubt := range proposal.Doubts {
				if !isPicked[doubt.Word] {
					picks = append(picks, everywhere(doubt.Choices[0]))
					isPicked[doubt.Word] = true
				}
			}
			start := time.Now()
			edits, err := repairer.Combine(test.typed, proposal, proposal.Edits, picks)
			if err != nil {
				t.Fatal(err)
			}
			t.Logf("%d picks gave %d edits in %v", len(picks), len(edits), time.Since(start))

			checkEdits(t, test.typed, edits, test.meant)
		})
	}
}

func TestDeeplyNestedBrackets(t *testing.T) {
	text := strings.Repeat("( z, ", 200_000) + strings.Repeat(") ", 200_000) + "ghbdsn"
	proposal, err := open(t, sampleConfig(t)).Propose(text)
	if err != nil || len(proposal.Edits) != 1 {
		t.Fatalf("got %d edits, %v", len(proposal.Edits), err)
	}
}

func TestManyOverlappingSpans(t *testing.T) {
	text := strings.Repeat("ghbdsn ", 150_000)
	spans := make([]relayout.Span, 500_000)
	for i := range spans {
		spans[i] = relayout.Span{Start: 7 + i, End: len(text)}
	}
	proposal, err := open(t, sampleConfig(t)).Propose(text, relayout.Protect(spans...))
	if err != nil || len(proposal.Edits) != 1 {
		t.Fatalf("got %d edits, %v", len(proposal.Edits), err)
	}
}

// A list of Ukrainian with all of its inflections has millions of words.
func TestMillionWordList(t *testing.T) {
	consonants, vowels := []rune("бвгдклмнпр"), []rune("аеиіоуя")
	var list strings.Builder
	for number := range 1_000_000 {
		for _, digit := range fmt.Sprintf("%06d", number) {
			list.WriteRune(consonants[digit-'0'])
			list.WriteRune(vowels[number%len(vowels)])
		}
		list.WriteByte('\n')
	}
	config := sampleConfig(t)
	config.UkrainianWords.Text += list.String()

	proposal, err := open(t, config).Propose("ghbdsn hfhfhfhfhfhf")
	if err != nil || proposal.Text != "привіт рарарарарара" || proposal.Edits[1].IsGuess {
		t.Fatalf("got %+v, %v", proposal, err)
	}
}
