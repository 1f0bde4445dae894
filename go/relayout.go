// Package relayout recovers Ukrainian text that was typed under the wrong keyboard layout.
//
// Every position counts bytes, and a text needn't be valid UTF-8.
package relayout

import (
	"errors"
	"fmt"
	"sync"
)

// Source is a layout's table or a word list. README.md gives their formats.
type Source struct {
	Name string
	Text string
}

// Config holds what a Repairer knows.
type Config struct {
	UkrainianLayout Source
	UkrainianWords  Source
	// OtherLayouts are those that may have been selected by mistake. Each needs its own name.
	OtherLayouts []Source
	// ForeignWords has a list for each language whose words should be left alone.
	ForeignWords []Source
}

// Span is the bytes from Start up to, but not including, End.
type Span struct{ Start, End int }

// Edit is one replacement.
type Edit struct {
	// Start is where Before begins in the original text. Other edits don't move it.
	Start         int
	Before, After string
	// Layout is the name of the layout that was selected by mistake.
	Layout string
	// IsGuess says that After was judged by its spelling, and isn't in the Ukrainian word list.
	IsGuess bool
}

// Choice is an edit that's only made if it's picked.
type Choice struct {
	Edit
	// Word is the whole word that it gives, with any marks that it keeps.
	Word string
}

// Pick is a choice that the pupil picked.
type Pick struct {
	Choice
	// Everywhere says that it also repairs the other places where the same word stands.
	Everywhere bool
}

// Doubt is a word that may still be wrong.
type Doubt struct {
	// Start is where Word begins in the original text.
	Start int
	Word  string
	// Choices has at least one, and the likeliest is first.
	Choices []Choice
}

// Proposal is a repair for the pupil to confirm.
type Proposal struct {
	// Text has every edit applied.
	Text string
	// Edits are in the order of the text.
	Edits []Edit
	// Protected are the spans of the original text that were kept from changing.
	Protected []Span
	// Doubts are in the order of the text. Text has none of their choices.
	Doubts []Doubt
}

// SetupError says what's wrong with a Source. Lines count from 1, and line 0 is the whole source.
type SetupError struct {
	Source  string
	Line    int
	Problem string
}

func (e *SetupError) Error() string {
	return fmt.Sprintf("relayout: %s:%d: %s", e.Source, e.Line, e.Problem)
}

var (
	ErrClosed   = errors.New("relayout: the repairer is closed")
	ErrBadSpan  = errors.New("relayout: a span is reversed, or isn't inside the text")
	ErrMismatch = errors.New("relayout: an edit is out of order, or isn't for this text")

	ErrNotOffered = errors.New("relayout: the proposal didn't offer this")
	ErrSecondPick = errors.New("relayout: two picks are for one word")
	ErrOtherText  = errors.New("relayout: the proposal wasn't made for this text")
)

// An Option changes one call of Propose.
type Option func(*options)

type options struct {
	protect       []Span
	pointAt       []Span
	switchPenalty uint32
}

// Protect leaves alone each word that has a byte in one of these spans.
func Protect(spans ...Span) Option {
	return func(o *options) { o.protect = append(o.protect, spans...) }
}

// PointAt gives spans that the pupil says are mistyped. A word with a byte in one is no formula or
// smiley, gets no edit, and is offered choices under every layout. Links, LaTeX and protected words
// aren't affected.
func PointAt(spans ...Span) Option {
	return func(o *options) { o.pointAt = append(o.pointAt, spans...) }
}

// SwitchPenalty sets what a change of layout costs. The higher it is, the more evidence a lone word
// needs to be repaired. Ten decibels are one step of a word's commonness.
func SwitchPenalty(decibels uint32) Option {
	return func(o *options) { o.switchPenalty = decibels }
}

// Repairer proposes repairs. Make one, and share it among any number of goroutines.
type Repairer struct {
	lock   sync.RWMutex
	handle *handle // nil once it's closed
}

// New reads the tables and word lists. If one is malformed, the error is a *SetupError.
func New(config Config) (*Repairer, error) {
	handle, err := newHandle(config)
	if err != nil {
		return nil, err
	}
	return &Repairer{handle: handle}, nil
}

// Close waits for the calls in progress, and frees the repairer's memory.
func (r *Repairer) Close() {
	r.lock.Lock()
	defer r.lock.Unlock()
	if r.handle != nil {
		r.handle.free()
		r.handle = nil
	}
}

// Propose returns a repair of the text, which has no edits if nothing looks mistyped.
func (r *Repairer) Propose(text string, opts ...Option) (Proposal, error) {
	chosen := options{switchPenalty: DefaultSwitchPenalty}
	for _, option := range opts {
		option(&chosen)
	}

	r.lock.RLock()
	defer r.lock.RUnlock()
	if r.handle == nil {
		return Proposal{}, ErrClosed
	}
	return r.handle.propose(text, chosen)
}

// Combine turns the confirmed edits and the picked choices, each in any order, into one list for
// Apply and Undo. A pick takes the place of its word's edit. It refuses two picks for one word with
// ErrSecondPick, and anything that isn't just as the proposal offered it with ErrNotOffered.
func (p Proposal) Combine(confirmed []Edit, picked []Choice) ([]Edit, error) {
	return combine(p, confirmed, picked)
}

// Combine is like Proposal.Combine, but a pick may be for everywhere. It takes a proposal that this
// repairer made, and the original text that it was made for.
//
// A pick for everywhere gives an edit to each whole word with the same bytes as its own. It leaves
// those that are protected or have a pick of their own, and a guess for a listed word only reaches
// those that were pointed at. Two such picks for the same word are refused with ErrSecondPick.
func (r *Repairer) Combine(original string, proposal Proposal, confirmed []Edit, picks []Pick) ([]Edit, error) {
	r.lock.RLock()
	defer r.lock.RUnlock()
	if r.handle == nil {
		return nil, ErrClosed
	}
	return r.handle.combine(original, proposal, confirmed, picks)
}

// Apply makes the edits, which may come from Combine, or be any selection from a proposal's, in the
// same order.
func Apply(original string, edits []Edit) (string, error) {
	return rewrite(applyEdits, original, edits)
}

// Undo returns the original text, given the edited one and the edits that were applied to it.
// It needs all of them. To take back just one, Apply the others to the original.
func Undo(edited string, edits []Edit) (string, error) {
	return rewrite(undoEdits, edited, edits)
}
