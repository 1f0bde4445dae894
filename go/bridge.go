package relayout

// This file passes values to and from the library's C interface, and decides nothing.

// #cgo LDFLAGS: ${SRCDIR}/lib/librelayout.a -lm
// #include <stdlib.h>
// #include "lib/relayout.h"
import "C"

import (
	_ "embed"
	"fmt"
	"runtime"
	"slices"
	"strings"
	"unicode/utf8"
	"unsafe"
)

// Embedding the archive makes Go's build cache notice when it changes.
//
//go:embed lib/librelayout.a
var _ string

// DefaultSwitchPenalty is used unless Propose is given a SwitchPenalty.
const DefaultSwitchPenalty = C.relayout_default_switch_penalty

// A heap owns all that a call allocates. The library points to it, so it can't be in Go's memory.
func newHeap() *C.relayout_Heap {
	heap := (*C.relayout_Heap)(C.malloc(C.sizeof_relayout_Heap))
	*heap = C.relayout_Heap{}
	return heap
}

func freeHeap(heap *C.relayout_Heap) {
	C.relayout_free_heap(heap)
	C.free(unsafe.Pointer(heap))
}

// A loan pins what's lent to the library for one call.
type loan struct {
	runtime.Pinner
	// Short strings are copied here. Pinning each of a megabyte's words would take seconds.
	block []byte
}

const blockSize = 4096

// pinned returns the address of the string's bytes, or of a copy, which stays put until Unpin.
func (l *loan) pinned(s string) *byte {
	if len(s) > blockSize {
		l.Pin(unsafe.StringData(s))
		return unsafe.StringData(s)
	}
	if len(s) > cap(l.block)-len(l.block) {
		l.block = make([]byte, 0, blockSize)
		l.Pin(unsafe.SliceData(l.block))
	}
	l.block = append(l.block, s...)
	return &l.block[len(l.block)-len(s)]
}

// call runs one of the library's functions, and returns an error if it panics or runs out of memory.
func call(run func(pins *loan) C.relayout_TryStatus) error {
	// The reason for a stop is kept by the thread.
	runtime.LockOSThread()
	defer runtime.UnlockOSThread()
	var pins loan
	defer pins.Unpin()

	if run(&pins) != C.relayout_RETURNED {
		return fmt.Errorf("relayout: the call stopped: %s", C.GoString(C.relayout_stopped()))
	}
	return nil
}

type handle struct {
	heap     *C.relayout_Heap
	repairer C.relayout_Repairer
}

func newHandle(config Config) (*handle, error) {
	all := append([]Source{config.UkrainianLayout, config.UkrainianWords}, config.OtherLayouts...)
	all = append(all, config.ForeignWords...)
	for _, source := range all {
		if !utf8.ValidString(source.Name) || !utf8.ValidString(source.Text) {
			return nil, &SetupError{source.Name, 0, "this isn't UTF-8"}
		}
	}

	heap := newHeap()
	var result C.relayout_RepairerOrSetupError
	err := call(func(pins *loan) C.relayout_TryStatus {
		layout, words := cSource(pins, config.UkrainianLayout), cSource(pins, config.UkrainianWords)
		layouts, lists := cSources(pins, config.OtherLayouts), cSources(pins, config.ForeignWords)
		return C.relayout_try_Repairer_new(heap, &layout, &words, layouts, lists, &result)
	})
	if err == nil && result.kind == C.relayout_RepairerOrSetupError_failed {
		failure := (*C.relayout_SetupError)(unsafe.Pointer(&result.anon0))
		err = &SetupError{goString(failure.source), int(failure.line), goString(failure.problem)}
	}
	if err != nil {
		freeHeap(heap)
		return nil, err
	}
	return &handle{heap, *(*C.relayout_Repairer)(unsafe.Pointer(&result.anon0))}, nil
}

func (h *handle) free() { freeHeap(h.heap) }

// propose only reads the repairer, so each call has its own heap, and can't damage the repairer's.
func (h *handle) propose(text string, chosen options) (Proposal, error) {
	heap := newHeap()
	defer freeHeap(heap)
	var result C.relayout_ProposalOrBadSpan
	if err := call(func(pins *loan) C.relayout_TryStatus {
		protect, pointAt := cSpans(pins, chosen.protect), cSpans(pins, chosen.pointAt)
		return C.relayout_try_Repairer_propose(heap, &h.repairer, cBytes(text), protect, C.uint32_t(chosen.switchPenalty), pointAt, &result)
	}); err != nil {
		return Proposal{}, err
	}
	if result.kind == C.relayout_ProposalOrBadSpan_failed {
		failure := (*C.relayout_BadSpan)(unsafe.Pointer(&result.anon0))
		if index := int(failure.index) - len(chosen.protect); index >= 0 {
			return Proposal{}, fmt.Errorf("%w (pointed span %d)", ErrBadSpan, index)
		}
		return Proposal{}, fmt.Errorf("%w (protected span %d)", ErrBadSpan, failure.index)
	}

	found := (*C.relayout_Proposal)(unsafe.Pointer(&result.anon0))
	proposal := Proposal{Text: string(unsafe.Slice((*byte)(found.text.data), found.text.size))}
	proposal.Edits = goEdits(found.edits)
	for _, doubt := range unsafe.Slice(found.doubts.data, found.doubts.size) {
		proposal.Doubts = append(proposal.Doubts, goDoubt(doubt))
	}
	for _, span := range unsafe.Slice(found.protected_.data, found.protected_.size) {
		proposal.Protected = append(proposal.Protected, Span{int(span.start), int(span.end)})
	}
	return proposal, nil
}

// The library's positions can't be larger than this.
const maxPosition = 1 << 56

// canPass says whether the library's types can hold a position and some texts.
func canPass(position int, texts ...string) bool {
	isInvalid := func(text string) bool { return !utf8.ValidString(text) }
	return 0 <= position && position <= maxPosition && !slices.ContainsFunc(texts, isInvalid)
}

func combine(proposal Proposal, confirmed []Edit, picked []Choice) ([]Edit, error) {
	return combineWith(proposal, confirmed, picked, func(c *combining) C.relayout_TryStatus {
		var picks C.relayout_ChoiceSlice
		picks.data, picks.size = lend(c.pins, picked, cChoice)
		return C.relayout_try_Proposal_combine(c.heap, c.offered, c.confirmed, picks, c.result)
	})
}

// combine only reads the repairer, as propose does.
func (h *handle) combine(text string, proposal Proposal, confirmed []Edit, picked []Pick) ([]Edit, error) {
	choices := make([]Choice, len(picked))
	for i, pick := range picked {
		choices[i] = pick.Choice
	}
	return combineWith(proposal, confirmed, choices, func(c *combining) C.relayout_TryStatus {
		c.offered.protected_.data, c.offered.protected_.size = lend(c.pins, proposal.Protected, cSpan)
		var picks C.relayout_PickSlice
		picks.data, picks.size = lend(c.pins, picked, cPick)
		return C.relayout_try_Repairer_combine(c.heap, &h.repairer, cBytes(text), c.offered, c.confirmed, picks, c.result)
	})
}

// combining holds what both of the library's ways to combine answers are passed.
type combining struct {
	heap      *C.relayout_Heap
	pins      *loan
	offered   *C.relayout_Proposal
	confirmed C.relayout_EditSlice
	result    *C.relayout_EditListOrRefusal
}

// combineWith checks the answers, has run pass them to the library, and returns its list or refusal.
func combineWith(proposal Proposal, confirmed []Edit, picked []Choice, run func(*combining) C.relayout_TryStatus) ([]Edit, error) {
	if err := checkAnswers(confirmed, picked); err != nil {
		return nil, err
	}

	heap := newHeap()
	defer freeHeap(heap)
	var result C.relayout_EditListOrRefusal
	if err := call(func(pins *loan) C.relayout_TryStatus {
		offered := cOffers(pins, proposal)
		c := combining{heap: heap, pins: pins, offered: &offered, result: &result}
		c.confirmed.data, c.confirmed.size = lend(pins, confirmed, cEdit)
		return run(&c)
	}); err != nil {
		return nil, err
	}
	return goCombined(&result)
}

// checkAnswers refuses what the library's types can't hold, since it can't have been offered.
func checkAnswers(confirmed []Edit, picked []Choice) error {
	for i, edit := range confirmed {
		if !canPass(edit.Start, edit.Before, edit.After, edit.Layout) {
			return fmt.Errorf("%w (edit %d)", ErrNotOffered, i)
		}
	}
	for i, pick := range picked {
		if !canPass(pick.Start, pick.Before, pick.After, pick.Layout, pick.Word) {
			return fmt.Errorf("%w (pick %d)", ErrNotOffered, i)
		}
	}
	return nil
}

func goCombined(result *C.relayout_EditListOrRefusal) ([]Edit, error) {
	if result.kind == C.relayout_EditListOrRefusal_failed {
		refusal := (*C.relayout_Refusal)(unsafe.Pointer(&result.anon0))
		index := *(*C.int64_t)(unsafe.Pointer(&refusal.anon0))
		switch refusal.kind {
		case C.relayout_Refusal_edit_not_offered:
			return nil, fmt.Errorf("%w (edit %d)", ErrNotOffered, index)
		case C.relayout_Refusal_pick_not_offered:
			return nil, fmt.Errorf("%w (pick %d)", ErrNotOffered, index)
		case C.relayout_Refusal_other_text:
			return nil, ErrOtherText
		default:
			return nil, fmt.Errorf("%w (pick %d)", ErrSecondPick, index)
		}
	}
	return goEdits(*(*C.relayout_EditList)(unsafe.Pointer(&result.anon0))), nil
}

type direction int

const (
	applyEdits direction = iota
	undoEdits
)

func rewrite(way direction, text string, edits []Edit) (string, error) {
	for i, edit := range edits {
		if !canPass(edit.Start, edit.Before, edit.After) {
			return "", fmt.Errorf("%w (edit %d)", ErrMismatch, i)
		}
	}

	heap := newHeap()
	defer freeHeap(heap)
	var result C.relayout_U8ListOrMismatch
	if err := call(func(pins *loan) C.relayout_TryStatus {
		var slice C.relayout_EditSlice
		slice.data, slice.size = lend(pins, edits, cReplacement)
		if way == undoEdits {
			return C.relayout_try_undo(heap, cBytes(text), slice, &result)
		}
		return C.relayout_try_apply(heap, cBytes(text), slice, &result)
	}); err != nil {
		return "", err
	}
	if result.kind == C.relayout_U8ListOrMismatch_failed {
		failure := (*C.relayout_Mismatch)(unsafe.Pointer(&result.anon0))
		return "", fmt.Errorf("%w (edit %d)", ErrMismatch, failure.index)
	}
	bytes := (*C.relayout_U8List)(unsafe.Pointer(&result.anon0))
	return string(unsafe.Slice((*byte)(bytes.data), bytes.size)), nil
}

func cBytes(s string) C.relayout_Bytes {
	return C.relayout_Bytes{data: (*C.uint8_t)(unsafe.StringData(s)), size: C.size_t(len(s))}
}

// cText lends a string to the library, inside a struct. Its capacity of 0 says that it's still ours.
func cText(pins *loan, s string) C.relayout_Text {
	if s == "" {
		return C.relayout_Text{}
	}
	return C.relayout_Text{data: (*C.char)(unsafe.Pointer(pins.pinned(s))), size: C.size_t(len(s))}
}

func cSpan(_ *loan, span Span) C.relayout_Span {
	return C.relayout_Span{start: C.int64_t(span.Start), end: C.int64_t(span.End)}
}

func cSpans(pins *loan, spans []Span) (lent C.relayout_SpanSlice) {
	lent.data, lent.size = lend(pins, spans, cSpan)
	return lent
}

func cSource(pins *loan, source Source) C.relayout_Source {
	return C.relayout_Source{name: cText(pins, source.Name), text: cText(pins, source.Text)}
}

func cSources(pins *loan, sources []Source) (lent C.relayout_SourceSlice) {
	lent.data, lent.size = lend(pins, sources, cSource)
	return lent
}

// lend converts a list for the library, and returns its address and its size.
func lend[From, To any](pins *loan, items []From, convert func(*loan, From) To) (*To, C.size_t) {
	if len(items) == 0 {
		return nil, 0
	}
	list := make([]To, len(items))
	for i, item := range items {
		list[i] = convert(pins, item)
	}
	pins.Pin(&list[0])
	return &list[0], C.size_t(len(list))
}

// cReplacement lends just what Apply and Undo read of an edit, so its layout's name needn't be UTF-8.
func cReplacement(pins *loan, edit Edit) C.relayout_Edit {
	return C.relayout_Edit{start: C.int64_t(edit.Start), before: cText(pins, edit.Before), after: cText(pins, edit.After)}
}

func cEdit(pins *loan, edit Edit) C.relayout_Edit {
	lent := cReplacement(pins, edit)
	lent.layout, lent.is_guess = cText(pins, edit.Layout), C.bool(edit.IsGuess)
	return lent
}

func cChoice(pins *loan, choice Choice) C.relayout_Choice {
	return C.relayout_Choice{change: cEdit(pins, choice.Edit), word: cText(pins, choice.Word)}
}

func cPick(pins *loan, pick Pick) C.relayout_Pick {
	return C.relayout_Pick{choice: cChoice(pins, pick.Choice), is_everywhere: C.bool(pick.Everywhere)}
}

func cDoubt(pins *loan, doubt Doubt) C.relayout_Doubt {
	lent := C.relayout_Doubt{start: C.int64_t(doubt.Start), word: cText(pins, doubt.Word)}
	lent.choices.data, lent.choices.size = lend(pins, doubt.Choices, cChoice)
	return lent
}

// cOffers lends a proposal's edits and doubts, and leaves its other fields empty.
func cOffers(pins *loan, proposal Proposal) C.relayout_Proposal {
	var lent C.relayout_Proposal
	lent.edits.data, lent.edits.size = lend(pins, proposal.Edits, cEdit)
	lent.doubts.data, lent.doubts.size = lend(pins, proposal.Doubts, cDoubt)
	return lent
}

func goEdits(list C.relayout_EditList) []Edit {
	var edits []Edit
	for _, edit := range unsafe.Slice(list.data, list.size) {
		edits = append(edits, goEdit(edit))
	}
	return edits
}

func goEdit(edit C.relayout_Edit) Edit {
	return Edit{int(edit.start), goString(edit.before), goString(edit.after), goString(edit.layout), bool(edit.is_guess)}
}

func goDoubt(doubt C.relayout_Doubt) Doubt {
	choices := make([]Choice, doubt.choices.size)
	for i, choice := range unsafe.Slice(doubt.choices.data, doubt.choices.size) {
		choices[i] = Choice{goEdit(choice.change), goString(choice.word)}
	}
	return Doubt{int(doubt.start), goString(doubt.word), choices}
}

func goString(text C.relayout_Text) string {
	return strings.Clone(unsafe.String((*byte)(unsafe.Pointer(text.data)), text.size))
}
