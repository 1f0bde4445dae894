package relayout

// This file passes values to and from the library's C interface, and decides nothing.

// #cgo LDFLAGS: ${SRCDIR}/lib/librelayout.a -lm
// #include <stdlib.h>
// #include "lib/relayout.h"
import "C"

import (
	_ "embed"
	"fmt"
	"runtime"
	"slices"
	"strings"
	"unicode/utf8"
	"unsafe"
)

// Embedding the archive makes Go's build cache notice when it changes.
//
//go:embed lib/librelayout.a
var _ string

// DefaultSwitchPenalty is used unless Propose is given a SwitchPenalty.
const DefaultSwitchPenalty = C.relayout_default_switch_penalty

// A heap owns all that a call allocates. The library points to it, so it can't be in Go's memory.
func newHeap() *C.relayout_Heap {
	heap := (*C.relayout_Heap)(C.malloc(C.sizeof_relayout_Heap))
	*heap = C.relayout_Heap{}
	return heap
}

func freeHeap(heap *C.relayout_Heap) {
	C.relayout_free_heap(heap)
	C.free(unsafe.Pointer(heap))
}

// A loan pins what's lent to the library for one call.
type loan struct {
	runtime.Pinner
	// Short strings are copied here. Pinning each of a megabyte's words would take seconds.
	block []byte
}

const blockSize = 4096

// pinned returns the address of the string's bytes, or of a copy, which stays put until Unpin.
func (l *loan) pinned(s string) *byte {
	if len(s) > blockSize {
		l.Pin(unsafe.StringData(s))
		return unsafe.StringData(s)
	}
	if len(s) > cap(l.block)-len(l.block) {
		l.block = make([]byte, 0, blockSize)
		l.Pin(unsafe.SliceData(l.block))
	}
	l.block = append(l.block, s...)
	return &l.block[len(l.block)-len(s)]
}

// call runs one of the library's functions, and returns an error if it panics or runs out of memory.
func call(run func(pins *loan) C.relayout_TryStatus) error {
	// The reason for a stop is kept by the thread.
	runtime.LockOSThread()
	defer runtime.UnlockOSThread()
	var pins loan
	defer pins.Unpin()

	if run(&pins) != C.relayout_RETURNED {
		return fmt.Errorf("relayout: the call stopped: %s", C.GoString(C.relayout_stopped()))
	}
	return nil
}

type handle struct {
	heap     *C.relayout_Heap
	repairer C.relayout_Repairer
}

func newHandle(config Config) (*handle, error) {
	all := append([]Source{config.UkrainianLayout, config.UkrainianWords}, config.OtherLayouts...)
	all = append(all, config.ForeignWords...)
	for _, source := range all {
		if !utf8.ValidString(source.Name) || !utf8.ValidString(source.Text) {
			return nil, &SetupError{source.Name, 0, "this isn't UTF-8"}
		}
	}

	heap := newHeap()
	var result C.relayout_RepairerOrSetupError
	err := call(func(pins *loan) C.relayout_TryStatus {
		sources := make([]C.relayout_Source, len(all))
		for i, source := range all {
			sources[i] = C.relayout_Source{name: cText(pins, source.Name), text: cText(pins, source.Text)}
		}
		layouts, lists := sources[2:2+len(config.OtherLayouts)], sources[2+len(config.OtherLayouts):]
		return C.relayout_try_Repairer_new(heap, &sources[0], &sources[1], cSources(layouts), cSources(lists), &result)
	})
	if err == nil && result.kind == C.relayout_RepairerOrSetupError_failed {
		failure := (*C.relayout_SetupError)(unsafe.Pointer(&result.anon0))
		err = &SetupError{goString(failure.source), int(failure.line), goString(failure.problem)}
	}
	if err != nil {
		freeHeap(heap)
		return nil, err
	}
	return &handle{heap, *(*C.relayout_Repairer)(unsafe.Pointer(&result.anon0))}, nil
}

func (h *handle) free() { freeHeap(h.heap) }

// propose only reads the repairer, so each call has its own heap, and can't damage the repairer's.
func (h *handle) propose(text string, chosen options) (Proposal, error) {
	heap := newHeap()
	defer freeHeap(heap)
	var result C.relayout_ProposalOrBadSpan
	if err := call(func(*loan) C.relayout_TryStatus {
		protect, pointAt := cSpans(chosen.protect), cSpans(chosen.pointAt)
		return C.relayout_try_Repairer_propose(heap, &h.repairer, cBytes(text), protect, C.uint32_t(chosen.switchPenalty), pointAt, &result)
	}); err != nil {
		return Proposal{}, err
	}
	if result.kind == C.relayout_ProposalOrBadSpan_failed {
		failure := (*C.relayout_BadSpan)(unsafe.Pointer(&result.anon0))
		if index := int(failure.index) - len(chosen.protect); index >= 0 {
			return Proposal{}, fmt.Errorf("%w (pointed span %d)", ErrBadSpan, index)
		}
		return Proposal{}, fmt.Errorf("%w (protected span %d)", ErrBadSpan, failure.index)
	}

	found := (*C.relayout_Proposal)(unsafe.Pointer(&result.anon0))
	proposal := Proposal{Text: string(unsafe.Slice((*byte)(found.text.data), found.text.size))}
	proposal.Edits = goEdits(found.edits)
	for _, doubt := range unsafe.Slice(found.doubts.data, found.doubts.size) {
		proposal.Doubts = append(proposal.Doubts, goDoubt(doubt))
	}
	for _, span := range unsafe.Slice(found.protected_.data, found.protected_.size) {
		proposal.Protected = append(proposal.Protected, Span{int(span.start), int(span.end)})
	}
	return proposal, nil
}

// The library's positions can't be larger than this.
const maxPosition = 1 << 56

// canPass says whether the library's types can hold a position and some texts.
func canPass(position int, texts ...string) bool {
	isInvalid := func(text string) bool { return !utf8.ValidString(text) }
	return 0 <= position && position <= maxPosition && !slices.ContainsFunc(texts, isInvalid)
}

func combine(proposal Proposal, confirmed []Edit, picked []Choice) ([]Edit, error) {
	if err := checkAnswers(confirmed, picked); err != nil {
		return nil, err
	}

	heap := newHeap()
	defer freeHeap(heap)
	var result C.relayout_EditListOrRefusal
	if err := call(func(pins *loan) C.relayout_TryStatus {
		offered := cOffers(pins, proposal)
		var edits C.relayout_EditSlice
		edits.data, edits.size = lend(pins, confirmed, cEdit)
		var picks C.relayout_ChoiceSlice
		picks.data, picks.size = lend(pins, picked, cChoice)
		return C.relayout_try_Proposal_combine(heap, &offered, edits, picks, &result)
	}); err != nil {
		return nil, err
	}
	return goCombined(&result)
}

// combine only reads the repairer, as propose does.
func (h *handle) combine(text string, proposal Proposal, confirmed []Edit, picked []Pick) ([]Edit, error) {
	choices := make([]Choice, len(picked))
	for i, pick := range picked {
		choices[i] = pick.Choice
	}
	if err := checkAnswers(confirmed, choices); err != nil {
		return nil, err
	}

	heap := newHeap()
	defer freeHeap(heap)
	var result C.relayout_EditListOrRefusal
	if err := call(func(pins *loan) C.relayout_TryStatus {
		offered := cOffers(pins, proposal)
		offered.protected_.data, offered.protected_.size = lend(pins, proposal.Protected, cSpan)
		var edits C.relayout_EditSlice
		edits.data, edits.size = lend(pins, confirmed, cEdit)
		var picks C.relayout_PickSlice
		picks.data, picks.size = lend(pins, picked, cPick)
		return C.relayout_try_Repairer_combine(heap, &h.repairer, cBytes(text), &offered, edits, picks, &result)
	}); err != nil {
		return nil, err
	}
	return goCombined(&result)
}

// checkAnswers refuses what the library's types can't hold, since it can't have been offered.
func checkAnswers(confirmed []Edit, picked []Choice) error {
	for i, edit := range confirmed {
		if !canPass(edit.Start, edit.Before, edit.After, edit.Layout) {
			return fmt.Errorf("%w (edit %d)", ErrNotOffered, i)
		}
	}
	for i, pick := range picked {
		if !canPass(pick.Start, pick.Before, pick.After, pick.Layout, pick.Word) {
			return fmt.Errorf("%w (pick %d)", ErrNotOffered, i)
		}
	}
	return nil
}

func goCombined(result *C.relayout_EditListOrRefusal) ([]Edit, error) {
	if result.kind == C.relayout_EditListOrRefusal_failed {
		refusal := (*C.relayout_Refusal)(unsafe.Pointer(&result.anon0))
		index := *(*C.int64_t)(unsafe.Pointer(&refusal.anon0))
		switch refusal.kind {
		case C.relayout_Refusal_edit_not_offered:
			return nil, fmt.Errorf("%w (edit %d)", ErrNotOffered, index)
		case C.relayout_Refusal_pick_not_offered:
			return nil, fmt.Errorf("%w (pick %d)", ErrNotOffered, index)
		case C.relayout_Refusal_other_text:
			return nil, ErrOtherText
		default:
			return nil, fmt.Errorf("%w (pick %d)", ErrSecondPick, index)
		}
	}
	return goEdits(*(*C.relayout_EditList)(unsafe.Pointer(&result.anon0))), nil
}

type direction int

const (
	applyEdits direction = iota
	undoEdits
)

func rewrite(way direction, text string, edits []Edit) (string, error) {
	for i, edit := range edits {
		if !canPass(edit.Start, edit.Before, edit.After) {
			return "", fmt.Errorf("%w (edit %d)", ErrMismatch, i)
		}
	}

	heap := newHeap()
	defer freeHeap(heap)
	var result C.relayout_U8ListOrMismatch
	if err := call(func(pins *loan) C.relayout_TryStatus {
		list := make([]C.relayout_Edit, len(edits))
		for i, edit := range edits {
			list[i] = C.relayout_Edit{start: C.int64_t(edit.Start), before: cText(pins, edit.Before), after: cText(pins, edit.After)}
		}
		slice := C.relayout_EditSlice{data: unsafe.SliceData(list), size: C.size_t(len(list))}
		if way == undoEdits {
			return C.relayout_try_undo(heap, cBytes(text), slice, &result)
		}
		return C.relayout_try_apply(heap, cBytes(text), slice, &result)
	}); err != nil {
		return "", err
	}
	if result.kind == C.relayout_U8ListOrMismatch_failed {
		failure := (*C.relayout_Mismatch)(unsafe.Pointer(&result.anon0))
		return "", fmt.Errorf("%w (edit %d)", ErrMismatch, failure.index)
	}
	bytes := (*C.relayout_U8List)(unsafe.Pointer(&result.anon0))
	return string(unsafe.Slice((*byte)(bytes.data), bytes.size)), nil
}

func cBytes(s string) C.relayout_Bytes {
	return C.relayout_Bytes{data: (*C.uint8_t)(unsafe.StringData(s)), size: C.size_t(len(s))}
}

// cText lends a string to the library, inside a struct. Its capacity of 0 says that it's still ours.
func cText(pins *loan, s string) C.relayout_Text {
	if s == "" {
		return C.relayout_Text{}
	}
	return C.relayout_Text{data: (*C.char)(unsafe.Pointer(pins.pinned(s))), size: C.size_t(len(s))}
}

func cSpan(_ *loan, span Span) C.relayout_Span {
	return C.relayout_Span{start: C.int64_t(span.Start), end: C.int64_t(span.End)}
}

func cSpans(spans []Span) C.relayout_SpanSlice {
	list := make([]C.relayout_Span, len(spans))
	for i, span := range spans {
		list[i] = cSpan(nil, span)
	}
	return C.relayout_SpanSlice{data: unsafe.SliceData(list), size: C.size_t(len(list))}
}

func cSources(sources []C.relayout_Source) C.relayout_SourceSlice {
	return C.relayout_SourceSlice{data: unsafe.SliceData(sources), size: C.size_t(len(sources))}
}

// lend converts a list for the library, and returns its address and its size.
func lend[From, To any](pins *loan, items []From, convert func(*loan, From) To) (*To, C.size_t) {
	if len(items) == 0 {
		return nil, 0
	}
	list := make([]To, len(items))
	for i, item := range items {
		list[i] = convert(pins, item)
	}
	pins.Pin(&list[0])
	return &list[0], C.size_t(len(list))
}

func cEdit(pins *loan, edit Edit) C.relayout_Edit {
	return C.relayout_Edit{
		start:    C.int64_t(edit.Start),
		before:   cText(pins, edit.Before),
		after:    cText(pins, edit.After),
		layout:   cText(pins, edit.Layout),
		is_guess: C.bool(edit.IsGuess),
	}
}

func cChoice(pins *loan, choice Choice) C.relayout_Choice {
	return C.relayout_Choice{change: cEdit(pins, choice.Edit), word: cText(pins, choice.Word)}
}

func cPick(pins *loan, pick Pick) C.relayout_Pick {
	return C.relayout_Pick{choice: cChoice(pins, pick.Choice), is_everywhere: C.bool(pick.Everywhere)}
}

func cDoubt(pins *loan, doubt Doubt) C.relayout_Doubt {
	lent := C.relayout_Doubt{start: C.int64_t(doubt.Start), word: cText(pins, doubt.Word)}
	lent.choices.data, lent.choices.size = lend(pins, doubt.Choices, cChoice)
	return lent
}

// cOffers lends a proposal's edits and doubts, and leaves its other fields empty.
func cOffers(pins *loan, proposal Proposal) C.relayout_Proposal {
	var lent C.relayout_Proposal
	lent.edits.data, lent.edits.size = lend(pins, proposal.Edits, cEdit)
	lent.doubts.data, lent.doubts.size = lend(pins, proposal.Doubts, cDoubt)
	return lent
}

func goEdits(list C.relayout_EditList) []Edit {
	var edits []Edit
	for _, edit := range unsafe.Slice(list.data, list.size) {
		edits = append(edits, goEdit(edit))
	}
	return edits
}

func goEdit(edit C.relayout_Edit) Edit {
	return Edit{int(edit.start), goString(edit.before), goString(edit.after), goString(edit.layout), bool(edit.is_guess)}
}

func goDoubt(doubt C.relayout_Doubt) Doubt {
	choices := make([]Choice, doubt.choices.size)
	for i, choice := range unsafe.Slice(doubt.choices.data, doubt.choices.size) {
		choices[i] = Choice{goEdit(choice.change), goString(choice.word)}
	}
	return Doubt{int(doubt.start), goString(doubt.word), choices}
}

func goString(text C.relayout_Text) string {
	return strings.Clone(unsafe.String((*byte)(unsafe.Pointer(text.data)), text.size))
}
