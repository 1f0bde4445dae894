package relayout

// This file passes values to and from the library's C interface, and decides nothing.

// #cgo LDFLAGS: ${SRCDIR}/lib/librelayout.a -lm
// #include <stdlib.h>
// #include "lib/relayout.h"
import "C"

import (
	_ "embed"
	"fmt"
	"runtime"
	"strings"
	"unicode/utf8"
	"unsafe"
)

// Embedding the archive makes Go's build cache notice when it changes.
//
//go:embed lib/librelayout.a
var _ string

// DefaultSwitchPenalty is used unless Propose is given a SwitchPenalty.
const DefaultSwitchPenalty = C.relayout_default_switch_penalty

// A heap owns all that a call allocates. The library points to it, so it can't be in Go's memory.
func newHeap() *C.relayout_Heap {
	heap := (*C.relayout_Heap)(C.malloc(C.sizeof_relayout_Heap))
	*heap = C.relayout_Heap{}
	return heap
}

func freeHeap(heap *C.relayout_Heap) {
	C.relayout_free_heap(heap)
	C.free(unsafe.Pointer(heap))
}

// call runs one of the library's functions, and returns an error if it panics or runs out of memory.
func call(run func(pins *runtime.Pinner) C.relayout_TryStatus) error {
	// The reason for a stop is kept by the thread.
	runtime.LockOSThread()
	defer runtime.UnlockOSThread()
	var pins runtime.Pinner
	defer pins.Unpin()

	if run(&pins) != C.relayout_RETURNED {
		return fmt.Errorf("relayout: the call stopped: %s", C.GoString(C.relayout_stopped()))
	}
	return nil
}

type handle struct {
	heap     *C.relayout_Heap
	repairer C.relayout_Repairer
}

func newHandle(config Config) (*handle, error) {
	all := append([]Source{config.UkrainianLayout, config.UkrainianWords}, config.OtherLayouts...)
	all = append(all, config.ForeignWords...)
	for _, source := range all {
		if !utf8.ValidString(source.Name) || !utf8.ValidString(source.Text) {
			return nil, &SetupError{source.Name, 0, "this isn't UTF-8"}
		}
	}

	heap := newHeap()
	var result C.relayout_RepairerOrSetupError
	err := call(func(pins *runtime.Pinner) C.relayout_TryStatus {
		sources := make([]C.relayout_Source, len(all))
		for i, source := range all {
			sources[i] = C.relayout_Source{name: cText(pins, source.Name), text: cText(pins, source.Text)}
		}
		layouts, lists := sources[2:2+len(config.OtherLayouts)], sources[2+len(config.OtherLayouts):]
		return C.relayout_try_Repairer_new(heap, &sources[0], &sources[1], cSources(layouts), cSources(lists), &result)
	})
	if err == nil && result.kind == C.relayout_RepairerOrSetupError_failed {
		failure := (*C.relayout_SetupError)(unsafe.Pointer(&result.anon0))
		err = &SetupError{goString(failure.source), int(failure.line), goString(failure.problem)}
	}
	if err != nil {
		freeHeap(heap)
		return nil, err
	}
	return &handle{heap, *(*C.relayout_Repairer)(unsafe.Pointer(&result.anon0))}, nil
}

func (h *handle) free() { freeHeap(h.heap) }

// propose only reads the repairer, so each call has its own heap, and can't damage the repairer's.
func (h *handle) propose(text string, chosen options) (Proposal, error) {
	protect := make([]C.relayout_Span, len(chosen.protect))
	for i, span := range chosen.protect {
		protect[i] = C.relayout_Span{start: C.int64_t(span.Start), end: C.int64_t(span.End)}
	}

	heap := newHeap()
	defer freeHeap(heap)
	var result C.relayout_ProposalOrBadSpan
	if err := call(func(*runtime.Pinner) C.relayout_TryStatus {
		spans := C.relayout_SpanSlice{data: unsafe.SliceData(protect), size: C.size_t(len(protect))}
		return C.relayout_try_Repairer_propose(heap, &h.repairer, cBytes(text), spans, C.uint32_t(chosen.switchPenalty), &result)
	}); err != nil {
		return Proposal{}, err
	}
	if result.kind == C.relayout_ProposalOrBadSpan_failed {
		failure := (*C.relayout_BadSpan)(unsafe.Pointer(&result.anon0))
		return Proposal{}, fmt.Errorf("%w (span %d)", ErrBadSpan, failure.index)
	}

	found := (*C.relayout_Proposal)(unsafe.Pointer(&result.anon0))
	proposal := Proposal{Text: string(unsafe.Slice((*byte)(found.text.data), found.text.size))}
	for _, edit := range unsafe.Slice(found.edits.data, found.edits.size) {
		proposal.Edits = append(proposal.Edits, goEdit(edit))
	}
	for _, doubt := range unsafe.Slice(found.doubts.data, found.doubts.size) {
		proposal.Doubts = append(proposal.Doubts, goDoubt(doubt))
	}
	for _, span := range unsafe.Slice(found.protected_.data, found.protected_.size) {
		proposal.Protected = append(proposal.Protected, Span{int(span.start), int(span.end)})
	}
	return proposal, nil
}

type direction int

const (
	applyEdits direction = iota
	undoEdits
)

// The library's positions can't be larger than this.
const maxPosition = 1 << 56

func rewrite(way direction, text string, edits []Edit) (string, error) {
	for i, edit := range edits {
		if edit.Start < 0 || edit.Start > maxPosition || !utf8.ValidString(edit.Before) || !utf8.ValidString(edit.After) {
			return "", fmt.Errorf("%w (edit %d)", ErrMismatch, i)
		}
	}

	heap := newHeap()
	defer freeHeap(heap)
	var result C.relayout_U8ListOrMismatch
	if err := call(func(pins *runtime.Pinner) C.relayout_TryStatus {
		list := make([]C.relayout_Edit, len(edits))
		for i, edit := range edits {
			list[i] = C.relayout_Edit{start: C.int64_t(edit.Start), before: cText(pins, edit.Before), after: cText(pins, edit.After)}
		}
		slice := C.relayout_EditSlice{data: unsafe.SliceData(list), size: C.size_t(len(list))}
		if way == undoEdits {
			return C.relayout_try_undo(heap, cBytes(text), slice, &result)
		}
		return C.relayout_try_apply(heap, cBytes(text), slice, &result)
	}); err != nil {
		return "", err
	}
	if result.kind == C.relayout_U8ListOrMismatch_failed {
		failure := (*C.relayout_Mismatch)(unsafe.Pointer(&result.anon0))
		return "", fmt.Errorf("%w (edit %d)", ErrMismatch, failure.index)
	}
	bytes := (*C.relayout_U8List)(unsafe.Pointer(&result.anon0))
	return string(unsafe.Slice((*byte)(bytes.data), bytes.size)), nil
}

func cBytes(s string) C.relayout_Bytes {
	return C.relayout_Bytes{data: (*C.uint8_t)(unsafe.StringData(s)), size: C.size_t(len(s))}
}

// cText lends a string to the library, inside a struct. Its capacity of 0 says that it's still ours.
func cText(pins *runtime.Pinner, s string) C.relayout_Text {
	if s == "" {
		return C.relayout_Text{}
	}
	data := unsafe.StringData(s)
	pins.Pin(data)
	return C.relayout_Text{data: (*C.char)(unsafe.Pointer(data)), size: C.size_t(len(s))}
}

func cSources(sources []C.relayout_Source) C.relayout_SourceSlice {
	return C.relayout_SourceSlice{data: unsafe.SliceData(sources), size: C.size_t(len(sources))}
}

func goEdit(edit C.relayout_Edit) Edit {
	return Edit{int(edit.start), goString(edit.before), goString(edit.after), goString(edit.layout), bool(edit.is_guess)}
}

func goDoubt(doubt C.relayout_Doubt) Doubt {
	choices := make([]Choice, doubt.choices.size)
	for i, choice := range unsafe.Slice(doubt.choices.data, doubt.choices.size) {
		choices[i] = Choice{goEdit(choice.change), goString(choice.word)}
	}
	return Doubt{int(doubt.start), goString(doubt.word), choices}
}

func goString(text C.relayout_Text) string {
	return strings.Clone(unsafe.String((*byte)(unsafe.Pointer(text.data)), text.size))
}
