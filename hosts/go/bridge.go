package placement

// This file has the plumbing of a call into the library: locks, heaps and conversions.

// #cgo LDFLAGS: ${SRCDIR}/lib/libplacement.a
// #include <stdlib.h>
// #include "library.h"
import "C"

import (
	_ "embed"
	"errors"
	"fmt"
	"runtime"
	"strings"
	"unicode/utf8"
	"unsafe"
)

// Go's cache doesn't look at an archive in LDFLAGS. This makes it notice each new build.
//
//go:embed lib/libplacement.a
var _ string

// A heap records what the library allocates, so that all of it can be freed at once.
type heap = *C.placement_Heap

// The library keeps pointers to a heap, so it has to be in C's memory.
func newHeap() heap { return (heap)(C.calloc(1, C.sizeof_placement_Heap)) }

func freeHeap(h heap) {
	C.placement_free_heap(h)
	C.free(unsafe.Pointer(h))
}

// build makes a Map from a call that returns one.
func build(call func(heap, *C.placement_PlacementMapOrProblem) C.placement_TryStatus) (*Map, error) {
	runtime.LockOSThread()
	defer runtime.UnlockOSThread()

	h := newHeap()
	var result C.placement_PlacementMapOrProblem
	state, err := outcome[C.placement_PlacementMap](call(h, &result), &result.kind, &result.anon0)
	if err != nil {
		freeHeap(h)
		return nil, err
	}
	return &Map{heap: h, state: state}, nil
}

// read runs a call that doesn't change the map. It gets a heap of its own, so such calls run side
// by side and can't harm the map. The call has to copy its result out of that heap.
func read[T any](m *Map, call func(heap) (T, error)) (result T, err error) {
	m.lock.RLock()
	defer m.lock.RUnlock()
	if m.state == nil {
		return result, ErrClosed
	}

	runtime.LockOSThread()
	defer runtime.UnlockOSThread()
	h := newHeap()
	defer freeHeap(h)
	return call(h)
}

// edit runs a call that changes the map, and takes these names. The call has to drop its result.
func edit[T any](m *Map, names []string, call func(heap) (T, error)) (result T, err error) {
	if err := checkNames(names...); err != nil {
		return result, err
	}

	m.lock.Lock()
	defer m.lock.Unlock()
	if m.state == nil {
		return result, ErrClosed
	}

	runtime.LockOSThread()
	defer runtime.UnlockOSThread()
	result, err = call(m.heap)
	if errors.Is(err, ErrStopped) {
		m.free() // A call that stops takes its heap with it.
	}
	return result, err
}

type nothingOrProblem = C.placement_NothingOrProblem

// change is edit, for a call that has no result.
func (m *Map) change(names []string, call func(heap, *nothingOrProblem) C.placement_TryStatus) error {
	_, err := edit(m, names, func(h heap) (*struct{}, error) {
		var result nothingOrProblem
		return outcome[struct{}](call(h, &result), &result.kind, &result.anon0)
	})
	return err
}

// returned explains a call that stopped. The reason belongs to the thread that made the call.
func returned(status C.placement_TryStatus) error {
	if status == C.placement_RETURNED {
		return nil
	}
	return fmt.Errorf("%w: %s", ErrStopped, C.GoString(C.placement_stopped()))
}

// outcome takes apart a result that's a T or a Problem. All of them number their kinds alike.
func outcome[T, Union any](status C.placement_TryStatus, kind *C.uint8_t, union *Union) (*T, error) {
	if err := returned(status); err != nil {
		return nil, err
	}
	if *kind != C.placement_RouteOrProblem_ok {
		return nil, *(*Problem)(unsafe.Pointer(union))
	}
	return (*T)(unsafe.Pointer(union)), nil
}

// checkNames has to come before any call that takes text, since bad UTF-8 would stop the call.
func checkNames(names ...string) error {
	for _, name := range names {
		if !utf8.ValidString(name) {
			return fmt.Errorf("%w: %q", ErrNotUTF8, name)
		}
	}
	return nil
}

// cText lends a copy of a string to the library until pins is unpinned. The string itself may be
// part of an object that holds pointers, and cgo refuses a pointer to a struct that points there.
func cText(s string, pins *runtime.Pinner) C.placement_Text {
	if s == "" {
		return C.placement_Text{}
	}
	data := unsafe.StringData(strings.Clone(s))
	pins.Pin(data)
	return C.placement_Text{data: (*C.char)(unsafe.Pointer(data)), size: C.size_t(len(s))}
}

func cTexts(all []string, pins *runtime.Pinner) C.placement_TextSlice {
	texts := make([]C.placement_Text, len(all))
	for i, s := range all {
		texts[i] = cText(s, pins)
	}
	return C.placement_TextSlice{data: unsafe.SliceData(texts), size: C.size_t(len(texts))}
}

func cStr(s string) C.placement_Str {
	if s == "" {
		return C.placement_Str{}
	}
	return C.placement_Str{data: (*C.char)(unsafe.Pointer(unsafe.StringData(s))), size: C.size_t(len(s))}
}

func cBytes(b []byte) C.placement_Bytes {
	return C.placement_Bytes{data: (*C.uint8_t)(unsafe.SliceData(b)), size: C.size_t(len(b))}
}

func goText(t C.placement_Text) string {
	return string(unsafe.Slice((*byte)(unsafe.Pointer(t.data)), t.size))
}

// goOptionalText returns "" for none, which no disk is named.
func goOptionalText(t C.placement_TextOrNone) string {
	if !t.is_some {
		return ""
	}
	return goText(t.value)
}

func goInts(list C.placement_IntList) []int {
	return goList(list.data, list.size, func(n C.int64_t) int { return int(n) })
}

func goList[From, To any](data *From, size C.size_t, convert func(From) To) []To {
	items := make([]To, size)
	for i, item := range unsafe.Slice(data, size) {
		items[i] = convert(item)
	}
	return items
}
