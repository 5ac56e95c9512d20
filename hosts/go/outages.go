package placement

// #include "library.h"
import "C"

import "runtime"

// MarkDown takes disks out of service for a while, as one change. They keep their copies, but are
// in no route and receive nothing. It cancels the moves that were heading to them, and returns
// those so that their copying can be stopped.
func (m *Map) MarkDown(names []string) ([]Move, error) {
	var pins runtime.Pinner
	defer pins.Unpin()
	list := cTexts(names, &pins)
	return m.endMoves(names, func(h heap, result *C.placement_MoveListOrProblem) C.placement_TryStatus {
		return C.placement_try_PlacementMap_mark_down(h, m.state, list, result)
	})
}

// MarkUp puts disks back in service, as one change. Their copies that may have missed a write are
// written at once, but aren't read until they've caught up.
func (m *Map) MarkUp(names []string) error {
	var pins runtime.Pinner
	defer pins.Unpin()
	list := cTexts(names, &pins)
	return m.change(names, func(h heap, result *nothingOrProblem) C.placement_TryStatus {
		return C.placement_try_PlacementMap_mark_up(h, m.state, list, result)
	})
}

// A CatchUp is a copy that may have missed writes, on a disk that's up. It isn't a move.
type CatchUp struct {
	ID        int64
	Partition int
	Disk      string
	// Sources are the disks that the data can be copied from. There are none while the partition is
	// unavailable or lost. Make the copy match one, since after a Recover it may have data that they don't.
	Sources []string
}

// CatchUps returns the copies that have to be brought up to date. Those with the fewest sources
// come first, and then they go by partition, and by the order that the disks were added.
func (m *Map) CatchUps() ([]CatchUp, error) {
	return read(m, func(h heap) ([]CatchUp, error) {
		var list C.placement_CatchUpList
		if err := returned(C.placement_try_catch_ups(h, m.state, &list)); err != nil {
			return nil, err
		}
		return goList(list.data, list.size, func(c C.placement_CatchUp) CatchUp {
			return CatchUp{int64(c.id), int(c.partition), goText(c.disk), goList(c.sources.data, c.sources.size, goText)}
		}), nil
	})
}

// CaughtUp records that a copy has every write again, so that it's read. It returns
// ErrNotCatchingUp if, since it was listed, the copy has caught up or gone, its disk has been down,
// or its partition has been recovered. If it has no sources now, the error is that of Lookup.
func (m *Map) CaughtUp(c CatchUp) error {
	return m.change([]string{c.Disk}, func(h heap, result *nothingOrProblem) C.placement_TryStatus {
		return C.placement_try_PlacementMap_caught_up(h, m.state, C.int64_t(c.ID), C.int64_t(c.Partition), cStr(c.Disk), result)
	})
}

// AtRisk says whether it's safe to take these disks down, and changes nothing. It returns, in
// order, the partitions that are read from any of them and would be left with fewer than least
// readable copies. It returns ErrBadLimit if least is negative. The answer is only for the map as it
// is now, so hold back every other change until MarkDown, which doesn't check again.
func (m *Map) AtRisk(names []string, least int) ([]int, error) {
	if err := checkNames(names...); err != nil {
		return nil, err
	}
	var pins runtime.Pinner
	defer pins.Unpin()
	list := cTexts(names, &pins)
	return read(m, func(h heap) ([]int, error) {
		var result C.placement_IntListOrProblem
		status := C.placement_try_at_risk(h, m.state, list, C.int64_t(least), &result)
		found, err := outcome[C.placement_IntList](status, &result.kind, &result.anon0)
		if err != nil {
			return nil, err
		}
		return goInts(*found), nil
	})
}
