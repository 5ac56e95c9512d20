package placement

// #include "library.h"
import "C"

import "runtime"

// AddDisk adds an empty disk. Its rack and its machine are added with it, if they're new.
func (m *Map) AddDisk(disk Disk) error {
	var pins runtime.Pinner
	defer pins.Unpin()
	spec := disk.toC(&pins)
	return m.change([]string{disk.Name, disk.Machine, disk.Rack}, func(h heap, result *nothingOrProblem) C.placement_TryStatus {
		return C.placement_try_PlacementMap_add_disk(h, m.state, &spec, result)
	})
}

// SetCapacity gives a disk a new capacity, and so a new share for plans to work toward. A disk that's
// draining or down stays so. It returns ErrCapacityBelowUse for less than the disk's Used in Status.
// To go that low, lower it in steps and rebalance after each, or drain it until it fits.
func (m *Map) SetCapacity(name string, capacity int64) error {
	return m.change([]string{name}, func(h heap, result *nothingOrProblem) C.placement_TryStatus {
		return C.placement_try_PlacementMap_set_capacity(h, m.state, cStr(name), C.int64_t(capacity), result)
	})
}

// DrainDisk stops giving a disk copies, so that plans empty it. It cancels the moves that were
// heading there, and returns them so that their copying can be stopped.
func (m *Map) DrainDisk(name string) ([]Move, error) {
	return m.endMoves([]string{name}, func(h heap, result *C.placement_MoveListOrProblem) C.placement_TryStatus {
		return C.placement_try_PlacementMap_drain_disk(h, m.state, cStr(name), result)
	})
}

// ResumeDisk lets a draining disk take its share again.
func (m *Map) ResumeDisk(name string) error {
	return m.change([]string{name}, func(h heap, result *nothingOrProblem) C.placement_TryStatus {
		return C.placement_try_PlacementMap_resume_disk(h, m.state, cStr(name), result)
	})
}

// RemoveDisk takes an empty disk out of the map, or returns ErrDiskInUse. A disk isn't empty while
// it has old data of a partition that's lost or unavailable, which Status lists and Releases leaves out.
func (m *Map) RemoveDisk(name string) error {
	return m.change([]string{name}, func(h heap, result *nothingOrProblem) C.placement_TryStatus {
		return C.placement_try_PlacementMap_remove_disk(h, m.state, cStr(name), result)
	})
}

// LoseDisk takes a failed disk out of the map, with all that was on it. It ends the moves that were
// heading there, and returns them so that their copying can be stopped.
func (m *Map) LoseDisk(name string) ([]Move, error) {
	return m.endMoves([]string{name}, func(h heap, result *C.placement_MoveListOrProblem) C.placement_TryStatus {
		return C.placement_try_PlacementMap_lose_disk(h, m.state, cStr(name), result)
	})
}

func (m *Map) endMoves(names []string, call func(heap, *C.placement_MoveListOrProblem) C.placement_TryStatus) ([]Move, error) {
	return edit(m, names, func(h heap) ([]Move, error) {
		var result C.placement_MoveListOrProblem
		list, err := outcome[C.placement_MoveList](call(h, &result), &result.kind, &result.anon0)
		if err != nil {
			return nil, err
		}
		moves := goList(list.data, list.size, goMove)
		return moves, returned(C.placement_try_drop_MoveList(h, list))
	})
}
