package placement

// #include "library.h"
import "C"

import "runtime"

// AddDisk adds an empty disk. Its rack and its machine are added with it, if they're new.
func (m *Map) AddDisk(disk Disk) error {
	var pins runtime.Pinner
	defer pins.Unpin()
	spec := disk.toC(&pins)
	return m.change([]string{disk.Name, disk.Machine, disk.Rack}, func(h heap, result *nothingOrProblem) C.placement_TryStatus {
		return C.placement_try_PlacementMap_add_disk(h, m.state, &spec, result)
	})
}

// SetCapacity gives a disk a new capacity, and so a new share for plans to work toward. A disk that's
// draining or down stays so. It returns ErrCapacityBelowUse for less than the disk's Used in Status.
// To go that low, lower it in steps and rebalance after each, or drain it until it fits.
func (m *Map) SetCapacity(name string, capacity int64) error {
	return m.change([]string{name}, func(h heap, result *nothingOrProblem) C.placement_TryStatus {
		return C.placement_try_PlacementMap_set_capacity(h, m.state, cStr(name), C.int64_t(capacity), result)
	})
}

// DrainDisk stops giving a disk copies, so that plans empty it. It cancels the moves that were
// heading there, and returns them so that their copying can be stopped.
func (m *Map) DrainDisk(name string) ([]Move, error) {
	return m.endMoves([]string{name}, func(h heap, result *C.placement_MoveListOrProblem) C.placement_TryStatus {
		return C.placement_try_PlacementMap_drain_disk(h, m.state, cStr(name), result)
	})
}

// ResumeDisk lets a draining disk take its share again.
func (m *Map) ResumeDisk(name string) error {
	return m.change([]string{name}, func(h heap, result *nothingOrProblem) C.placement_TryStatus {
		return C.placement_try_PlacementMap_resume_disk(h, m.state, cStr(name), result)
	})
}

// RemoveDisk takes an empty disk out of the map, or returns ErrDiskInUse. A disk isn't empty while
// it has old data of a partition that's lost or unavailable, which Status lists and Releases leaves out.
func (m *Map) RemoveDisk(name string) error {
	return m.change([]string{name}, func(h heap, result *nothingOrProblem) C.placement_TryStatus {
		return C.placement_try_PlacementMap_remove_disk(h, m.state, cStr(name), result)
	})
}

// LoseDisk takes a failed disk out of the map, with all that was on it. It ends the moves that were
// heading there, and returns them so that their copying can be stopped.
func (m *Map) LoseDisk(name string) ([]Move, error) {
	return m.endMoves([]string{name}, func(h heap, result *C.placement_MoveListOrProblem) C.placement_TryStatus {
		return C.placement_try_PlacementMap_lose_disk(h, m.state, cStr(name), result)
	})
}

func (m *Map) endMoves(names []string, call func(heap, *C.placement_MoveListOrProblem) C.placement_TryStatus) ([]Move, error) {
	return edit(m, names, func(h heap) ([]Move, error) {
		var result C.placement_MoveListOrProblem
		list, err := outcome[C.placement_MoveList](call(h, &result), &result.kind, &result.anon0)
		if err != nil {
			return nil, err
		}
		moves := goList(list.data, list.size, goMove)
		return moves, returned(C.placement_try_drop_MoveList(h, list))
	})
}

// Recover records that a lost partition now has a complete copy on this disk, which has to be up.
// That may come from a backup, be a copy that's behind, or be released data that no deletion has
// touched or still will. Check such data first, since the map doesn't: it lacks the writes since it
// fell behind or was released, and what a canceled move left may be only part of a copy. Any other
// copies that are behind then have to catch up afresh, which overwrites them. So look at both
// OldData and LostBehind in Status before choosing.
func (m *Map) Recover(partition int, disk string) error {
	return m.change([]string{disk}, func(h heap, result *nothingOrProblem) C.placement_TryStatus {
		return C.placement_try_PlacementMap_recover(h, m.state, C.int64_t(partition), cStr(disk), result)
	})
}

// A DiskStatus says how one disk stands.
type DiskStatus struct {
	Disk
	Draining bool
	// Used counts the copies on it, including those that are arriving or waiting to be deleted.
	Used int64
	// Share is how many it should hold.
	Share int64
	Down  bool
	// Behind is how many of its copies may have missed a write.
	Behind int64
}

// An OldCopy is released data of a partition that's lost or unavailable. It may be all that's left, so
// Releases leaves it out until the partition can be read. To give it up, delete it and pass its Release to Deleted.
type OldCopy struct {
	Release
	// WasComplete is true if a confirmed move replaced this copy, though it lacks the writes since,
	// and any that it was behind by. So one that was behind may be staler than those listed after it.
	// It's false if a canceled move left it, or if it comes from a save that's too old to say.
	WasComplete bool
}

// A BehindCopy is a lost partition's copy that may have missed a write. It may still be fresher than
// any of the partition's old data.
type BehindCopy struct {
	Partition int
	Disk      string
}

// A Status says how the whole map stands.
type Status struct {
	Epoch              int64
	Partitions, Copies int
	// Short is how many partitions are missing a copy, and aren't lost. One that's down or behind isn't missing.
	Short int
	// Lost are the partitions that have no current copy.
	Lost []int
	// OldData is all the released data of those and the unavailable ones, by partition and then most
	// recently released first. A copy that was behind when it was replaced may be staler than those
	// listed after it.
	OldData []OldCopy
	// SharingRack is how many partitions have two or more readable copies in one rack, avoidably or not.
	SharingRack int
	// InOneRack is how many of those have no readable copy in any other rack.
	InOneRack int
	// Disks are in the order that they were added.
	Disks []DiskStatus
	// Unavailable are the partitions whose current copies are all down.
	Unavailable []int
	// Degraded is how many partitions are readable, but have a copy that's down or behind.
	Degraded int
	// LostBehind are the lost partitions' copies that are behind, on disks that are up or down. They go
	// by partition and then by the order that the disks were added, which doesn't tell which is freshest.
	LostBehind []BehindCopy
}

// Status reports each disk's use and fair share, and the partitions that lack copies, can't read
// some, or have them in one rack.
func (m *Map) Status() (Status, error) {
	return read(m, func(h heap) (Status, error) {
		var s C.placement_Status
		if err := returned(C.placement_try_status(h, m.state, &s)); err != nil {
			return Status{}, err
		}
		return Status{
			Epoch:       int64(s.epoch),
			Partitions:  int(s.partitions),
			Copies:      int(s.copies),
			Short:       int(s.short_),
			Lost:        goInts(s.lost),
			OldData:     goList(s.old_data.data, s.old_data.size, goOldCopy),
			SharingRack: int(s.sharing_rack),
			InOneRack:   int(s.in_one_rack),
			Disks:       goList(s.disks.data, s.disks.size, goDiskStatus),
			Unavailable: goInts(s.unavailable),
			Degraded:    int(s.degraded),
			LostBehind:  goList(s.lost_behind.data, s.lost_behind.size, goBehindCopy),
		}, nil
	})
}

func goOldCopy(old C.placement_OldCopy) OldCopy {
	return OldCopy{goRelease(old.release), bool(old.was_complete)}
}

func goBehindCopy(c C.placement_BehindCopy) BehindCopy {
	return BehindCopy{int(c.partition), goText(c.disk)}
}

func goDiskStatus(s C.placement_DiskStatus) DiskStatus {
	disk := Disk{goText(s.disk.name), goText(s.disk.machine), goText(s.disk.rack), int64(s.disk.capacity)}
	return DiskStatus{disk, bool(s.is_draining), int64(s.used), int64(s.share), bool(s.is_down), int64(s.behind)}
}
