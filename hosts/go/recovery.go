package placement

// #include "library.h"
import "C"

// An OldCopy is released data of a partition that's lost or unavailable. It may be all that's left, so
// Releases leaves it out until the partition can be read. To give it up, delete it and pass its Release to Deleted.
type OldCopy struct {
	Release
	// WasComplete is true if a confirmed move replaced this copy, though it lacks the writes since,
	// and any that it was behind by. So one that was behind may be staler than those listed after it.
	// It's false if a canceled move left it, or if it comes from a save that's too old to say.
	WasComplete bool
}

// A BehindCopy is a lost partition's copy that may have missed a write. It may still be fresher than
// any of the partition's old data.
type BehindCopy struct {
	Partition int
	Disk      string
}

// Recover records that a lost partition now has a complete copy on this disk, which has to be up.
// That may come from a backup, be a copy that's behind, or be released data that no deletion has
// touched or still will. Check such data first, since the map doesn't: it lacks the writes since it
// fell behind or was released, and what a canceled move left may be only part of a copy. Any other
// copies that are behind then have to catch up afresh, which overwrites them. So look at both
// OldData and LostBehind in Status before choosing.
func (m *Map) Recover(partition int, disk string) error {
	return m.change([]string{disk}, func(h heap, result *nothingOrProblem) C.placement_TryStatus {
		return C.placement_try_PlacementMap_recover(h, m.state, C.int64_t(partition), cStr(disk), result)
	})
}

func goOldCopy(old C.placement_OldCopy) OldCopy {
	return OldCopy{goRelease(old.release), bool(old.was_complete)}
}

func goBehindCopy(c C.placement_BehindCopy) BehindCopy {
	return BehindCopy{int(c.partition), goText(c.disk)}
}
