package placement

// #include "library.h"
import "C"

// Limits bound a batch of moves. Set both, since a limit of 0 allows none.
type Limits struct {
	// Moves is the most moves in the batch.
	Moves int
	// PerDisk is the most copies that may be arriving at one disk, counting those already underway.
	PerDisk int
}

// A Reason says why a move is proposed. The most urgent comes first.
type Reason uint8

const (
	Restore Reason = C.placement_Reason_restore // A copy is missing.
	Drain   Reason = C.placement_Reason_drain   // A copy is on a draining disk.
	Spread  Reason = C.placement_Reason_spread  // Copies share a rack or a machine, and no longer have to.
	Balance Reason = C.placement_Reason_balance // A disk is under its share, or room is being made for another copy.
)

// A Proposal is a move that hasn't been started.
type Proposal struct {
	Partition int
	To        string
	// Replaces is the disk whose copy is to be released, or "" to restore a missing copy.
	Replaces string
	Reason   Reason
}

// A Move is underway, until it's confirmed or canceled.
type Move struct {
	ID        int64
	Partition int
	To        string
	// Replaces is the disk whose copy will be released, or "" if none will. Losing another disk can
	// make the map keep that copy, so delete only what Releases lists.
	Replaces string
	// Sources are the disks that the data can be copied from. If they're all lost or down, cancel
	// the move, unless its copy was already complete.
	Sources []string
}

// A Release is permission to delete a partition's data from a disk.
type Release struct {
	ID        int64
	Partition int
	Disk      string
}

// Plan proposes a batch of moves that can be started in order, with the most urgent first. It
// changes nothing. An empty batch may be waiting for what Moves or Releases lists, or for a disk
// that's down or catching up.
func (m *Map) Plan(limits Limits) ([]Proposal, error) {
	return read(m, func(h heap) ([]Proposal, error) {
		var result C.placement_ProposalListOrProblem
		cLimits := C.placement_Limits{moves: C.int64_t(limits.Moves), per_disk: C.int64_t(limits.PerDisk)}
		status := C.placement_try_plan(h, m.state, &cLimits, &result)
		list, err := outcome[C.placement_ProposalList](status, &result.kind, &result.anon0)
		if err != nil {
			return nil, err
		}
		return goList(list.data, list.size, func(p C.placement_Proposal) Proposal {
			return Proposal{int(p.partition), goText(p.to), goOptionalText(p.replaces), Reason(p.reason)}
		}), nil
	})
}

// Start begins a move, which needn't come from Plan. It's judged by the map as it is now, so a
// stale or unsafe one is refused. From here on, the partition's writes also go to the new disk.
func (m *Map) Start(p Proposal) (Move, error) {
	return edit(m, []string{p.To, p.Replaces}, func(h heap) (Move, error) {
		var result C.placement_MoveOrProblem
		replaces := C.placement_StrOrNone{is_some: p.Replaces != "", value: cStr(p.Replaces)}
		status := C.placement_try_PlacementMap_start(h, m.state, C.int64_t(p.Partition), cStr(p.To), replaces, &result)
		started, err := outcome[C.placement_Move](status, &result.kind, &result.anon0)
		if err != nil {
			return Move{}, err
		}
		move := goMove(*started)
		return move, returned(C.placement_try_drop_Move(h, started))
	})
}

// Confirm records that a move's copy is complete, and releases the copy that it replaces. It
// returns ErrNotUnderway if the move has already been confirmed or canceled.
func (m *Map) Confirm(move Move) error {
	return m.change([]string{move.To}, func(h heap, result *nothingOrProblem) C.placement_TryStatus {
		return C.placement_try_PlacementMap_confirm(h, m.state, C.int64_t(move.ID), C.int64_t(move.Partition), cStr(move.To), result)
	})
}

// Cancel gives a move up, and releases whatever reached its destination.
func (m *Map) Cancel(move Move) error {
	return m.change([]string{move.To}, func(h heap, result *nothingOrProblem) C.placement_TryStatus {
		return C.placement_try_PlacementMap_cancel(h, m.state, C.int64_t(move.ID), C.int64_t(move.Partition), cStr(move.To), result)
	})
}

// Moves returns the moves that are underway.
func (m *Map) Moves() ([]Move, error) {
	return read(m, func(h heap) ([]Move, error) {
		var list C.placement_MoveList
		if err := returned(C.placement_try_moves_underway(h, m.state, &list)); err != nil {
			return nil, err
		}
		return goList(list.data, list.size, goMove), nil
	})
}

// Releases returns the data that may be deleted. Each takes up space until it's passed to Deleted.
// It leaves out partitions that are lost or unavailable, so ask again after MarkDown or LoseDisk.
func (m *Map) Releases() ([]Release, error) {
	return read(m, func(h heap) ([]Release, error) {
		var list C.placement_ReleaseList
		if err := returned(C.placement_try_releases(h, m.state, &list)); err != nil {
			return nil, err
		}
		return goList(list.data, list.size, goRelease), nil
	})
}

// Deleted records that released data is gone. The partition may then be moved to that disk again,
// so call it only once nothing is still copying or deleting that data.
func (m *Map) Deleted(r Release) error {
	return m.change([]string{r.Disk}, func(h heap, result *nothingOrProblem) C.placement_TryStatus {
		return C.placement_try_PlacementMap_deleted(h, m.state, C.int64_t(r.ID), C.int64_t(r.Partition), cStr(r.Disk), result)
	})
}

func goRelease(r C.placement_Release) Release {
	return Release{int64(r.id), int(r.partition), goText(r.disk)}
}

func goMove(move C.placement_Move) Move {
	return Move{
		ID:        int64(move.id),
		Partition: int(move.partition),
		To:        goText(move.to),
		Replaces:  goOptionalText(move.replaces),
		Sources:   goList(move.sources.data, move.sources.size, goText),
	}
}
