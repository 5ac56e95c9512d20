package placement

// #include "library.h"
import "C"

// A DiskStatus says how one disk stands.
type DiskStatus struct {
	Disk
	Draining bool
	// Used counts the copies on it, including those that are arriving or waiting to be deleted.
	Used int64
	// Share is how many it should hold.
	Share int64
	Down  bool
	// Behind is how many of its copies may have missed a write.
	Behind int64
}

// A Status says how the whole map stands.
type Status struct {
	Epoch              int64
	Partitions, Copies int
	// Short is how many partitions are missing a copy, and aren't lost. One that's down or behind isn't missing.
	Short int
	// Lost are the partitions that have no current copy.
	Lost []int
	// OldData is all the released data of those and the unavailable ones, by partition and then most
	// recently released first. A copy that was behind when it was replaced may be staler than those
	// listed after it.
	OldData []OldCopy
	// SharingRack is how many partitions have two or more readable copies in one rack, avoidably or not.
	SharingRack int
	// InOneRack is how many of those have no readable copy in any other rack.
	InOneRack int
	// Disks are in the order that they were added.
	Disks []DiskStatus
	// Unavailable are the partitions whose current copies are all down.
	Unavailable []int
	// Degraded is how many partitions are readable, but have a copy that's down or behind.
	Degraded int
	// LostBehind are the lost partitions' copies that are behind, on disks that are up or down. They go
	// by partition and then by the order that the disks were added, which doesn't tell which is freshest.
	LostBehind []BehindCopy
}

// Status reports each disk's use and fair share, and the partitions that lack copies, can't read
// some, or have them in one rack.
func (m *Map) Status() (Status, error) {
	return read(m, func(h heap) (Status, error) {
		var s C.placement_Status
		if err := returned(C.placement_try_status(h, m.state, &s)); err != nil {
			return Status{}, err
		}
		return Status{
			Epoch:       int64(s.epoch),
			Partitions:  int(s.partitions),
			Copies:      int(s.copies),
			Short:       int(s.short_),
			Lost:        goInts(s.lost),
			OldData:     goList(s.old_data.data, s.old_data.size, goOldCopy),
			SharingRack: int(s.sharing_rack),
			InOneRack:   int(s.in_one_rack),
			Disks:       goList(s.disks.data, s.disks.size, goDiskStatus),
			Unavailable: goInts(s.unavailable),
			Degraded:    int(s.degraded),
			LostBehind:  goList(s.lost_behind.data, s.lost_behind.size, goBehindCopy),
		}, nil
	})
}

func goDiskStatus(s C.placement_DiskStatus) DiskStatus {
	disk := Disk{goText(s.disk.name), goText(s.disk.machine), goText(s.disk.rack), int64(s.disk.capacity)}
	return DiskStatus{disk, bool(s.is_draining), int64(s.used), int64(s.share), bool(s.is_down), int64(s.behind)}
}
