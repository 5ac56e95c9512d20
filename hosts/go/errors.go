package placement

// #include "library.h"
import "C"

import "errors"

var (
	// ErrClosed comes from every call on a Map that has been closed.
	ErrClosed = errors.New("placement: the map is closed")
	// ErrStopped means that the library ran out of memory or hit a bug. If the call was one that
	// changes the map, the Map is now closed, so load the last one that was saved.
	ErrStopped = errors.New("placement: the call stopped")
	// ErrNotUTF8 means that a name isn't valid text.
	ErrNotUTF8 = errors.New("placement: a name isn't UTF-8")
)

// A Problem says why a call was refused. A refused call changes nothing.
type Problem uint8

const (
	ErrBlankName            Problem = C.placement_Problem_blank_name
	ErrBadCapacity          Problem = C.placement_Problem_bad_capacity
	ErrDuplicateDisk        Problem = C.placement_Problem_duplicate_disk
	ErrMachineInAnotherRack Problem = C.placement_Problem_machine_in_another_rack
	ErrUnknownDisk          Problem = C.placement_Problem_unknown_disk
	ErrNotEnoughRoom        Problem = C.placement_Problem_not_enough_room
	ErrBadPartitionCount    Problem = C.placement_Problem_bad_partition_count
	ErrBadCopyCount         Problem = C.placement_Problem_bad_copy_count
	ErrUnknownPartition     Problem = C.placement_Problem_unknown_partition
	ErrPartitionLost        Problem = C.placement_Problem_partition_lost
	ErrAlreadyMoving        Problem = C.placement_Problem_already_moving
	ErrNotAHome             Problem = C.placement_Problem_not_a_home
	ErrNoCopyMissing        Problem = C.placement_Problem_no_copy_missing
	ErrDiskDraining         Problem = C.placement_Problem_disk_draining
	ErrDiskFull             Problem = C.placement_Problem_disk_full
	ErrAlreadyThere         Problem = C.placement_Problem_already_there
	ErrCrowdsRack           Problem = C.placement_Problem_crowds_rack
	ErrNotUnderway          Problem = C.placement_Problem_not_underway
	ErrNotReleased          Problem = C.placement_Problem_not_released
	ErrDiskInUse            Problem = C.placement_Problem_disk_in_use
	ErrNotLost              Problem = C.placement_Problem_not_lost
	ErrBadLimit             Problem = C.placement_Problem_bad_limit
	ErrDamaged              Problem = C.placement_Problem_damaged
	ErrDiskDown             Problem = C.placement_Problem_disk_down
	ErrPartitionUnavailable Problem = C.placement_Problem_partition_unavailable
	ErrNotCatchingUp        Problem = C.placement_Problem_not_catching_up
	ErrCapacityBelowUse     Problem = C.placement_Problem_capacity_below_use
)

func (p Problem) Error() string {
	var message C.placement_Str
	if C.placement_try_explain(nil, C.placement_Problem(p), &message) != C.placement_RETURNED {
		return "placement: unknown problem"
	}
	return "placement: " + C.GoStringN(message.data, C.int(message.size))
}
