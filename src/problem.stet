// Why a call was refused. A refused call changes nothing.
pub table Problem         | message: Str {
  blank_name              | "a disk, its machine and its rack each need a name"
  bad_capacity            | "a capacity has to be from 1 to 4294967295 copies"
  duplicate_disk          | "there is already a disk with that name"
  machine_in_another_rack | "that machine is in another rack"
  unknown_disk            | "there is no such disk"
  not_enough_room         | "the disks have too little room for every copy of every partition"
  bad_partition_count     | "a map has from 1 to 4294967295 partitions"
  bad_copy_count          | "a partition has from 1 to 255 copies"
  unknown_partition       | "there is no such partition"
  partition_lost          | "every current copy of the partition has been lost"
  already_moving          | "the partition already has a move underway"
  not_a_home              | "the copy to replace isn't on that disk"
  no_copy_missing         | "the partition isn't missing a copy"
  disk_draining           | "the disk is draining"
  disk_full               | "the disk is full"
  already_there           | "the disk already has data of that partition"
  crowds_rack             | "that would put two copies in one rack when another rack has room"
  not_underway            | "that move isn't underway"
  not_released            | "that data isn't waiting to be deleted"
  disk_in_use             | "the disk still has data on it"
  not_lost                | "the partition still has a current copy"
  bad_limit               | "a limit can't be negative"
  damaged                 | "the saved map is damaged, or isn't a saved map"
  disk_down               | "the disk is down"
  partition_unavailable   | "every current copy of the partition is on a disk that's down"
  not_catching_up         | "that catch-up isn't one that's listed"
  capacity_below_use      | "the disk has more copies on it than that capacity"
}

export fn explain(problem: Problem) -> Str { problem.message }
