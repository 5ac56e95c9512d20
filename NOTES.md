# Notes

## Open questions
None.

## Rules that must always hold
1. No move puts two copies of a partition in one rack when another rack has room.
2. An old copy is released only after its replacement is confirmed.
3. A partition has at most one move underway.
4. Draining disks receive nothing new, and no disk is given more than it can hold.
5. Reads go only to complete copies, and writes go to all of those and to the copy that's being made.
6. No other move is proposed while a missing copy that has somewhere to go is waiting, and no batch goes over its limits.
7. A map that's saved and loaded is the same map, with the same moves underway.
8. No partition is made more crowded to make room for another, and rebalancing always ends.
9. Missing copies and draining disks come first. No room is made to part copies while any could be made for them.
10. Every piece of released data is listed exactly once, by `Releases` or in `OldData`, and what a canceled move left is never called complete.
11. `Status` counts exactly the partitions whose reads share a rack.

## Other rules
- A capacity is also a disk's weight. A rack has room if one of its disks isn't draining and is under its capacity. Copies that are still arriving, or waiting to be deleted, take up space. A copy doesn't wait for a deletion in a full rack, so it may join another copy, and be spread later.
- A copy may move inside its own rack, since the one that it replaces doesn't count as a second copy there.
- The rack rule is judged when a move starts. If another rack gains room later, or the disk that it's leaving is resumed, the move still finishes, and a later one spreads the copies.
- A draining disk still gets writes for the partitions that it holds. Moves that were heading to it are canceled.
- Nothing is planned for a partition that has lost every copy. Its lookups fail until the controller says which disk it has been recovered to. Its old data keeps a disk from being removed until that data is reported deleted.
- While a missing copy waits for a busy disk, for its old data there to be deleted, or for its partition's move to finish, it holds back every move but other restores. So a partition with more copies may be restored before it, and may take the last room.
- A copy stays missing, or on a draining disk, if room could only be made for it by crowding another partition.
- Among the disks with room, a plan picks those with the fewest of the partition's copies in their rack, and then on their machine. If those are all busy, the copy waits. `Start` enforces only the rack rule.
- A copy on a disk that isn't draining never leaves a rack of its own to join another copy, even if every other rack is full.
- A copy that's being drained or spread waits for a busy disk that's under its share, so that it doesn't have to move twice. A restore doesn't.
- A partition can't return to a disk until its released data there has been reported deleted.
- If a home is lost while another is being replaced, the move keeps the old copy too, unless both of its ends are in one rack.
- A move whose sources are all lost stays underway, since its copy may be complete. The controller confirms or cancels it.
- Nothing is released from a partition that has no home. `Recover` can make such data its home again, even on a draining disk.
- A disk that's lost or removed is forgotten. Its name can be added again, as an empty disk.
- Disk and machine names are unique across racks, and a machine that has disks can't change racks. A disk's capacity is fixed.
- When no direct move is left, a plan may pass a copy through a third disk, to reach the shares or to make room. It does so only when `Moves` and `Releases` are both empty.
- Room is made to part copies only when those two lists are empty, too. While such a chain is waiting, no batch is made just to balance. A move that only makes room has the reason `Balance`.
- While some copies could be parted, spreading waits for any room that can be made for a missing or a draining copy. It doesn't wait for a drain that has room and is only held up by a busy disk.
- A rack counts before a machine, so a copy may leave a more crowded rack for a machine that has another copy. No room is made just to part copies that way.
- While a missing copy has nowhere to go, plans only spread copies and make room for it. Draining and balancing go on once `Moves` and `Releases` are empty and no room can be made. If there are copies to drain and others to part, spreading waits with them.
- The same map and limits always give the same plan.
