# Notes

## Open questions
The spec is silent on these, so each has a working answer that the owner may want to change.

- **What is "room"?** A capacity is the number of partition copies that a disk can hold, and is also its weight. A rack has room if one of its disks isn't draining and is under its capacity. Copies that are still arriving, or waiting to be deleted, take up space. So a copy may join another when the other racks are full only until a deletion, and be spread later. It could wait instead.
- **May a copy move inside its own rack?** Yes. The copy that a move replaces doesn't count as a second one in the rack. Otherwise a new disk could never be filled when there are as many racks as copies.
- **When is the rack rule judged?** When a move starts. If another rack gains room later, the move still finishes, and a later one spreads the copies.
- **Does a draining disk still get writes?** Yes, for the partitions that it already holds, or its copies would go stale before they were replaced. It gets no new copies, and moves that were heading to it are canceled.
- **What if every copy of a partition is lost?** Nothing is planned for it, since an empty replacement would hide the loss. Its lookups fail until the controller says which disk it has been recovered to. Until then, its old data keeps a disk from being removed, and no call says where that data is, or whether it was ever complete. `Status` could list it.
- **How much does a missing copy hold back?** While it waits for a busy disk, for its old data there to be deleted, or for its partition's move to finish, it holds back every move but other restores. So a partition with more copies may be restored before it, and may take the last room. Holding those back too would leave disks idle.
- **Should room be made to part two copies?** It isn't. With partitions on a1 and a2, and on b1 and c1, and room only in rack a, the first stays wholly in one rack, and `Status` doesn't show it. Moving the second from b1 to rack a would let the first be spread, at two moves for each such copy.
- **May a partition be crowded to make room for another's copy?** No. So if the only disks with room already have a partition, its copy can stay missing, or on a draining disk, though the shares would fit. The alternative is to let another partition's copies share a machine or a rack.
- **Should a lost disk's name be usable again?** It is, so a deletion that was sent before the loss can hit a new copy, unless the controller stops it. Refusing old names would rule that out.

## Rules that must always hold
1. No move puts two copies of a partition in one rack when another rack has room.
2. An old copy is released only after its replacement is confirmed.
3. A partition has at most one move underway.
4. Draining disks receive nothing new, and no disk is given more than it can hold.
5. Reads go only to complete copies, and writes go to all of those and to the copy that's being made.
6. No other move is proposed while a missing copy that has somewhere to go is waiting, and no batch goes over its limits.
7. A map that's saved and loaded is the same map, with the same moves underway.

## Other rules
- Among the disks with room, a plan picks those with the fewest of the partition's copies in their rack, and then on their machine. If those are all busy, the copy waits. `Start` enforces only the rack rule.
- A copy on a disk that isn't draining never leaves a rack of its own to join another copy, even if every other rack is full.
- A copy that's being drained or spread waits for a busy disk that's under its share, so that it doesn't have to move twice. A restore doesn't.
- A partition can't return to a disk until its released data there has been reported deleted.
- If a home is lost while another is being replaced, the move keeps the old copy too, unless both of its ends are in one rack.
- A move whose sources are all lost stays underway, since its copy may be complete. The controller confirms or cancels it.
- Nothing is released from a partition that has no home. `Recover` can make such data its home again, even on a draining disk.
- A disk that's lost or removed is forgotten. Its name can be added again, as an empty disk.
- Disk and machine names are unique across racks, and a machine that has disks can't change racks. A disk's capacity is fixed.
- When no direct move is left, a plan may pass a copy through a third disk, to reach the shares or to make room. It does so only when `Moves` and `Releases` are both empty.
- While a missing copy has nowhere to go, plans only spread copies and make room for it. Draining and balancing go on once those two lists are empty and no room can be made.
- The same map and limits always give the same plan.
