# Notes

## Open questions
None.

## Rules that must always hold
1. No move puts two copies of a partition in one rack when another rack has room.
2. An old copy is released only after its replacement is confirmed.
3. A partition has at most one move underway.
4. Disks that are draining or down receive nothing new, and no disk is given more than it can hold.
5. Reads go only to current copies on disks that are up. Writes go to every copy on a disk that's up, and to the one that's being made.
6. No other move is proposed while a missing copy that has somewhere to go is waiting, unless it's waiting for a down disk, and no batch goes over its limits.
7. A map that's saved and loaded is the same map, with the same moves underway, disks down and catch-ups.
8. No partition is made more crowded to make room for another, and rebalancing always ends.
9. Missing copies and draining disks come first. Room is made for them whenever a chain of moves that crowds no other partition can make it, apart from the kind that README.md names. No room is made to part copies while any could be made for them.
10. Every piece of released data is listed exactly once, by `Releases` or in `OldData`, and what a canceled move left is never called complete.
11. `Status` counts exactly the partitions whose reads share a rack.
12. No read or copy ever comes from a copy that may have missed a write, unless the controller vouched for it.
13. An outage alone moves no data and loses no partition.
14. Changing a capacity doesn't itself change where any partition is read, or which copies are behind.
15. `Status` shows every copy that a lost partition still has. One that's arriving isn't a copy yet, and is in `Moves`.
16. Nothing of a lost or unavailable partition is offered for deletion.
17. No share is unfair unless room or keeping copies apart requires it.

## Other rules
- A capacity is also a disk's weight. A rack has room if one of its disks isn't draining and is under its capacity, even if it's down and however little room it has. Copies that are still arriving, or waiting to be deleted, take up space. A copy doesn't wait for a deletion in a full rack, so it may join another copy, and be spread later.
- A copy may move inside its own rack, since the one that it replaces doesn't count as a second copy there.
- The rack rule is judged when a move starts. If another rack gains room later, or the disk that it's leaving is resumed, the move still finishes, and a later one spreads the copies.
- A draining disk still gets writes for the partitions that it holds. Moves that were heading to it are canceled.
- Nothing is planned for a partition that's lost, which means that it has no current copy. Its lookups fail until the controller says which disk it has been recovered to. Its old data keeps a disk from being removed until that data is reported deleted.
- While a missing copy waits for a busy disk, for its old data there to be deleted, or for its partition's move to finish, it holds back every move but other restores. So a partition with more copies may be restored before it, and may take the last room.
- A copy stays missing, or on a draining disk, if room could only be made for it by crowding another partition, even in a cluster that's far from full.
- Among the disks with room, a plan picks those with the fewest of the partition's copies in their rack, and then on their machine. If those are all busy, the copy waits. `Start` enforces only the rack rule.
- A copy on a disk that isn't draining never leaves a rack of its own to join another copy, even if every other rack is full.
- A copy that's being drained or spread waits for a busy disk that's under its share, so that it doesn't have to move twice. A restore doesn't.
- A partition can't return to a disk until its released data there has been reported deleted.
- If a home is lost while another is being replaced, the move keeps the old copy too, unless both of its ends are in one rack.
- A move whose sources are all lost or down stays underway, since its copy may be complete. The controller confirms or cancels it.
- `Recover` can make a lost partition's old data, or a copy that's behind, current again, even on a draining disk. The other copies that are behind are kept, and catch up.
- A disk that's lost or removed is forgotten. Its name can be added again, as an empty disk that's up.
- Disk and machine names are unique across racks, and a machine that has disks can't change racks.
- When no direct move is left, a plan may pass a copy through a third disk, to reach the shares. It does so only when `Moves` and `Releases` are both empty.
- Room is made, for a missing or a draining copy or to part copies, only when those two lists are empty, too. While such a chain is waiting, no batch is made just to balance. A move that only makes room has the reason `Balance`, and may go to a disk that already has its share.
- Spreading waits for any room that can be made for a missing or a draining copy. It doesn't wait for a drain that has room and is only held up by a busy disk.
- A rack counts before a machine, so a copy may leave a more crowded rack for a machine that has another copy. No room is made just to part copies that way.
- While a missing copy has nowhere to go, plans only spread copies and make room for it. Draining and balancing go on once `Moves` and `Releases` are empty and no room can be made. If there are copies to drain, spreading waits with them.
- Shares are rounded for racks, then machines, then disks, so a disk's can be a little over one copy from its exact share. The shares that older versions gave are kept if every disk's is less than one copy from exact, or if rounding is all that's wrong with them.
- The same map and limits always give the same plan.

### Changing a capacity
- It's one change, which raises the epoch even if the number is the same. The disk keeps its place in the order of disks, and stays draining or down. The shares change at once, and plans follow them in their usual order.
- It's refused for an unknown name, then for a number that a new disk couldn't have, and then for one that's less than the disk's use. That counts copies that are arriving or waiting to be deleted, even on a disk that's draining or down.
- It cancels no move, even one to a disk that's now over its share.

### Disks that are down
- A list of disks is marked down or up as one change, or refused whole for an unknown name. A name may be repeated, and marking disks that are already so still raises the epoch. A down disk can still be drained, resumed, lost, or removed if it's empty.
- Moves heading to a disk that goes down are canceled, and returned as they were before the call.
- A copy on a down disk falls behind as soon as its partition has a readable copy, whether that comes from a disk that's marked up or from a confirmed move. Any other copy is current.
- A partition whose current copies are all down is unavailable. Its lookups fail, and no move of it starts. Its released data is old data until it's readable again, and still takes up space and can be reported deleted. It counts as short if it's missing a copy. That missing copy holds nothing back, so other work may take room that it could have had.
- A copy that's behind is written once its disk is up, and is then listed as a catch-up: by fewest sources, then partition, then the order that disks were added. A catch-up isn't a move, so no limit counts it and no plan waits for it.
- A copy that was behind when a confirmed move replaced it is still called complete in `OldData`, though it may be staler than those listed after it.
- Reporting a catch-up is refused if it has no sources, or if since it was listed the copy has caught up or gone, its disk has been down, or its partition has been recovered.
- A copy that's down or behind isn't missing, and counts in its rack and machine. Its partition is planned only to restore or drain a copy, though `Start` takes any move that keeps the rack rule. Restores go in order of fewest readable copies.
- A planned copy waits for a down disk's room only if every up disk with room would crowd it more, by rack or by machine. No room is made for it, and it holds back no other move, even of its partition's other copies.
- During an outage, no room is made on a map that would have an empty plan without the outage.
- Released data on a down disk is listed, but no plan waits for it. So where the rules above say that `Releases` is empty, they leave it out.
- Asking whether disks can go down gives the partitions that are read from one of them and would have fewer readable copies than the number. A negative number is refused as a bad limit.
- A partition is degraded if it's readable and has a copy that's down or behind. A disk's count of copies that are behind includes those of lost partitions, and is kept while it's down.
