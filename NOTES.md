# Notes

## Open questions
None.

## Rules that must always hold
1. No move puts two copies of a partition in one rack when another rack has room.
2. An old copy is released only after its replacement is confirmed.
3. A partition has at most one move underway.
4. Disks that are draining or down receive nothing new, no disk is given more than it can hold, and no batch goes over its limits.
5. Reads and copying use only current copies on disks that are up, so never one that may have missed a write, unless the controller vouched for it. Writes go to every copy on a disk that's up, and to the one that's being made.
6. Missing copies and draining disks come first. No other move is proposed while a missing copy that has somewhere to go is waiting, unless it's waiting for a down disk. Room is made for both whenever a chain of moves that crowds no other partition can make it, apart from the kind that README.md names. No room is made to part copies while any could be made for them.
7. No partition is made more crowded to make room for another, and rebalancing always ends.
8. No share is unfair unless room or keeping copies apart requires it.
9. All that's left of a partition is shown, and none of it is offered for deletion while the partition is lost or unavailable. Each piece of released data is listed exactly once, by `Releases` or in `OldData`, and what a canceled move left is never called complete. `Status` shows every copy that a lost partition still has, and one that's only arriving is in `Moves`.
10. `Status` counts exactly the partitions whose reads share a rack.
11. An outage alone moves no data and loses no partition.
12. Changing a capacity doesn't itself change where any partition is read, or which copies are behind.
13. A map that's saved and loaded is the same map, with the same moves underway, disks down and catch-ups.

## Other rules

### Moves
- A rack has room if one of its disks has any, even a disk that's down. A copy doesn't wait for a deletion in a full rack, so it may join another copy, and be spread later.
- A copy may move inside its own rack, since the one that it replaces doesn't count as a second copy there. `Start` enforces only the rack rule, and leaves machines to plans.
- A partition can't return to a disk until its released data there has been reported deleted.
- A move that has started goes on if another rack gains room, the disk that it's leaving is resumed, or a new capacity puts its destination over its share. Later moves mend the result.
- If a home is lost while another is being replaced, the move keeps the old copy too, unless both of its ends are in one rack.
- A move whose sources are all lost or down stays underway, since its copy may be complete. The controller confirms or cancels it.
- Moves heading to a disk that's drained or goes down are canceled, and returned as they were before the call.

### Plans
- The same map and limits always give the same plan.
- Among the disks with room, a plan picks those with the fewest of the partition's copies in their rack, and then on their machine. If those are all busy, the copy waits. So a copy may leave a more crowded rack for a machine that has another copy, though no room is made just to part copies that way.
- While a missing copy waits for a busy disk, for its old data there to be deleted, or for its partition's move to finish, it holds back every move but other restores. So a partition with more copies may be restored before it, and may take the last room.
- While a missing copy has nowhere to go, plans only spread copies and make room for it. Draining and balancing go on once `Moves` and `Releases` are empty and no room can be made. If there are copies to drain, spreading waits with them.
- A copy that's being drained or spread waits for a busy disk that's under its share, so that it doesn't have to move twice. A restore doesn't.
- Spreading waits for any room that can be made for a missing or a draining copy. It doesn't wait for a drain that has room and is only held up by a busy disk.
- If copies share a rack while the other racks are full, room is made to part them, by a chain that crowds no partition by rack or by machine.
- Room is made only when `Moves` and `Releases` are both empty. While a chain is waiting, no batch is made just to balance. A move that only makes room has the reason `Balance`, and may go to a disk that already has its share.
- When no direct move is left and those two lists are empty, a plan may pass a copy through a third disk, to reach the shares.

### Disks and shares
- Disk and machine names are unique across racks, and a machine that has disks can't change racks. A disk that's lost or removed is forgotten, and its name can be added again, as an empty disk that's up.
- Shares are rounded for racks, then machines, then disks, so a disk's can be a little over one copy from its exact share. The shares that older versions gave are kept if every disk's is less than one copy from exact, or if rounding is all that's wrong with them. If an older version overfilled a small disk, plans move those copies off.
- `SetCapacity` works on a disk that's draining or down too, and the shares change at once. It's refused for an unknown name, then for a number that a new disk couldn't have, and then for one that's less than the disk's use.
- `SetCapacity`, `MarkDown` and `MarkUp` are each one change, which raises the epoch even if the disks were already so. A list of disks may repeat a name, and is refused whole for an unknown one.

### Outages
- A down disk can be drained, resumed, lost, or removed if it's empty.
- A copy on a down disk falls behind as soon as its partition has a readable copy, whether that comes from a disk that's marked up or from a confirmed move.
- A copy that's down or behind isn't missing, and counts in its rack and machine. Its partition is planned only to restore or drain a copy, though `Start` takes any move that keeps the rack rule.
- A planned copy waits for a down disk's room only if every up disk with room would crowd it more, by rack or by machine. No room is made for it, and it holds back no other move, even of its partition's other copies.
- During an outage, no room is made on a map that would have an empty plan without the outage.
- Released data on a down disk is listed, but no plan waits for it. So where the rules above say that `Releases` is empty, they leave it out.
- Catch-ups are listed by fewest sources, then partition, then the order that disks were added. A catch-up isn't a move, so no limit counts it and no plan waits for it.
- Reporting a catch-up is refused if it has no sources, or if since it was listed the copy has caught up or gone, its disk has been down, or its partition has been recovered.
- `AtRisk` gives, in order, the partitions that are read from one of the disks and would have fewer readable copies than the number. A negative number is refused as a bad limit.
- A partition is degraded if it's readable and has a copy that's down or behind. A disk's count of copies that are behind includes those of lost partitions, and is kept while it's down.

### Lost and unavailable partitions
- An unavailable partition counts as short if it's missing a copy. That copy holds nothing back, so other work may take room that it could have had.
- No plan waits for old data. It takes up space, and keeps its disk from being removed, until it's reported deleted.
- `OldData` goes by partition, with each one's latest release first. A copy that was behind when a confirmed move replaced it is called complete, though it may be staler than those listed after it. `LostBehind` goes by partition, and then by the order that disks were added.
- `Recover` can make a lost partition's old data, or a copy that's behind, current again, even on a draining disk. It's refused if the partition isn't lost or has a move underway, or if the disk is down.

### Older saves
- A map that was saved before `OldData` existed calls none of the data that it had released complete. One from before disks could be down loads with every disk up.
