# Notes

## Open questions
The spec is silent on these, so each has a working answer that the owner may want to change.

- **What is "room"?** A capacity is the number of partition copies that a disk can hold, and is also its weight. A rack has room if one of its disks isn't draining and is under its capacity. Copies that are still arriving, or waiting to be deleted, take up space.
- **May a copy move inside its own rack?** Yes. The copy that a move replaces doesn't count as a second one in the rack. Otherwise a new disk could never be filled when there are as many racks as copies.
- **When is the rack rule judged?** When a move starts. If another rack gains room later, the move still finishes, and a later one spreads the copies.
- **Does a draining disk still get writes?** Yes, for the partitions that it already holds, or its copies would go stale before they were replaced. It gets no new copies, and moves that were heading to it are canceled.
- **What if every copy of a partition is lost?** Nothing is planned for it, since an empty replacement would hide the loss. Its lookups fail until the controller says which disk it has been recovered to.

## Rules that must always hold
1. No move puts two copies of a partition in one rack when another rack has room.
2. An old copy is released only after its replacement is confirmed.
3. A partition has at most one move underway.
4. Draining disks receive nothing new, and no disk is given more than it can hold.
5. Reads go only to complete copies, and writes go to all of those and to the copy that's being made.
6. Missing copies are restored before anything else is moved, and no batch goes over its limits.
7. A map that's saved and loaded is the same map, with the same moves underway.
