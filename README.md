# Replica placement map

A library for a Go storage controller. It holds the racks, machines, disks and the homes of every partition, works out each disk's fair share, and proposes limited batches of moves that keep a partition's copies apart. Lookups say where to read and write while those moves are unfinished. The controller does the copying and keeps the saved state.

## Build it and try it

It needs Go 1.23 or later, and a C compiler for cgo.

```sh
stet build --lib c placement.stet -o hosts/go/lib   # To ship it, write `release` for `build`.
cd hosts/go
go run ./controller
go test ./...
```

[hosts/go/controller](hosts/go/controller) is a small controller to start from. It adds a rack, drains a disk, loses another, grows a third and reboots every machine in turn, with clients that write and keep their routes, and a crash in every batch and reboot. To use the package from your own module, run `go mod edit -require placement@v0.0.0 -replace placement=PATH/hosts/go`, and import `"placement"`. `go doc -all placement` then describes each call.

## Using it

This leaves out the handling of errors.

```go
// 100 partitions, with 2 copies each. A capacity is how many copies a disk can hold.
m, _ := placement.New(100, 2, []placement.Disk{
	{Name: "a1", Machine: "ma", Rack: "a", Capacity: 200},
	{Name: "b1", Machine: "mb", Rack: "b", Capacity: 200},
})
defer m.Close()
m.AddDisk(placement.Disk{Name: "c1", Machine: "mc", Rack: "c", Capacity: 100})

batch, _ := m.Plan(placement.Limits{Moves: 10, PerDisk: 4})
for _, proposal := range batch {
	move, _ := m.Start(proposal)
	route, _ := m.Lookup(move.Partition)
	fmt.Println(route.Reads, route.Writes) // [a1 b1] [a1 b1 c1]
	// Save the map, and copy from one of move.Sources to move.To. If that fails, Cancel.
	m.Confirm(move)
}

// Save the map again, and retire older routes.
releases, _ := m.Releases()
for _, release := range releases {
	// Delete release.Partition from release.Disk.
	m.Deleted(release)
}
```

| To | Call |
|-|-|
| Make, keep and reopen a map | `New`, `Save`, `Load`, `Close` |
| Find a key's disks | `PartitionOf`, `Lookup` |
| Change the disks | `AddDisk`, `SetCapacity`, `DrainDisk`, `ResumeDisk`, `RemoveDisk`, `LoseDisk` |
| Reboot a machine | `AtRisk`, `MarkDown`, `MarkUp`, `CatchUps`, `CaughtUp` |
| Move copies | `Plan`, `Start`, `Confirm`, `Cancel`, `Moves` |
| Delete old copies | `Releases`, `Deleted` |
| See shares, shared racks, outages, losses and old data, or bring a lost partition back | `Status`, `Recover` |

A plan restores missing copies, starting with the partitions that have the fewest readable ones. Then it empties draining disks, parts copies that had to share a rack or a machine, and evens out the disks. Shares follow capacity across the whole cluster, so disks are equally full, give or take rounding, as far as room and keeping copies apart allow, by rack and then by machine. Where a whole machine or rack is full, disks can settle off their shares, since no partition is made more crowded for the sake of balance. Nor is one crowded to make room, so a copy can stay missing or on a draining disk, even in a cluster that's far from full. Adding room mends those.

If a missing or a draining copy has nowhere to go, plans make room for it, by a chain of moves that crowds no other partition. One kind of chain is too costly to look for in full. With five copies or more, moving one of a partition's copies can change where its others may go. So plans may miss a chain that moves the same partition twice, or be misled by one and miss another. They always find room that a single move can make.

If copies share a rack while the other racks are full, plans make room to part them too, by a chain that crowds no partition by rack or by machine. That comes before shares, and after any room that can be made for a missing or a draining copy. With five copies or more, plans may also miss such a chain if a copy in it lands on a machine that has another of its partition's. And no room is made for parting while a missing or a draining copy has a chain that plans can see but can't follow.

`Status` shows what's at risk. `SharingRack` counts the partitions with two readable copies in one rack, avoidably or not, and `InOneRack` those of them with none elsewhere.

A map that an older library saved keeps its shares if they were fair. If it had overfilled a small disk, plans move those copies off. A map that was saved before `OldData` existed still loads, and calls none of the data that it had released complete. One from before disks could be down loads with every disk up. An older library may refuse a newer save.

### Recovering a lost partition

`Status` has two lists of what's left. **Check both before you `Recover`,** since the partition's other copies are then made to match the one that you chose, and its other old data is released. **Neither list's order tells which is freshest.**
- `OldData` has the released data of lost and unavailable partitions, with each one's latest first, and whether it was ever a complete copy. A copy that was behind when it was replaced is still called complete, and may be staler than those listed after it. To give old data up, report it `Deleted`.
- `LostBehind` has the lost partitions' copies that are behind, on disks that are up or down, by partition and then by the order that disks were added. Such a copy may have later writes than any old data, so a down disk may be worth waiting for.

A copy that was still arriving is in `Moves`, and `Recover` is refused until that move is confirmed or canceled.

### Changing a capacity

`SetCapacity` makes a disk larger or smaller, even while it's draining or down. `Status` shows the new shares at once, and plans work toward them in their usual order, using any new room to restore, drain and part copies. Doubling one disk of 288, with 16,384 partitions of three copies, takes 170 moves.

A disk never holds more than its capacity, so a number below its `Used` is refused with `ErrCapacityBelowUse`. To go that low, lower it to `Used`, rebalance, and repeat. If its share doesn't fall far enough for that, as when it's needed to keep copies apart, drain it until it fits, set the capacity and resume it.

### Disks that are down

```go
atRisk, _ := m.AtRisk(disks, 2)  // Wait while this lists any partition.
canceled, _ := m.MarkDown(disks) // No other change may come between these two.
// Save the map, retire older routes, stop the copying for the canceled moves, and reboot the machine.
m.MarkUp(disks)

// Save the map again.
catchUps, _ := m.CatchUps()
for _, catchUp := range catchUps {
	// Make catchUp.Disk's copy match one of catchUp.Sources. If there are none, try again later.
	m.CaughtUp(catchUp)
}
```

A down disk keeps its copies and its share, is in no route, and receives nothing. A copy on it falls *behind* as soon as its partition can be written without it. Once the disk is up, that copy is written, but isn't read until it has caught up. Any other copy is *current*, and is *readable* while its disk is up. If a partition's current copies are all down, its lookups fail with `ErrPartitionUnavailable` until one returns. Until then its released data is in `OldData` and not in `Releases`, and no plan waits for it. If it has no current copy, it's lost, and only then can `Recover` vouch for old data or a copy that's behind.

A partition with a copy that's down or behind is only planned to restore or drain a copy. A copy waits for a down disk's room only if every up disk with room would crowd it more, and all other work goes on. `Status` has each disk's `Down` and `Behind`, the `Unavailable` partitions, and how many are `Degraded`.

### The controller's duties

The library can't see the disks, so the controller has five duties:
- **Save before acting.** A change has to be stored durably before anything is copied, deleted or routed by it. So hold back lookups between a change and its save, or serve them from a second map that's loaded from the saved bytes.
- **Retire older routes.** After `Confirm`, `MarkDown` or `LoseDisk`, a partition's older routes may read a copy that its new ones don't write to. Reads by those routes have to end, including any in flight, before the first write is sent by a new route. All use of a route has to end before data on a disk that it names is deleted, which includes what a canceled move left. A second map for lookups gives out older routes until it's replaced. The sample has the disks refuse any route whose `Epoch` is less than the latest save's.
- **Hold back every other change between `AtRisk` and `MarkDown`,** above all `Confirm`, `LoseDisk`, `Recover` and another reboot's `MarkDown`. The answer is only for the map as it was, and `MarkDown` doesn't check again. If a change can't wait, make it and ask again. Lookups and copying can go on. The sample holds one lock across both calls, which every change takes.
- **Confirm only a complete copy,** which includes any write that was sent by a route from before the move started. The same goes for a catch-up, and any route from before its disk was marked up.
- **Finish or cancel every move, and report every deletion.** Plans wait for them, so an empty plan means that rebalancing has ended only if `Moves` and `Releases` are empty too, and nothing is down or behind. They don't wait for a deletion on a down disk, but they do for a move whose sources are all down. A release that was listed earlier may be all that's left once its partition is lost or unavailable, so list them again after `MarkDown` or `LoseDisk`. Stop any deletion that's still pending on a disk before you `Recover` that partition there, or add the disk again after losing it, since the map no longer keeps the partition away from it.

### Sizes and times

A map has up to 2³² − 1 partitions, as memory allows, and up to 255 copies of each. With a million partitions, three copies and 10,000 disks, it saves to 11 MB in 0.15 s, a lookup takes 1 to 2 µs, and a plan of up to 10,000 moves takes 0.1 to 0.5 s, or up to 1 s if it looks for room to part copies. Marking a tenth of the disks down takes 0.1 s, and listing their 300,000 catch-ups 0.3 s. A plan's time grows with its moves, to 29 s for 450,000. A change waits for a running plan or save, and lookups wait for the change. Planning is much slower with hundreds of copies, at 40 s for 1,000 partitions of 255. Each disk that has gone keeps a record, too: 100,000 of those took a plan on 1,000 disks from 0.02 s to 0.9 s. For the times on your machine, run `go test -run AtScale -v -partitions 1048576` in hosts/go.

## What's proved and what's tested

The proofs are about the Stet library, for every map and every call that returns. They cover the map's records and not the disks, so a copy is complete, caught up or deleted when the controller says so. They don't show that a call never panics or that it ends. A panic reaches Go as `ErrStopped`, and the Go package is only tested.

Below, a partition's *homes* are the disks that hold its copies, leaving out any that's arriving or released. A disk has *room* if it isn't draining and is under its capacity, counting copies that are arriving or waiting to be deleted.

**Proved of moves**
- `Start` refuses to put a copy in a rack that has another, if a rack with none has a disk with room, up or down. The copy that's being replaced doesn't count. It also refuses to take a copy out of a rack of its own to join another, unless its disk is draining. This holds whoever proposed the move, and a move that breaks no rule is accepted.
- That rack rule is judged only when a move starts, so the move still finishes if another rack gains room. Once every rack with room has a copy, the rule doesn't keep them even, and it says nothing of machines. Plans see to those.
- No move of a lost or unavailable partition starts. A partition has at most one move underway, and never more homes than it should have copies. A move never changes its destination.
- Each `Move` from `Start` or `Moves` has the partition, destination and replaced disk that are on record. Its sources are the disks that a lookup reads, and its destination is written but not read. `Moves` lists each move once, and `DrainDisk`, `LoseDisk` and `MarkDown` end and return exactly those that were heading to their disks.
- `Confirm` and `Cancel` succeed just for a move that's underway, and end it. The first makes its destination a home and releases the copy that it replaces, and the second releases its destination. A new move's id is greater than any before it, so a stale call can't end a later move. Loading an older save takes the ids back too.

**Proved of copies and disks**
- A copy stops being a home only when the move that replaces it is confirmed, or its disk is lost. After `New`, a disk becomes a home only by `Confirm` or `Recover`, which makes the disk that it names a lost partition's only current copy.
- A lookup succeeds just if there's a readable copy. It reads from exactly those, and writes to the homes that are up and to the move's destination.
- `Releases` lists all the released data of partitions that can be read, and never names a disk where that partition is read or written. `OldData` lists that of the lost and the unavailable ones. Neither lists anything else, or anything twice.
- `OldData` calls data complete only if a confirmed move replaced it, and never if a canceled move left it. Complete doesn't mean up to date.
- `LostBehind` lists every home that a lost partition still has, and nothing else, or anything twice.
- `SharingRack` and `InOneRack` count exactly the partitions whose reads share a rack, or are two or more and all in one.
- Released data stays on record, and keeps its partition off that disk, until it's reported deleted, the disk is lost, or `Recover` makes it a home again. `Deleted` accepts every release that's on record, and forgets that one alone.
- No move is ever heading to a disk that's draining or down, and a disk stays draining until it's resumed, removed or lost. Only an empty disk can be removed, and a machine's disks are all in one rack.
- No disk has more than its capacity, counting copies that are arriving or waiting to be deleted. `New` and `Load` check that on every call.
- `SetCapacity` succeeds just for a known disk, and a number that a new disk could have and that covers the disk's use. It changes that capacity and the epoch, and nothing else, so every partition is read where it was and the same copies are behind. No other call changes a capacity.
- A refused call changes nothing, and every change raises the epoch.

**Proved of outages**
- While a partition can be written, every current copy is on an up disk, so no route leaves one out. A copy falls behind only while its disk is down. When disks are marked down or up, a copy on a down disk falls behind just if its partition can still be read elsewhere.
- A home that's behind stays so until `CaughtUp` or `Recover` names it. Only `LoseDisk` can make a partition lost, and marking disks changes no partition's homes.
- `CatchUps` lists every copy that's behind on an up disk, and no other, with the reads as its sources. `CaughtUp` succeeds just for a catch-up that's still listed and has a source. One from before its disk last went down, or its partition was recovered, is refused.
- `AtRisk` returns, in order, exactly the partitions that are read from the given disks and would have too few readable copies without them.
- `Status` has exactly the lost and the unavailable partitions, and the right count of degraded ones.

**Proved of plans**
- A batch keeps both of its limits, sends nothing to a disk that's draining or down, and gives no disk more than it has room for. It has at most one move for a partition, and none for one that's moving, lost or unavailable. A partition with a copy that's down or behind is only restored or drained.
- Restores come first, starting with the fewest readable copies. Then come the moves that drain, spread and balance, in that order.
- A batch has only restores while a missing copy is left waiting, and an up disk still has room for it. That includes a partition's second missing copy, but not a partition that's lost or unavailable. While any down disk has room, less is proved: the waiting copy's partition must have no move underway and no restore in the batch, and the room must be in a rack with none of its copies.
- Unless its disk is draining, a copy is never moved to a rack with more of its partition's other copies. If the rack has as many, its new machine has no more. If the rack has fewer, it may land on a machine that has one.

An empty batch would meet all of those, so it isn't proved that a missing copy is ever restored, or that a drain ends. That a plan proposes what it could is only tested, as is that it passes over no partition with fewer copies unless that one has to wait.

**Proved of saving**
- `Load` accepts what `Save` returned, and gives the same copy count, epoch, disks, homes, moves and released data, with the same disks down and copies behind. That holds up to an epoch of 2⁶².

**Only tested**
- Plans pick the least crowded places, give the right reasons, and can be started in order. Rebalancing ends, with every disk at its share if there's room to spare. Examples test the reasons, and the rest is tested by generated histories, which compare the map and its status with a plain model after every step. They include outages, changes of capacity, restarts, stale calls, recoveries, and disks that are added again under old names.
- No other move costs a partition a copy that room could have been made for, and draining ends if every copy fits. Those are tested on nearly full clusters with a rack for each disk.
- Where disks share racks and machines, room is made for a missing or a draining copy whenever a chain that crowds no other partition can make it. Small clusters with up to eight copies are checked against a search that tries every order of moves. With five copies or more, that search moves no partition twice.
- Copies are parted whenever a chain can do it, and parting doesn't take room that could be made for a missing or a draining copy. Small, nearly full clusters are checked against the same search. Their rebalancing ends even if plans are made while work is outstanding.
- `Status` shows a new capacity and its shares, and plans use the new room to restore, drain and part copies, even if it comes in the middle of other work.
- An outage alone moves no data, on small, nearly full clusters. Rebalancing ends during one, a copy waits for a down disk just when it should, and room is made for the others. The last is tested with a rack for each disk.
- No read comes from a copy that a write has passed by, in histories that follow each write along its route.
- The order of `OldData`, `LostBehind` and `CatchUps`, that no catch-up is listed twice, and each disk's `Down` and `Behind`.
- The shares and the first layout are fair and keep copies apart. A check that uses none of their code looks for a copy that would be less crowded, or more fairly placed, on any other disk in the cluster. It allows for rounding, of up to a copy each for a rack, a machine and a disk. Examples test that fair shares are the same as they were in older versions.
- Damaged bytes are refused, a map that the first version saved still loads, and a key's partition doesn't change.
- The Go package, including goroutines that race, and the sample controller's restarts and reboots, with old routes in use and with moves and reboots that race.

## Where things are

placement.stet has the map and the calls that change it, and src/rules.stet words the rules that they keep. src/partition.stet says when a copy is behind, src/catch_ups.stet lists those, and src/reboots.stet has `AtRisk`. src/planner.stet is the way in to planning, src/plan_rules.stet words its rules, src/chains.stet makes room for copies, and src/shares.stet and src/groups.stet have the shares. [NOTES.md](NOTES.md) has the decisions that the spec left open.
