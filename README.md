# Replica placement map

This library decides which disks hold the copies of a storage cluster's data. When disks are added, drained or lost, it proposes small batches of moves that restore missing copies and even out the disks, while keeping copies apart. It touches no disk itself. Your Go program, the *controller*, does the copying and deleting, and stores the map.

## Terms

The data is cut into a fixed number of *partitions*, and each should have the same number of *copies*. The *map* records which disk holds each copy, and its *epoch* goes up with every change. A *lookup* gives a partition's *route*, which says where to read and write it.

Disks are in machines, and machines are in racks. A partition's copies *crowd* each other if they share a rack or a machine, and the rack counts first. A disk's *capacity* is how many copies it can hold. Its *share* is how many it should hold, so that all disks are equally full, as far as keeping copies apart allows. A *draining* disk is being emptied. Any other has *room* while it's under its capacity, counting copies that are arriving or waiting to be deleted.

A *move* makes a new copy. Once the controller confirms it, any copy that it replaces is *released* for deletion.

A disk that's *down*, as for a reboot, keeps its copies and its share, but is in no route. A copy there falls *behind* once its partition can be written without it. When the disk is up, that copy is written, but isn't read until it has *caught up*. Any other copy is *current*, and is *readable* while its disk is up. A partition is *unavailable* while its current copies are all down, and *lost* if it has none. Either way its lookups fail, and its released data is kept as *old data*.

A *plan* is a batch of proposed moves, with these priorities:
1. It restores missing copies, starting with the partitions that have the fewest readable ones.
2. It empties draining disks.
3. It parts copies that crowd each other.
4. It evens out the disks.

If one of the first three needs space on a full disk, plans make room by a *chain* of moves that crowds no other partition.

## Run it

You need Stet, Go 1.23 or later, and a C compiler.

```sh
stet build --lib c placement.stet -o hosts/go/lib   # To ship it, write `release` for `build`.
cd hosts/go
go run ./example
```

That runs this program:

```go
// This adds a disk to a map, and moves copies to it until it has its share.
package main

import (
	"fmt"

	"placement"
)

func main() {
	// There are 5 partitions, with 2 copies of each.
	m := must(placement.New(5, 2, []placement.Disk{
		{Name: "a1", Machine: "ma", Rack: "a", Capacity: 20},
		{Name: "b1", Machine: "mb", Rack: "b", Capacity: 20},
	}))
	defer m.Close()
	check(m.AddDisk(placement.Disk{Name: "c1", Machine: "mc", Rack: "c", Capacity: 10}))

	for {
		batch := must(m.Plan(placement.Limits{Moves: 10, PerDisk: 4}))
		if len(batch) == 0 {
			return
		}
		for _, proposal := range batch {
			move := must(m.Start(proposal))
			route := must(m.Lookup(move.Partition))
			fmt.Println("partition", move.Partition, "reads", route.Reads, "and writes", route.Writes)
			// Save the map, and copy from one of move.Sources to move.To. If that fails, Cancel.
			check(m.Confirm(move))
		}
		// Save the map again, and retire older routes.
		for _, release := range must(m.Releases()) {
			fmt.Println("delete partition", release.Partition, "from", release.Disk)
			check(m.Deleted(release))
		}
	}
}

func check(err error) {
	if err != nil {
		panic(err)
	}
}

func must[T any](value T, err error) T {
	check(err)
	return value
}
```

It prints:

```
partition 4 reads [a1 b1] and writes [a1 b1 c1]
partition 0 reads [a1 b1] and writes [a1 b1 c1]
delete partition 0 from b1
delete partition 4 from a1
```

`go run ./controller` runs a fuller controller to start from, and `go doc -all` describes every call. To import `"placement"` in your own module, run `go mod edit -require placement@v0.0.0 -replace placement=PATH/hosts/go`.

To reboot a machine, wait until `AtRisk` lists no partition that would have too few copies without it. Call `MarkDown`, stop copying for the moves that it cancels, reboot, and call `MarkUp`. Then bring each copy in `CatchUps` up to date, and report it with `CaughtUp`.

To bring back a lost partition, name a disk that has its data to `Recover`. First check both `OldData` and `LostBehind` in `Status`, since the partition's other copies are then made to match your choice, and its other old data is released. Neither list's order tells which is freshest, so a down disk may be worth waiting for.

## The controller's five duties

1. **Save before acting.** Store each change durably before anything is copied, deleted or routed by it. So hold back lookups between a change and its save, or serve them from a second map that's loaded from the saved bytes.
2. **Retire older routes.** After `Confirm`, `MarkDown` or `LoseDisk`, an older route may read a copy that new routes don't write to. Reads by such routes, including any in flight, have to end before the first write by a new route. All use of a route has to end before data on a disk that it names is deleted, including what a canceled move left. A second map gives out older routes until it's replaced.
3. **Hold back every other change between `AtRisk` and `MarkDown`,** above all `Confirm`, `LoseDisk`, `Recover` and another `MarkDown`, since `MarkDown` doesn't check again. If a change can't wait, make it and ask again. Lookups and copying can go on.
4. **Confirm only a complete copy.** It has to include any write that was sent by a route from before the move started. The same goes for a catch-up, and any route from before its disk was marked up.
5. **Finish or cancel every move, and report every deletion.** Plans wait for these, even for a move whose sources are all down, though not for a deletion on a down disk. So an empty plan means that rebalancing has ended only if `Moves` and `Releases` are empty too, and nothing is down or behind. List the releases again after `MarkDown` or `LoseDisk`, since an earlier one may now be all that's left of its partition. Stop any deletion that's pending on a disk before you `Recover` that partition there, and before you add the disk again after losing it.

## Limits

- A map has up to 2³² − 1 partitions, as memory allows, with up to 255 copies of each.
- With a million partitions of three copies on 10,000 disks, a lookup takes 1 to 2 µs, and a save takes 0.15 s and 11 MB. Marking a tenth of the disks down takes 0.1 s, and listing their catch-ups 0.3 s.
- A plan's time grows with its moves. With a million partitions, 10,000 moves took 0.7 s, and 450,000 took 29 s. Looking for room to part copies can take about 1 s. A change waits for a running plan or save, and lookups then wait too, so keep batches small.
- Planning is much slower with hundreds of copies, at 40 s for 1,000 partitions of 255. Disks that have gone slow it too: 100,000 of them took a plan on 1,000 disks from 0.02 s to 0.9 s.
- No partition is crowded for the sake of balance or to make room. So disks can settle off their shares, and a copy can stay missing or on a draining disk, even in a cluster that's far from full. Adding room mends those.
- With five copies or more, plans may miss a chain that moves one partition twice, or be misled by one and miss another, though they always find room that a single move can make. They may also miss a chain for parting that puts two copies on one machine. They make no room for parting while a missing or a draining copy has a chain that they can see but can't follow.
- `SetCapacity` refuses a number below what the disk holds. Lower it in steps and rebalance after each, or drain the disk until it fits and then resume it.
- An older library may refuse a newer one's save.

## What's proved and what's tested

The proofs cover the Stet library, for every map and every call that returns. They take the controller's word for what's on the disks. They don't show that a call ends, or that it never panics, which reaches Go as `ErrStopped`.

These are proved:
- **Racks.** When a move starts, it can't put a copy in a rack that keeps another, if a rack with none has room. A copy leaves a rack of its own to join another only if its disk is draining. A move that breaks no rule is accepted.
- **Moves.** A partition has at most one move underway, and none starts while it's lost or unavailable. A copy is given up only when its replacement is confirmed or its disk is lost. A stale call can't end a later move, unless an older save has been loaded.
- **Disks.** No move is ever heading to a disk that's draining or down. No disk holds more than its capacity, which `New` and `Load` check on every call. Only an empty disk can be removed. `SetCapacity` changes only a capacity and the epoch.
- **Routes.** A lookup reads exactly the current copies that are up, and writes to every copy that's up or arriving. No route leaves out a current copy. One that's behind stays so until `CaughtUp` or `Recover` names it, and only `LoseDisk` can make a partition lost.
- **Lists.** `Releases` has exactly the released data of readable partitions, and never names a disk where that partition is read or written. `OldData` has the rest, and never calls a canceled move's data complete. `Moves` has the moves underway, `CatchUps` the copies that are behind on up disks, `LostBehind` the lost partitions' copies, and `AtRisk` the partitions that can't spare the given disks. `Status` has exactly the lost and the unavailable partitions, and rightly counts those whose reads share a rack or leave out a copy.
- **Plans.** A batch keeps its limits, fits its disks and is in order of priority. It moves no copy to a more crowded place, except to drain it. If no down disk has room, it has nothing but restores while a readable partition's missing copy is left waiting with somewhere to go.
- **Changes and saves.** A refused call changes nothing, and every change raises the epoch. `Load` gives back the map that was saved, up to an epoch of 2⁶².

An empty plan would meet all of those, so it isn't proved that a copy is ever restored or that a drain ends. These are only tested, mostly on small generated clusters:
- Plans propose what they could, pick the least crowded places and can be started in order. Rebalancing ends, with every disk at its share if there's room to spare. The map is compared with a plain model.
- Room is made whenever a chain can make it, within the limits above. A search that tries every order of moves checks that.
- An outage alone moves no data, a copy waits for a down disk just when it should, and no read misses a write.
- Shares and a new map's layout are fair, give or take rounding, and keep copies apart.
- Examples test the rest, including the reasons for moves, the order of lists, damaged and older saves, and each key's partition. The Go package and the sample controller are only tested, with goroutines that race.

## Where things are

| Place | What it has |
|-|-|
| placement.stet | The map and the calls that change it. src/rules.stet words the rules that they keep. |
| src/planner.stet | The priorities of a plan. batch.stet finds destinations, and plan_rules.stet words the rules. |
| src/chains.stet | The search for room. picker.stet picks its moves, and it shares hops.stet with relays.stet, which balances through a third disk. |
| src/shares.stet | The way in to shares. groups.stet has the exact rule, and rounding.stet keeps saved maps from moving. |
| src/status.stet | The status. remains.stet lists what's left of unreadable partitions, work.stet the moves and releases, and catch_ups.stet the catch-ups. |
| tests/ | Examples by subject, besides those next to each module. generated/ has the model, the search and the tests that use them. |
| hosts/go | The Go package, the example and the sample controller. |
| [NOTES.md](NOTES.md) | The rules that must always hold, and the finer ones that this page leaves out. |

To check a change, run `stet prove --thorough` and `stet test --thorough --scripts`. To time it, run `go test -run AtScale -v -partitions 1048576` in hosts/go.
