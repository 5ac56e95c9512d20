# Replica placement map

A library for a Go storage controller. It holds the racks, machines, disks and the homes of every partition, works out each disk's fair share, and proposes limited batches of moves that keep a partition's copies apart. Lookups say where to read and write while those moves are unfinished. The controller does the copying and keeps the saved state.

## Build it and try it

It needs Go 1.23 or later, and a C compiler for cgo.

```sh
stet build --lib c placement.stet -o hosts/go/lib   # To ship it, write `release` for `build`.
cd hosts/go
go run ./controller
go test ./...
```

[hosts/go/controller](hosts/go/controller) is a small controller to start from. It adds a rack, drains a disk and loses another, with clients writing and a crash in every batch. To use the package from your own module, run `go mod edit -require placement@v0.0.0 -replace placement=PATH/hosts/go`, and import `"placement"`. `go doc -all placement` then describes each call.

## Using it

This leaves out the handling of errors.

```go
// 100 partitions, with 2 copies each. A capacity is how many copies a disk can hold.
m, _ := placement.New(100, 2, []placement.Disk{
	{Name: "a1", Machine: "ma", Rack: "a", Capacity: 200},
	{Name: "b1", Machine: "mb", Rack: "b", Capacity: 200},
})
defer m.Close()
m.AddDisk(placement.Disk{Name: "c1", Machine: "mc", Rack: "c", Capacity: 100})

batch, _ := m.Plan(placement.Limits{Moves: 10, PerDisk: 4})
for _, proposal := range batch {
	move, _ := m.Start(proposal)
	route, _ := m.Lookup(move.Partition)
	fmt.Println(route.Reads, route.Writes) // [a1 b1] [a1 b1 c1]
	// Save the map, and copy from one of move.Sources to move.To. If that fails, Cancel.
	m.Confirm(move)
}

// Save the map again.
releases, _ := m.Releases()
for _, release := range releases {
	// Delete release.Partition from release.Disk.
	m.Deleted(release)
}
```

| To | Call |
|-|-|
| Make, keep and reopen a map | `New`, `Save`, `Load`, `Close` |
| Find a key's disks | `PartitionOf`, `Lookup` |
| Change the disks | `AddDisk`, `DrainDisk`, `ResumeDisk`, `RemoveDisk`, `LoseDisk` |
| Move copies | `Plan`, `Start`, `Confirm`, `Cancel`, `Moves` |
| Delete old copies | `Releases`, `Deleted` |
| See shares and losses, or bring a lost partition back | `Status`, `Recover` |

A plan restores missing copies, starting with the partitions that have the fewest. Then it empties draining disks, parts copies that had to share a rack or a machine, and evens out the disks. Shares follow capacity, as far as keeping copies apart allows. Where a whole machine or rack is full, disks can settle off their shares, since no partition is made more crowded for the sake of balance.

The library can't see the disks, so the controller has three duties:
- **Save before acting.** A change has to be stored durably before anything is copied, deleted or routed by it. So hold back lookups between a change and its save, or serve them from a second map that's loaded from the saved bytes.
- **Confirm only a complete copy,** which includes any write that was sent by a route from before the move started.
- **Finish or cancel every move, and report every deletion.** Plans wait for them.

A map has up to 2³² − 1 partitions, as memory allows, and up to 255 copies of each. With a million partitions, three copies and 10,000 disks, it saves to 11 MB in 0.15 s, a lookup takes 1 to 2 µs, and a plan of up to 10,000 moves takes 0.1 to 0.5 s. A change waits for a running plan or save, and lookups wait for the change. Planning is much slower with hundreds of copies, at 40 s for 1,000 partitions of 255. For the times on your machine, run `go test -run AtScale -v -partitions 1048576` in hosts/go.

## What's proved and what's tested

These are proved of the library, for every map and every call that returns:
- A move that would put a second copy in a rack, besides any that it replaces, is refused if a rack with none has a disk with room. This is checked on every `Start`, whoever proposed the move.
- A copy stops being a home only when the move that replaces it is confirmed, or its disk is lost. No release names a disk where that partition is read or written, or a partition that has no home left.
- A partition has at most one move underway, and that move never changes its destination.
- No move is ever heading to a draining disk, and no disk has more than its capacity, counting copies that are arriving or waiting to be deleted.
- A lookup reads from exactly the homes, and writes to those and to the move's destination. After `New`, a disk becomes a home only by `Confirm` or `Recover`.
- A refused call changes nothing, and every change raises the epoch.

The rest is only tested. Generated histories are compared with a plain model, to show that safe moves are accepted, that plans keep their order and limits, that rebalancing ends, with every disk at its share if there's room to spare, and that a saved map loads as it was. The shares, the first layout's fairness and rack rule, and the refusal of damaged bytes have tests of their own. So does the Go package, including goroutines that race.

## Where things are

placement.stet has the map and the calls that change it, and src/rules.stet words the rules that they keep. src/planner.stet is the way in to planning, and src/shares.stet has the shares. [NOTES.md](NOTES.md) has the decisions that the spec left open.
