// This adds a disk to a map, and moves copies to it until it has its share.
package main

import (
	"fmt"

	"placement"
)

func main() {
	// There are 5 partitions, with 2 copies of each.
	m := must(placement.New(5, 2, []placement.Disk{
		{Name: "a1", Machine: "ma", Rack: "a", Capacity: 20},
		{Name: "b1", Machine: "mb", Rack: "b", Capacity: 20},
	}))
	defer m.Close()
	check(m.AddDisk(placement.Disk{Name: "c1", Machine: "mc", Rack: "c", Capacity: 10}))

	for {
		batch := must(m.Plan(placement.Limits{Moves: 10, PerDisk: 4}))
		if len(batch) == 0 {
			return
		}
		for _, proposal := range batch {
			move := must(m.Start(proposal))
			route := must(m.Lookup(move.Partition))
			fmt.Println("partition", move.Partition, "reads", route.Reads, "and writes", route.Writes)
			// Save the map, and copy from one of move.Sources to move.To. If that fails, Cancel.
			check(m.Confirm(move))
		}
		// Save the map again, and retire older routes.
		for _, release := range must(m.Releases()) {
			fmt.Println("delete partition", release.Partition, "from", release.Disk)
			check(m.Deleted(release))
		}
	}
}

func check(err error) {
	if err != nil {
		panic(err)
	}
}

func must[T any](value T, err error) T {
	check(err)
	return value
}
