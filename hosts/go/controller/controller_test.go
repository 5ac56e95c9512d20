package main

import (
	"testing"

	"placement"
)

func check(err error) {
	if err != nil {
		panic(err)
	}
}

func must[T any](value T, err error) T {
	check(err)
	return value
}

// draining has data on a1, which one batch is enough to empty.
func draining(t *testing.T) (*controller, *clients) {
	c := must(newController(8, 2, []placement.Disk{disk("a1", 8), disk("b1", 8), disk("c1", 8), disk("d1", 8)}))
	t.Cleanup(func() { c.layout.Close() })
	clients := &clients{c, map[string]string{}, 0}
	check(clients.work(100))
	check(c.drainDisk("a1"))
	return c, clients
}

func TestDrainEndsAfterACrashInItsLastBatch(t *testing.T) {
	c, clients := draining(t)
	must(c.startBatch(limits))
	check(c.restart())
	check(rebalance(c, clients))
	if err := c.layout.RemoveDisk("a1"); err != nil {
		t.Fatal(err)
	}
}
