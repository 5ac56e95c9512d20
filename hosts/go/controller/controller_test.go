package main

import (
	"errors"
	"sync"
	"testing"

	"placement"
)

func check(err error) {
	if err != nil {
		panic(err)
	}
}

func must[T any](value T, err error) T {
	check(err)
	return value
}

// draining has data on a1, which one batch is enough to empty.
func draining(t *testing.T) (*controller, *clients) {
	c := must(newController(8, 2, []placement.Disk{disk("a1", 8), disk("b1", 8), disk("c1", 8), disk("d1", 8)}))
	t.Cleanup(func() { c.layout.Close() })
	clients := newClients(c)
	check(clients.work(100))
	check(c.drainDisk("a1"))
	return c, clients
}

func TestDrainEndsAfterACrashInItsLastBatch(t *testing.T) {
	c, clients := draining(t)
	must(c.startBatch(limits))
	check(c.restart())
	check(rebalance(c, clients))
	if err := c.layout.RemoveDisk("a1"); err != nil {
		t.Fatal(err)
	}
}

func TestRebalanceLeavesNothingUndoneFromAnySavedStep(t *testing.T) {
	first, _ := draining(t)
	batch := must(first.layout.Plan(limits))
	n := len(batch)

	// The moves are all started, then confirmed, and then have their old copies deleted.
	for steps := range 3*n + 1 {
		c, clients := draining(t)
		for _, proposal := range batch[:min(steps, n)] {
			must(c.layout.Start(proposal))
		}
		for _, move := range must(c.copyData())[:min(max(steps-n, 0), n)] {
			check(c.layout.Confirm(move))
		}
		for _, release := range must(c.layout.Releases())[:max(steps-2*n, 0)] {
			delete(c.disks[release.Disk], release.Partition)
			check(c.layout.Deleted(release))
		}
		check(c.save())

		check(c.restart())
		check(rebalance(c, clients))
		for _, disk := range must(c.layout.Status()).Disks {
			if held := len(c.disks[disk.Name]); disk.Used != disk.Share || int64(held) != disk.Share {
				t.Errorf("after a crash at step %d, %+v holds %d", steps, disk, held)
				break
			}
		}
	}
}

func TestASecondMachineWaitsUntilTheFirstHasCaughtUp(t *testing.T) {
	c := must(newController(8, 2, []placement.Disk{disk("a1", 8), disk("b1", 8)}))
	defer func() { c.layout.Close() }()
	clients := newClients(c)
	check(c.powerOff([]string{"a1"}, 1))
	check(clients.work(100))
	check(c.powerOn([]string{"a1"}))
	if c.powerOff([]string{"b1"}, 1) == nil {
		t.Fatal("the only current copies were taken down")
	}

	check(c.reportCaughtUp(must(c.copyMissedWrites())))
	check(c.powerOff([]string{"b1"}, 1))
	check(clients.work(0))
}

func TestADiskIsDrainedWhileItIsOff(t *testing.T) {
	c, clients := draining(t)
	check(c.powerOff([]string{"a1"}, 1))
	check(rebalance(c, clients))
	if status := must(c.layout.Status()); status.Degraded != 0 || len(c.disks["a1"]) == 0 {
		t.Fatalf("got %+v, with %d copies on a1", status, len(c.disks["a1"]))
	}

	check(c.powerOn([]string{"a1"}))
	check(rebalance(c, clients))
	check(c.layout.RemoveDisk("a1"))
}

// moving has one copy of each partition, and those on a1 have just been copied to b1.
func moving(t *testing.T, partitions int) (*controller, []placement.Move) {
	c := must(newController(partitions, 1, []placement.Disk{disk("a1", int64(partitions))}))
	t.Cleanup(func() { c.layout.Close() })
	check(c.addDisk(disk("b1", int64(partitions))))
	check(c.drainDisk("a1"))
	must(c.startBatch(limits))
	return c, must(c.copyData())
}

func TestARouteFromDuringAMoveDoesNotReadTheOldCopyAfterIt(t *testing.T) {
	c, complete := moving(t, 1)
	during := must(c.route("key"))
	check(c.put(during, "key", "old"))
	check(c.finish(complete))
	check(c.put(must(c.route("key")), "key", "new"))
	if err := c.verify(during, "key", "new"); !errors.Is(err, errRetired) {
		t.Fatal(err)
	}
}

func together(jobs ...func()) {
	var done sync.WaitGroup
	for _, job := range jobs {
		done.Add(1)
		go func() {
			defer done.Done()
			job()
		}()
	}
	done.Wait()
}

// In these two, the map is large so that AtRisk takes a while.
func TestAMoveIsNotConfirmedBetweenAskingAndMarking(t *testing.T) {
	for range 10 {
		c, complete := moving(t, 1<<16)
		together(func() { c.finish(complete) }, func() { c.powerOff([]string{"b1"}, 1) })
		if unavailable := must(c.layout.Status()).Unavailable; len(unavailable) > 0 {
			t.Fatalf("%d partitions went down with b1", len(unavailable))
		}
	}
}

func TestTwoRebootsDoNotBothGoByOneAnswer(t *testing.T) {
	for range 10 {
		c := must(newController(1<<16, 2, []placement.Disk{disk("a1", 1<<16), disk("b1", 1<<16)}))
		defer c.layout.Close()
		together(func() { c.powerOff([]string{"a1"}, 1) }, func() { c.powerOff([]string{"b1"}, 1) })
		if len(c.off) != 1 {
			t.Fatalf("%d of the two disks went down", len(c.off))
		}
	}
}

func TestEveryReadWorksWhileMovesAndRebootsRace(t *testing.T) {
	c, clients := draining(t)
	repeat := func(step func() error) func() {
		return func() {
			for range 100 {
				if err := step(); err != nil {
					t.Error(err)
					return
				}
			}
		}
	}

	rounds := 0
	jobs := []func(){
		repeat(func() error { return clients.work(10) }),
		repeat(func() error {
			rounds++
			check(c.setCapacity("b1", []int64{8, 80}[rounds%2]))
			if _, err := c.startBatch(limits); err != nil {
				return err
			}
			return c.finish(must(c.copyData()))
		}),
	}
	for _, name := range []string{"a1", "b1", "c1", "d1"} {
		jobs = append(jobs, repeat(func() error {
			if err := c.powerOff([]string{name}, 1); !errors.Is(err, errAtRisk) {
				check(err)
				check(c.powerOn([]string{name}))
			}
			return c.reportCaughtUp(must(c.copyMissedWrites()))
		}))
	}
	together(jobs...)
	check(clients.work(0))
}
