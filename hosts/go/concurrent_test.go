package placement

import (
	"errors"
	"slices"
	"sync"
	"sync/atomic"
	"testing"
)

// together runs n goroutines at once, and waits for them.
func together(n int, work func(i int)) {
	var group sync.WaitGroup
	for i := range n {
		group.Add(1)
		go func() {
			defer group.Done()
			work(i)
		}()
	}
	group.Wait()
}

func TestOnlyOneOfManyStartsAndConfirmsAMove(t *testing.T) {
	m := pair(t)
	var started, confirmed atomic.Int32
	together(16, func(int) {
		_, err := m.Start(Proposal{To: "r2m0d0", Replaces: "r0m0d0"})
		if err == nil {
			started.Add(1)
		} else if err != ErrAlreadyMoving {
			t.Error(err)
		}
	})

	move := must(m.Moves())[0]
	together(16, func(int) {
		if err := m.Confirm(move); err == nil {
			confirmed.Add(1)
		} else if err != ErrNotUnderway {
			t.Error(err)
		}
	})
	wantEqual(t, [2]int32{started.Load(), confirmed.Load()}, [2]int32{1, 1})
}

// Four controllers race with each other's plans, while four clients look partitions up.
func TestLookupsWhileControllersRace(t *testing.T) {
	const partitions = 300
	disks := grid(5, 2, 2, 100)
	m := must(New(partitions, 3, disks[:12]))
	defer m.Close()
	for _, disk := range disks[12:] {
		check(m.AddDisk(disk))
	}

	var controllers atomic.Int32
	controllers.Store(4)
	together(8, func(i int) {
		if i < 4 {
			settle(m, Limits{20, 2})
			controllers.Add(-1)
			return
		}
		for n := 0; controllers.Load() > 0; n++ {
			route := must(m.Lookup(n % partitions))
			racks := map[string]bool{}
			for _, disk := range route.Reads {
				racks[disk[:2]] = true
			}
			if len(racks) != 3 || len(route.Writes) > 4 || !slices.Equal(route.Writes[:3], route.Reads) {
				t.Errorf("got %+v", route)
				return
			}
		}
	})

	settle(m, Limits{20, 2})
	for _, disk := range must(m.Status()).Disks {
		wantEqual(t, disk.Used, 45)
	}
}

// settle carries out batches until there are no more. Another goroutine may get to a step first.
func settle(m *Map, limits Limits) {
	for batch := must(m.Plan(limits)); len(batch) > 0; batch = must(m.Plan(limits)) {
		for _, proposal := range batch {
			move, err := m.Start(proposal)
			if err == nil {
				check(m.Confirm(move))
			} else if !slices.Contains([]error{ErrAlreadyMoving, ErrNotAHome, ErrAlreadyThere, ErrCrowdsRack}, err) {
				panic(err)
			}
		}
		for _, release := range must(m.Releases()) {
			if err := m.Deleted(release); !errors.Is(err, ErrNotReleased) {
				check(err)
			}
		}
	}
}

// Two racks reboot again and again, while catch-ups are reported late and clients look partitions up.
func TestLookupsWhileRebootsRace(t *testing.T) {
	const partitions = 50
	disks := grid(3, 1, 2, partitions)
	m := must(New(partitions, 3, disks))
	defer m.Close()
	catchUp := func() {
		for _, done := range must(m.CatchUps()) {
			if err := m.CaughtUp(done); err != ErrNotCatchingUp {
				check(err)
			}
		}
	}

	var rebooting atomic.Int32
	rebooting.Store(2)
	together(6, func(i int) {
		if i < 2 {
			rack := namesOf(disks[2*i : 2*i+2])
			for range 100 {
				must(m.MarkDown(rack))
				stillRead := must(m.AtRisk(rack, 3))
				check(m.MarkUp(rack))
				if len(stillRead) > 0 {
					t.Errorf("%v are read from a rack that's down", stillRead)
				}
			}
			rebooting.Add(-1)
			return
		}
		for n := 0; rebooting.Load() > 0; n++ {
			catchUp()
			route := must(m.Lookup(n % partitions))
			if slices.ContainsFunc(route.Reads, func(disk string) bool { return !slices.Contains(route.Writes, disk) }) {
				t.Errorf("got %+v", route)
			}
		}
	})

	catchUp()
	wantEqual(t, must(m.Status()).Degraded, 0)
}

// A disk shrinks while eight moves to it are started. Whichever come first, all that's on it fits.
func TestShrinkingRacesWithStarts(t *testing.T) {
	for range 100 {
		m := must(New(8, 1, []Disk{{"a1", "a1", "a", 8}}))
		check(m.AddDisk(Disk{"b1", "b1", "b", 8}))
		var refusal error
		together(9, func(i int) {
			if i == 8 {
				refusal = m.SetCapacity("b1", 4)
			} else if _, err := m.Start(Proposal{Partition: i, To: "b1", Replaces: "a1"}); err != nil && err != ErrDiskFull {
				t.Error(err)
			}
		})

		want := int64(4)
		if refusal != nil {
			wantError(t, refusal, ErrCapacityBelowUse)
			want = 8
		}
		disk := must(m.Status()).Disks[1]
		wantEqual(t, [2]int64{disk.Capacity, disk.Used}, [2]int64{want, want})
		m.Close()
	}
}

func TestCloseDuringLookups(t *testing.T) {
	m := pair(t)
	together(8, func(i int) {
		if i == 0 {
			m.Close()
		}
		var err error
		for err == nil {
			_, err = m.Lookup(0)
		}
		if err != ErrClosed {
			t.Error(err)
		}
	})
}
