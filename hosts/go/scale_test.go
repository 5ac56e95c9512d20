package placement

import (
	"flag"
	"fmt"
	"testing"
	"time"
)

var scalePartitions = flag.Int("partitions", 1<<16, "the size of TestAtScale's map, with a disk for every 100 or so")

// TestAtScale takes a large cluster through each kind of change. With -v it prints the times.
func TestAtScale(t *testing.T) {
	partitions := *scalePartitions
	machines := max(partitions/100/(10*10), 1)
	disks := grid(10, machines, 10, 0)
	for i := range disks {
		disks[i].Capacity = []int64{400, 800, 1200}[i%3]
	}

	start := time.Now()
	m := must(New(partitions, 3, disks))
	defer m.Close()
	t.Logf("New, for %d partitions on %d disks: %v", partitions, len(disks), time.Since(start))

	rebootAtScale(t, m, namesOf(disks[:len(disks)/10]))
	shiftAndSettle(t, m, "add a disk", func() { check(m.AddDisk(Disk{"new", "r0m0", "r0", 1200})) })
	shiftAndSettle(t, m, "double a disk", func() { check(m.SetCapacity(disks[2].Name, 2400)) })
	shiftAndSettle(t, m, "halve it again", func() { check(m.SetCapacity(disks[2].Name, 1200)) })
	shiftAndSettle(t, m, "lose a disk", func() { must(m.LoseDisk(disks[1].Name)) })
	shiftAndSettle(t, m, "drain a machine", func() {
		for _, disk := range disks[len(disks)-10:] {
			must(m.DrainDisk(disk.Name))
		}
	})
	shiftAndSettle(t, m, "add a rack that's as large as all the others", func() {
		for i, disk := range disks {
			check(m.AddDisk(Disk{fmt.Sprint("big", i), fmt.Sprint("big", i/10), "big", disk.Capacity}))
		}
	})

	start = time.Now()
	saved := must(m.Save())
	t.Logf("Save, to %d bytes: %v", len(saved), time.Since(start))
	start = time.Now()
	loaded := must(Load(saved))
	defer loaded.Close()
	t.Logf("Load: %v", time.Since(start))

	start = time.Now()
	for partition := range partitions {
		must(loaded.Lookup(partition))
	}
	t.Logf("Lookup: %v", time.Since(start)/time.Duration(partitions))
}

// rebootAtScale takes a rack down and up, and expects nothing to move.
func rebootAtScale(t *testing.T, m *Map, rack []string) {
	timed := func(title string, call func()) {
		start := time.Now()
		call()
		t.Logf("reboot a rack, %s: %v", title, time.Since(start))
	}

	var catchUps []CatchUp
	timed("AtRisk", func() { wantEqual(t, must(m.AtRisk(rack, 2)), []int{}) })
	timed("MarkDown", func() { must(m.MarkDown(rack)) })
	timed("Plan", func() { wantEqual(t, must(m.Plan(Limits{10000, 16})), []Proposal{}) })
	timed("MarkUp", func() { check(m.MarkUp(rack)) })
	timed("CatchUps", func() { catchUps = must(m.CatchUps()) })
	timed("Status", func() { wantEqual(t, must(m.Status()).Degraded, len(catchUps)) })
	timed(fmt.Sprint(len(catchUps), " of CaughtUp"), func() {
		for _, done := range catchUps {
			check(m.CaughtUp(done))
		}
	})
	timed("Status afterward", func() { wantEqual(t, must(m.Status()).Degraded, 0) })
}

// shiftAndSettle expects every disk to reach its share, in hardly more moves than that has to take.
func shiftAndSettle(t *testing.T, m *Map, title string, change func()) {
	start := time.Now()
	change()
	changing := time.Since(start)
	var needed int64
	for _, disk := range must(m.Status()).Disks {
		needed += max(disk.Share-disk.Used, 0)
	}

	moves, batches, slowest := timedSettle(m)
	t.Logf("%s: %v, then %d moves (at least %d were needed) in %d batches and %v; slowest Plan %v",
		title, changing, moves, needed, batches, time.Since(start), slowest)
	for _, disk := range must(m.Status()).Disks {
		wantEqual(t, disk.Used, disk.Share)
	}
	if moves > needed*11/10 {
		t.Errorf("%s took %d moves, where %d might have done", title, moves, needed)
	}
}

func timedSettle(m *Map) (moves, batches int64, slowest time.Duration) {
	for {
		planned := time.Now()
		batch := must(m.Plan(Limits{Moves: 10000, PerDisk: 16}))
		slowest = max(slowest, time.Since(planned))
		if len(batch) == 0 {
			return moves, batches, slowest
		}
		for _, proposal := range batch {
			check(m.Confirm(must(m.Start(proposal))))
		}
		for _, release := range must(m.Releases()) {
			check(m.Deleted(release))
		}
		moves += int64(len(batch))
		batches++
	}
}

// Every missing copy belongs in a rack that's down, while a disk in another rack is drained.
func TestWaitingAtScale(t *testing.T) {
	partitions := *scalePartitions
	disks := grid(3, max(partitions/3000, 2), 10, 1000)
	m := must(New(partitions, 3, disks))
	defer m.Close()
	rack := namesOf(disks[:len(disks)/3])
	for _, name := range rack[:len(rack)/4] {
		must(m.LoseDisk(name))
	}
	must(m.MarkDown(rack[len(rack)/4:]))
	missing := must(m.Status()).Short
	last := disks[len(disks)-1].Name
	must(m.DrainDisk(last))

	moves, batches, slowest := timedSettle(m)
	t.Logf("with %d copies waiting, %d moves in %d batches; slowest Plan %v", missing, moves, batches, slowest)
	wantEqual(t, must(m.Status()).Short, missing)
	check(m.RemoveDisk(last))
}

// Half of a small rack is lost, and restoring its copies fills every rack but the largest.
func TestPartingAtScale(t *testing.T) {
	n := max(*scalePartitions/1200, 1)
	var disks []Disk
	for rack, size := range []int{2 * n, 2 * n, 3 * n, 5 * n} {
		for i := range size {
			name := fmt.Sprintf("r%dd%d", rack, i)
			disks = append(disks, Disk{name, name, fmt.Sprint("r", rack), 400})
		}
	}
	m := must(New(1200*n, 3, disks))
	defer m.Close()
	for _, disk := range disks[2*n : 3*n] {
		must(m.LoseDisk(disk.Name))
	}

	missing := int64(must(m.Status()).Short)
	moves, batches, slowest := timedSettle(m)
	t.Logf("%d missing copies took %d moves in %d batches; slowest Plan %v", missing, moves, batches, slowest)
	status := must(m.Status())
	wantEqual(t, []int{status.Short, status.SharingRack}, []int{0, 0})
	// Each restore crowds at most one partition, and two more moves part it.
	if moves > 3*missing {
		t.Errorf("%d moves is too many", moves)
	}
}

// With five copies on three racks, a drain can only finish if copies move inside a full machine.
func TestMakingRoomAtScale(t *testing.T) {
	n := int64(max(*scalePartitions/3000, 1))
	var disks []Disk
	for _, each := range []struct {
		name     string
		capacity int64
	}{
		{"a1x", 300}, {"a1y", 350}, {"b1x", 150}, {"b2x", 50}, {"b2y", 50}, {"b2z", 100},
		{"c1x", 150}, {"c1y", 250}, {"c2x", 200}, {"c1z", 100},
	} {
		disks = append(disks, Disk{each.name, each.name[:2], each.name[:1], each.capacity * n})
	}
	m := must(New(300*int(n), 5, disks))
	defer m.Close()
	must(m.DrainDisk("c1z"))

	moves, batches, slowest := timedSettle(m)
	t.Logf("%d moves in %d batches; slowest Plan %v", moves, batches, slowest)
	check(m.RemoveDisk("c1z"))
}
