package placement

import "testing"

func TestDiskLife(t *testing.T) {
	m := pair(t)
	disk := Disk{"é", "machine", "rack", 50}
	check(m.AddDisk(disk))
	wantError(t, m.AddDisk(disk), ErrDuplicateDisk)
	move := must(m.Start(Proposal{To: "é", Replaces: "r0m0d0"}))

	wantEqual(t, must(m.DrainDisk("é")), []Move{move})
	wantEqual(t, must(m.Status()).Disks[3], DiskStatus{disk, true, 1, 0, false, 0})
	check(m.ResumeDisk("é"))
	wantEqual(t, must(m.Status()).Disks[3], DiskStatus{disk, false, 1, 1, false, 0})

	wantError(t, m.RemoveDisk("é"), ErrDiskInUse)
	check(m.Deleted(must(m.Releases())[0]))
	check(m.RemoveDisk("é"))
	wantError(t, errorOf(m.LoseDisk("é")), ErrUnknownDisk)
}

func TestSetCapacity(t *testing.T) {
	m := must(New(120, 1, grid(2, 1, 1, 200)))
	defer m.Close()
	before := must(m.Status())
	wantError(t, m.SetCapacity("z9", 200), ErrUnknownDisk)
	wantError(t, m.SetCapacity("\xff", 200), ErrNotUTF8)
	for _, capacity := range []int64{0, -1, 1 << 32, 1<<32 + 200} {
		wantError(t, m.SetCapacity("r0m0d0", capacity), ErrBadCapacity)
	}
	wantError(t, m.SetCapacity("r0m0d0", 59), ErrCapacityBelowUse)
	wantEqual(t, must(m.Status()), before)

	check(m.SetCapacity("r0m0d0", 600))
	loaded := must(Load(must(m.Save())))
	defer loaded.Close()
	status := must(loaded.Status())
	wantEqual(t, status.Epoch, before.Epoch+1)
	wantEqual(t, status.Disks[0], DiskStatus{Disk{"r0m0d0", "r0m0", "r0", 600}, false, 60, 90, false, 0})
}

func TestLostPartition(t *testing.T) {
	m := pair(t)
	must(m.LoseDisk("r0m0d0"))
	wantEqual(t, must(m.Status()).Short, 1)
	wantEqual(t, must(m.Plan(Limits{5, 5})), []Proposal{{0, "r2m0d0", "", Restore}})

	must(m.LoseDisk("r1m0d0"))
	last := DiskStatus{Disk{"r2m0d0", "r2m0", "r2", 5}, false, 0, 1, false, 0}
	wantEqual(t, must(m.Status()), Status{2, 1, 2, 0, []int{0}, []OldCopy{}, 0, 0, []DiskStatus{last}, []int{}, 0, []BehindCopy{}})
	wantError(t, errorOf(m.Lookup(0)), ErrPartitionLost)

	check(m.Recover(0, "r2m0d0"))
	wantEqual(t, must(m.Lookup(0)).Reads, []string{"r2m0d0"})
}

func TestRackCounts(t *testing.T) {
	m := must(New(100, 3, grid(2, 2, 1, 100)))
	defer m.Close()
	status := must(m.Status())
	wantEqual(t, []int{status.SharingRack, status.InOneRack}, []int{100, 0})

	must(m.LoseDisk("r1m0d0"))
	must(m.LoseDisk("r1m1d0"))
	status = must(m.Status())
	wantEqual(t, []int{status.SharingRack, status.InOneRack}, []int{50, 50})
}

func TestOldData(t *testing.T) {
	m := pair(t)
	check(m.AddDisk(Disk{"spare", "machine", "rack", 5}))
	check(m.Confirm(must(m.Start(Proposal{To: "r2m0d0", Replaces: "r0m0d0"}))))
	check(m.Cancel(must(m.Start(Proposal{To: "spare", Replaces: "r1m0d0"}))))
	releases := must(m.Releases())
	must(m.LoseDisk("r1m0d0"))
	must(m.LoseDisk("r2m0d0"))

	old := must(m.Status()).OldData
	wantEqual(t, old, []OldCopy{{releases[1], false}, {releases[0], true}})
	wantError(t, m.RemoveDisk("spare"), ErrDiskInUse)
	check(m.Deleted(old[0].Release))
	check(m.RemoveDisk("spare"))
}

func TestLostBehind(t *testing.T) {
	m := pair(t)
	must(m.MarkDown([]string{"r1m0d0"}))
	wantEqual(t, must(m.Status()).LostBehind, []BehindCopy{})
	must(m.LoseDisk("r0m0d0"))
	wantEqual(t, must(m.Status()).LostBehind, []BehindCopy{{0, "r1m0d0"}})
}
