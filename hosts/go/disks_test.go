package placement

import "testing"

func TestDiskLife(t *testing.T) {
	m := pair(t)
	disk := Disk{"é", "machine", "rack", 50}
	check(m.AddDisk(disk))
	wantError(t, m.AddDisk(disk), ErrDuplicateDisk)
	move := must(m.Start(Proposal{To: "é", Replaces: "r0m0d0"}))

	wantEqual(t, must(m.DrainDisk("é")), []Move{move})
	wantEqual(t, must(m.Status()).Disks[3], DiskStatus{disk, true, 1, 0, false, 0})
	check(m.ResumeDisk("é"))
	wantEqual(t, must(m.Status()).Disks[3], DiskStatus{disk, false, 1, 1, false, 0})

	wantError(t, m.RemoveDisk("é"), ErrDiskInUse)
	check(m.Deleted(must(m.Releases())[0]))
	check(m.RemoveDisk("é"))
	wantError(t, errorOf(m.LoseDisk("é")), ErrUnknownDisk)
}

func TestSetCapacity(t *testing.T) {
	m := must(New(120, 1, grid(2, 1, 1, 200)))
	defer m.Close()
	before := must(m.Status())
	wantError(t, m.SetCapacity("z9", 200), ErrUnknownDisk)
	wantError(t, m.SetCapacity("\xff", 200), ErrNotUTF8)
	for _, capacity := range []int64{0, -1, 1 << 32, 1<<32 + 200} {
		wantError(t, m.SetCapacity("r0m0d0", capacity), ErrBadCapacity)
	}
	wantError(t, m.SetCapacity("r0m0d0", 59), ErrCapacityBelowUse)
	wantEqual(t, must(m.Status()), before)

	check(m.SetCapacity("r0m0d0", 600))
	loaded := must(Load(must(m.Save())))
	defer loaded.Close()
	status := must(loaded.Status())
	wantEqual(t, status.Epoch, before.Epoch+1)
	wantEqual(t, status.Disks[0], DiskStatus{Disk{"r0m0d0", "r0m0", "r0", 600}, false, 60, 90, false, 0})
}
