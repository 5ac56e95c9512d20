package placement

import "testing"

func TestLostPartition(t *testing.T) {
	m := pair(t)
	must(m.LoseDisk("r0m0d0"))
	wantEqual(t, must(m.Status()).Short, 1)
	wantEqual(t, must(m.Plan(Limits{5, 5})), []Proposal{{0, "r2m0d0", "", Restore}})

	must(m.LoseDisk("r1m0d0"))
	last := DiskStatus{Disk{"r2m0d0", "r2m0", "r2", 5}, false, 0, 1, false, 0}
	wantEqual(t, must(m.Status()), Status{2, 1, 2, 0, []int{0}, []OldCopy{}, 0, 0, []DiskStatus{last}, []int{}, 0, []BehindCopy{}})
	wantError(t, errorOf(m.Lookup(0)), ErrPartitionLost)

	check(m.Recover(0, "r2m0d0"))
	wantEqual(t, must(m.Lookup(0)).Reads, []string{"r2m0d0"})
}

func TestOldData(t *testing.T) {
	m := pair(t)
	check(m.AddDisk(Disk{"spare", "machine", "rack", 5}))
	check(m.Confirm(must(m.Start(Proposal{To: "r2m0d0", Replaces: "r0m0d0"}))))
	check(m.Cancel(must(m.Start(Proposal{To: "spare", Replaces: "r1m0d0"}))))
	releases := must(m.Releases())
	must(m.LoseDisk("r1m0d0"))
	must(m.LoseDisk("r2m0d0"))

	old := must(m.Status()).OldData
	wantEqual(t, old, []OldCopy{{releases[1], false}, {releases[0], true}})
	wantError(t, m.RemoveDisk("spare"), ErrDiskInUse)
	check(m.Deleted(old[0].Release))
	check(m.RemoveDisk("spare"))
}

func TestLostBehind(t *testing.T) {
	m := pair(t)
	must(m.MarkDown([]string{"r1m0d0"}))
	wantEqual(t, must(m.Status()).LostBehind, []BehindCopy{})
	must(m.LoseDisk("r0m0d0"))
	wantEqual(t, must(m.Status()).LostBehind, []BehindCopy{{0, "r1m0d0"}})
}
