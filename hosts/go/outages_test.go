package placement

import "testing"

func TestRebootOfOneMachineMovesNothing(t *testing.T) {
	const partitions = 16384
	disks := grid(6, 4, 12, 250)
	m := must(New(partitions, 3, disks))
	defer func() { m.Close() }()
	restart := func() {
		loaded := must(Load(must(m.Save())))
		m.Close()
		m = loaded
	}
	var before [][]string
	for partition := range partitions {
		before = append(before, must(m.Lookup(partition)).Reads)
	}

	machine := namesOf(disks[:12])
	wantEqual(t, must(m.MarkDown(machine)), []Move{})
	restart()
	for partition := range partitions {
		route := must(m.Lookup(partition))
		for _, disk := range append(route.Reads, route.Writes...) {
			wantEqual(t, disk[:4] == "r0m0", false)
		}
	}
	status := must(m.Status())
	wantEqual(t, []int{len(must(m.Plan(Limits{1000, 1000}))), status.Short, status.Degraded}, []int{0, 0, 2048})

	check(m.MarkUp(machine))
	restart()
	catchUps := must(m.CatchUps())
	wantEqual(t, []int{len(catchUps), len(must(m.Plan(Limits{1000, 1000})))}, []int{2048, 0})
	for _, done := range catchUps {
		check(m.CaughtUp(done))
	}
	restart()
	for partition, reads := range before {
		wantEqual(t, must(m.Lookup(partition)).Reads, reads)
	}
	wantEqual(t, must(m.Status()).Degraded, 0)
}

func TestOutageFromDownToCaughtUp(t *testing.T) {
	m := pair(t)
	a, b, c := "r0m0d0", "r1m0d0", "r2m0d0"
	move := must(m.Start(Proposal{To: c, Replaces: a}))
	wantEqual(t, must(m.MarkDown([]string{a, c})), []Move{move})
	wantError(t, errorOf(m.Start(Proposal{To: c, Replaces: a})), ErrAlreadyThere)
	check(m.Deleted(must(m.Releases())[0]))
	wantError(t, errorOf(m.Start(Proposal{To: c, Replaces: a})), ErrDiskDown)
	wantEqual(t, must(m.Status()).Disks[0], DiskStatus{Disk: Disk{a, "r0m0", "r0", 5}, Used: 1, Share: 1, Down: true, Behind: 1})
	wantEqual(t, must(m.AtRisk([]string{b}, 1)), []int{0})
	wantEqual(t, must(m.AtRisk([]string{a}, 2)), []int{})

	must(m.MarkDown([]string{b}))
	check(m.MarkUp([]string{a}))
	wantError(t, errorOf(m.Lookup(0)), ErrPartitionUnavailable)
	wantEqual(t, must(m.Status()).Unavailable, []int{0})
	wantError(t, m.CaughtUp(must(m.CatchUps())[0]), ErrPartitionUnavailable)

	check(m.MarkUp([]string{b}))
	done := must(m.CatchUps())[0]
	wantEqual(t, done, CatchUp{done.ID, 0, a, []string{b}})
	check(m.CaughtUp(done))
	wantError(t, m.CaughtUp(done), ErrNotCatchingUp)
	wantEqual(t, must(m.Lookup(0)).Reads, []string{a, b})
}

func TestOutageCallsRefuseBadInput(t *testing.T) {
	m := pair(t)
	saved := must(m.Save())
	for name, want := range map[string]error{"z9": ErrUnknownDisk, "": ErrUnknownDisk, "\xff": ErrNotUTF8} {
		names := []string{"r0m0d0", name}
		wantError(t, errorOf(m.MarkDown(names)), want)
		wantError(t, m.MarkUp(names), want)
		wantError(t, errorOf(m.AtRisk(names, 1)), want)
	}
	wantError(t, errorOf(m.AtRisk(nil, -1)), ErrBadLimit)
	wantError(t, m.CaughtUp(CatchUp{}), ErrNotCatchingUp)
	wantError(t, m.CaughtUp(CatchUp{Partition: -1}), ErrUnknownPartition)
	wantEqual(t, must(m.Save()), saved)

	wantEqual(t, must(m.MarkDown(nil)), []Move{})
	check(m.MarkUp(nil))
}
