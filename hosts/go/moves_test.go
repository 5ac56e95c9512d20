package placement

import "testing"

func TestMoveSurvivesRestart(t *testing.T) {
	before := pair(t)
	move := must(before.Start(Proposal{Partition: 0, To: "r2m0d0", Replaces: "r0m0d0"}))
	wantEqual(t, move, Move{1, 0, "r2m0d0", "r0m0d0", []string{"r0m0d0", "r1m0d0"}})

	m := must(Load(must(before.Save())))
	defer m.Close()
	wantEqual(t, must(m.Moves()), []Move{move})
	wantEqual(t, must(m.Releases()), []Release{})
	wantEqual(t, must(m.Lookup(0)), Route{move.Sources, []string{"r0m0d0", "r1m0d0", "r2m0d0"}, 1})

	check(m.Confirm(move))
	wantError(t, m.Cancel(move), ErrNotUnderway)
	release := Release{1, 0, "r0m0d0"}
	wantEqual(t, must(m.Releases()), []Release{release})
	check(m.Deleted(release))
	wantError(t, m.Deleted(release), ErrNotReleased)
	wantEqual(t, must(m.Plan(Limits{5, 5})), []Proposal{{0, "r0m0d0", "r2m0d0", Balance}})
}

func TestRefusalsLeaveTheMapAsItWas(t *testing.T) {
	m := pair(t)
	saved := must(m.Save())
	wantError(t, errorOf(m.Start(Proposal{})), ErrUnknownDisk)
	wantError(t, errorOf(m.Start(Proposal{To: "r2m0d0"})), ErrNoCopyMissing)
	wantError(t, errorOf(m.Start(Proposal{To: "r2m0d0", Replaces: "\xff"})), ErrNotUTF8)
	wantError(t, m.Confirm(Move{Partition: -1}), ErrUnknownPartition)
	wantError(t, errorOf(m.Plan(Limits{-1, 1})), ErrBadLimit)
	wantError(t, errorOf(Load(saved[1:])), ErrDamaged)
	wantError(t, errorOf(Load(nil)), ErrDamaged)
	wantEqual(t, must(m.Save()), saved)
}

// The two limits differ here, so that mixing them up on the way to the library is noticed.
func TestPlanKeepsEachLimit(t *testing.T) {
	m := must(New(30, 1, grid(3, 1, 1, 30)))
	defer m.Close()
	must(m.DrainDisk("r0m0d0"))
	wantEqual(t, len(must(m.Plan(Limits{Moves: 3, PerDisk: 9}))), 3)

	batch := must(m.Plan(Limits{Moves: 9, PerDisk: 3}))
	arriving := map[string]int{}
	for _, proposal := range batch {
		wantEqual(t, proposal.Reason, Drain)
		arriving[must(m.Start(proposal)).To]++
	}
	wantEqual(t, arriving, map[string]int{"r1m0d0": 3, "r2m0d0": 3})
	wantEqual(t, must(m.Plan(Limits{Moves: 9, PerDisk: 3})), []Proposal{})
}

func TestStaleCallsLeaveARepeatedMoveAlone(t *testing.T) {
	m := pair(t)
	proposal := Proposal{Partition: 0, To: "r2m0d0", Replaces: "r0m0d0"}
	first := must(m.Start(proposal))
	check(m.Cancel(first))
	release := Release{first.ID, 0, "r2m0d0"}
	wantEqual(t, must(m.Releases()), []Release{release})
	wantError(t, errorOf(m.Start(proposal)), ErrAlreadyThere)
	check(m.Deleted(release))

	second := must(m.Start(proposal))
	wantError(t, m.Confirm(first), ErrNotUnderway)
	wantError(t, m.Cancel(first), ErrNotUnderway)
	wantEqual(t, must(m.Moves()), []Move{second})

	check(m.Cancel(second))
	wantError(t, m.Deleted(release), ErrNotReleased)
	wantEqual(t, must(m.Releases()), []Release{{second.ID, 0, "r2m0d0"}})
}
