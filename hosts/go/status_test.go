package placement

import "testing"

func TestRackCounts(t *testing.T) {
	m := must(New(100, 3, grid(2, 2, 1, 100)))
	defer m.Close()
	status := must(m.Status())
	wantEqual(t, []int{status.SharingRack, status.InOneRack}, []int{100, 0})

	must(m.LoseDisk("r1m0d0"))
	must(m.LoseDisk("r1m1d0"))
	status = must(m.Status())
	wantEqual(t, []int{status.SharingRack, status.InOneRack}, []int{50, 50})
}
