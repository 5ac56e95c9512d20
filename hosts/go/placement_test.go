package placement

import (
	"slices"
	"testing"
)

func TestLookup(t *testing.T) {
	m := must(New(1000, 3, grid(3, 1, 1, 1000)))
	defer m.Close()

	partition := must(m.PartitionOf([]byte("abc")))
	if partition != 249 || must(m.PartitionOf(nil)) != 921 {
		t.Fatal("a key's partition has changed")
	}
	route := must(m.Lookup(partition))
	want := []string{"r0m0d0", "r1m0d0", "r2m0d0"}
	if !slices.Equal(route.Reads, want) || !slices.Equal(route.Writes, want) {
		t.Fatalf("got %+v", route)
	}
	wantError(t, errorOf(m.Lookup(1000)), ErrUnknownPartition)
}

func TestNewRefusesBadInput(t *testing.T) {
	wantError(t, errorOf(New(0, 1, grid(1, 1, 1, 5))), ErrBadPartitionCount)
	wantError(t, errorOf(New(1, 256, grid(1, 1, 1, 5))), ErrBadCopyCount)
	wantError(t, errorOf(New(1, 1, nil)), ErrNotEnoughRoom)
	wantError(t, errorOf(New(1, 1, []Disk{{Capacity: 1}})), ErrBlankName)
	wantError(t, errorOf(New(1, 1, []Disk{{"\xff", "m", "r", 1}})), ErrNotUTF8)
	if got := ErrUnknownDisk.Error(); got != "placement: there is no such disk" {
		t.Fatalf("got %q", got)
	}
}

func TestClosedMap(t *testing.T) {
	m := must(New(1, 1, grid(1, 1, 1, 1)))
	m.Close()
	m.Close()
	wantError(t, errorOf(m.Lookup(0)), ErrClosed)
}
