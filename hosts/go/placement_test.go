package placement

import (
	"errors"
	"fmt"
	"slices"
	"testing"
)

// grid makes disks named like "r0m1d2".
func grid(racks, machines, disks int, capacity int64) []Disk {
	var all []Disk
	for r := range racks {
		for m := range machines {
			for d := range disks {
				machine := fmt.Sprintf("r%dm%d", r, m)
				all = append(all, Disk{fmt.Sprint(machine, "d", d), machine, fmt.Sprint("r", r), capacity})
			}
		}
	}
	return all
}

func must[T any](value T, err error) T {
	if err != nil {
		panic(err)
	}
	return value
}

func wantError(t *testing.T, got, want error) {
	t.Helper()
	if !errors.Is(got, want) {
		t.Fatalf("got the error %v, want %v", got, want)
	}
}

func errorOf[T any](_ T, err error) error { return err }

func TestLookup(t *testing.T) {
	m := must(New(1000, 3, grid(3, 1, 1, 1000)))
	defer m.Close()

	partition := must(m.PartitionOf([]byte("abc")))
	if partition != 249 || must(m.PartitionOf(nil)) != 921 {
		t.Fatal("a key's partition has changed")
	}
	route := must(m.Lookup(partition))
	want := []string{"r0m0d0", "r1m0d0", "r2m0d0"}
	if !slices.Equal(route.Reads, want) || !slices.Equal(route.Writes, want) {
		t.Fatalf("got %+v", route)
	}
	wantError(t, errorOf(m.Lookup(1000)), ErrUnknownPartition)
}

func TestNewRefusesBadInput(t *testing.T) {
	wantError(t, errorOf(New(0, 1, grid(1, 1, 1, 5))), ErrBadPartitionCount)
	wantError(t, errorOf(New(1, 256, grid(1, 1, 1, 5))), ErrBadCopyCount)
	wantError(t, errorOf(New(1, 1, nil)), ErrNotEnoughRoom)
	wantError(t, errorOf(New(1, 1, []Disk{{Capacity: 1}})), ErrBlankName)
	wantError(t, errorOf(New(1, 1, []Disk{{"\xff", "m", "r", 1}})), ErrNotUTF8)
	if got := ErrUnknownDisk.Error(); got != "placement: there is no such disk" {
		t.Fatalf("got %q", got)
	}
}

func TestClosedMap(t *testing.T) {
	m := must(New(1, 1, grid(1, 1, 1, 1)))
	m.Close()
	m.Close()
	wantError(t, errorOf(m.Lookup(0)), ErrClosed)
}
