package placement

// This file has the helpers that more than one test file uses.

import (
	"errors"
	"fmt"
	"reflect"
	"testing"
)

func check(err error) {
	if err != nil {
		panic(err)
	}
}

func must[T any](value T, err error) T {
	if err != nil {
		panic(err)
	}
	return value
}

func errorOf[T any](_ T, err error) error { return err }

func wantEqual[T any](t *testing.T, got, want T) {
	t.Helper()
	if !reflect.DeepEqual(got, want) {
		t.Fatalf("got %+v, want %+v", got, want)
	}
}

func wantError(t *testing.T, got, want error) {
	t.Helper()
	if !errors.Is(got, want) {
		t.Fatalf("got the error %v, want %v", got, want)
	}
}

// grid makes disks named like "r0m1d2".
func grid(racks, machines, disks int, capacity int64) []Disk {
	var all []Disk
	for r := range racks {
		for m := range machines {
			for d := range disks {
				machine := fmt.Sprintf("r%dm%d", r, m)
				all = append(all, Disk{fmt.Sprint(machine, "d", d), machine, fmt.Sprint("r", r), capacity})
			}
		}
	}
	return all
}

func namesOf(disks []Disk) (names []string) {
	for _, disk := range disks {
		names = append(names, disk.Name)
	}
	return names
}

// pair has one partition, on r0m0d0 and r1m0d0. The disk r2m0d0 is empty.
func pair(t *testing.T) *Map {
	m := must(New(1, 2, grid(3, 1, 1, 5)))
	t.Cleanup(m.Close)
	return m
}
