// Package placement maps data partitions to weighted disks and racks, and plans gradual
// rebalancing that keeps each partition's copies apart. It does no copying and writes no files.
package placement

// #include "library.h"
import "C"

import (
	"bytes"
	"runtime"
	"sync"
	"unsafe"
)

// A Map holds the disks and the homes of every partition. Any number of goroutines may use it at
// once. Its memory is outside Go's heap, so Close it when it's no longer needed.
type Map struct {
	lock  sync.RWMutex
	heap  heap
	state *C.placement_PlacementMap // nil once it's closed
}

// A Disk's name and its machine's name are each unique in the whole cluster.
type Disk struct {
	Name, Machine, Rack string
	// Capacity is how many partition copies the disk can hold, and is also its weight.
	Capacity int64
}

// New makes a map for partitions that have no data yet, and gives each of them its homes at once.
func New(partitions, copies int, disks []Disk) (*Map, error) {
	var pins runtime.Pinner
	defer pins.Unpin()
	specs := make([]C.placement_DiskSpec, len(disks))
	for i, disk := range disks {
		if err := checkNames(disk.Name, disk.Machine, disk.Rack); err != nil {
			return nil, err
		}
		specs[i] = disk.toC(&pins)
	}

	list := C.placement_DiskSpecSlice{data: unsafe.SliceData(specs), size: C.size_t(len(specs))}
	return build(func(h heap, result *C.placement_PlacementMapOrProblem) C.placement_TryStatus {
		return C.placement_try_PlacementMap_new(h, C.int64_t(partitions), C.int64_t(copies), list, result)
	})
}

func (d Disk) toC(pins *runtime.Pinner) C.placement_DiskSpec {
	return C.placement_DiskSpec{
		name:     cText(d.Name, pins),
		machine:  cText(d.Machine, pins),
		rack:     cText(d.Rack, pins),
		capacity: C.int64_t(d.Capacity),
	}
}

// Save returns the whole map, with its moves, releases and catch-ups, for the controller to keep. Keep it
// durably before anything acts on a change, by copying, by deleting or by following a new route.
// Otherwise a crash could bring back a map that reads from a deleted or stale copy.
func (m *Map) Save() ([]byte, error) {
	return read(m, func(h heap) ([]byte, error) {
		var saved C.placement_U8List
		if err := returned(C.placement_try_save(h, m.state, &saved)); err != nil {
			return nil, err
		}
		return bytes.Clone(unsafe.Slice((*byte)(saved.data), saved.size)), nil
	})
}

// Load makes a map from what Save returned, or returns ErrDamaged.
func Load(saved []byte) (*Map, error) {
	return build(func(h heap, result *C.placement_PlacementMapOrProblem) C.placement_TryStatus {
		return C.placement_try_load(h, cBytes(saved), result)
	})
}

// Close frees the map. Closing it again does nothing.
func (m *Map) Close() {
	m.lock.Lock()
	defer m.lock.Unlock()
	m.free()
}

func (m *Map) free() {
	if m.state != nil {
		freeHeap(m.heap)
		m.heap, m.state = nil, nil
	}
}

// A Route says where a partition is read and written. After Confirm, MarkDown or LoseDisk, an older
// route may read a copy that newer ones don't write to. So reads by it have to end before a newer
// route is written by, and all use of it has to end before data that it names is deleted.
type Route struct {
	// Any one of these disks has all of the partition's data. Vary the choice, since some disks
	// come first far more often than others.
	Reads []string
	// A write has to reach all of these, or a copy that's being made or catching up would miss it.
	Writes []string
	// Epoch goes up with every change to the map, so the newer of two routes has the greater one.
	Epoch int64
}

// Lookup returns a partition's route, or ErrPartitionLost if it has no current copy left, or
// ErrPartitionUnavailable if those are all down.
func (m *Map) Lookup(partition int) (Route, error) {
	return read(m, func(h heap) (Route, error) {
		var result C.placement_RouteOrProblem
		status := C.placement_try_lookup(h, m.state, C.int64_t(partition), &result)
		route, err := outcome[C.placement_Route](status, &result.kind, &result.anon0)
		if err != nil {
			return Route{}, err
		}
		return Route{
			Reads:  goList(route.reads.data, route.reads.size, goText),
			Writes: goList(route.writes.data, route.writes.size, goText),
			Epoch:  int64(route.epoch),
		}, nil
	})
}

// PartitionOf returns the key's XXH64 hash, modulo the number of partitions.
func (m *Map) PartitionOf(key []byte) (int, error) {
	return read(m, func(h heap) (int, error) {
		var partition C.int64_t
		err := returned(C.placement_try_partition_of(h, m.state, cBytes(key), &partition))
		return int(partition), err
	})
}
