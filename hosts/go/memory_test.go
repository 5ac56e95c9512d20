package placement

import (
	"bytes"
	"syscall"
	"testing"
	"unsafe"
)

// A record keeps its bytes beside a pointer, which cgo won't let C reach.
type record struct {
	bytes [512]byte
	next  *record
}

// Storing a record here keeps it off the stack.
var lastRecord *record

func besidePointer(data []byte) []byte {
	lastRecord = &record{next: new(record)}
	return append(lastRecord.bytes[:0], data...)
}

func asString(b []byte) string { return unsafe.String(unsafe.SliceData(b), len(b)) }

func TestAddDiskWithNamesBesideAPointer(t *testing.T) {
	m := pair(t)
	names := besidePointer([]byte("e1mee"))
	check(m.AddDisk(Disk{asString(names[:2]), asString(names[2:4]), asString(names[4:]), 5}))
	wantEqual(t, must(m.Status()).Disks[3].Disk, Disk{"e1", "me", "e", 5})
}

var globalRecord = record{next: new(record)}

// Each call that takes a string or bytes gets them from each kind of memory. That memory is then
// overwritten, so a call that kept hold of it would show.
func TestEveryCallTakesAnyMemory(t *testing.T) {
	mapped := must(syscall.Mmap(-1, 0, 4096, syscall.PROT_READ|syscall.PROT_WRITE, syscall.MAP_ANON|syscall.MAP_PRIVATE))
	defer syscall.Munmap(mapped)

	for kind, store := range map[string]func([]byte) []byte{
		"of its own":        bytes.Clone,
		"beside a pointer":  besidePointer,
		"in a global":       carvedFrom(globalRecord.bytes[:]),
		"outside Go's heap": carvedFrom(mapped),
	} {
		t.Run(kind, func(t *testing.T) { makeEveryCall(t, store) })
	}
}

func carvedFrom(free []byte) func([]byte) []byte {
	return func(data []byte) []byte {
		stored := append(free[:0], data...)
		free = free[len(data):]
		return stored
	}
}

func makeEveryCall(t *testing.T, store func([]byte) []byte) {
	var lent [][]byte
	data := func(b []byte) []byte {
		lent = append(lent, store(b))
		return lent[len(lent)-1]
	}
	text := func(s string) string { return asString(data([]byte(s))) }
	disk := func(name string) Disk { return Disk{text(name), text(name), text(name[:1]), 1} }

	m := must(New(1, 1, []Disk{disk("a1")}))
	defer m.Close()
	check(m.AddDisk(disk("b1")))
	check(m.AddDisk(disk("c\x00é")))
	wantError(t, m.AddDisk(Disk{text(""), text("m"), text("r"), 1}), ErrBlankName)
	wantEqual(t, must(m.PartitionOf(data([]byte("key")))), 0)
	wantEqual(t, must(m.PartitionOf(data(nil))), 0)

	for _, end := range []func(Move) error{m.Cancel, m.Confirm} {
		move := must(m.Start(Proposal{To: text("b1"), Replaces: text("a1")}))
		check(end(Move{ID: move.ID, To: text("b1")}))
		check(m.Deleted(Release{ID: move.ID, Disk: text(must(m.Releases())[0].Disk)}))
	}
	must(m.MarkDown([]string{text("a1"), text("b1")}))
	check(m.MarkUp([]string{text("a1"), text("b1")}))
	wantEqual(t, must(m.AtRisk([]string{text("b1")}, 1)), []int{0})
	wantError(t, m.CaughtUp(CatchUp{Disk: text("b1")}), ErrNotCatchingUp)
	check(m.SetCapacity(text("a1"), 2))
	must(m.DrainDisk(text("a1")))
	check(m.ResumeDisk(text("a1")))
	check(m.RemoveDisk(text("a1")))
	must(m.LoseDisk(text("b1")))
	check(m.Recover(0, text("c\x00é")))

	wantError(t, errorOf(Load(data(nil))), ErrDamaged)
	loaded := must(Load(data(must(m.Save()))))
	defer loaded.Close()
	for _, b := range lent {
		clear(b)
	}
	for _, each := range []*Map{m, loaded} {
		wantEqual(t, must(each.Status()).Disks, []DiskStatus{{Disk{"c\x00é", "c\x00é", "c", 1}, false, 1, 1, false, 0}})
	}
}
