package placement

import (
	"testing"
	"unsafe"
)

// A record keeps its bytes beside a pointer, which cgo won't let C reach.
type record struct {
	bytes [512]byte
	next  *record
}

// Storing a record here keeps it off the stack.
var lastRecord *record

func besidePointer(data []byte) []byte {
	lastRecord = &record{next: new(record)}
	return append(lastRecord.bytes[:0], data...)
}

func asString(b []byte) string { return unsafe.String(unsafe.SliceData(b), len(b)) }

func TestAddDiskWithNamesBesideAPointer(t *testing.T) {
	m := pair(t)
	names := besidePointer([]byte("e1mee"))
	check(m.AddDisk(Disk{asString(names[:2]), asString(names[2:4]), asString(names[4:]), 5}))
	wantEqual(t, must(m.Status()).Disks[3].Disk, Disk{"e1", "me", "e", 5})
}
