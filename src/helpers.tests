import ./cluster { DiskSpec }

// Makes a disk from a name such as "a1x", which is in rack "a", on machine "a1".
pub fn disk(name: Str, capacity: Int) -> DiskSpec {
  DiskSpec { name, machine: name[..2], rack: name[..1], capacity }
}

// Makes disks of one capacity from names with spaces between them.
pub fn alike(names: Str, capacity: Int) -> List<DiskSpec> {
  names.words().map(name => disk(name, capacity))
}
