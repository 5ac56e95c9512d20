import ../placement { CopyCount, PlacementMap, assemble }
import ./batch { Limits, Proposal }
import ./cluster { Cluster, DiskSpec }
import ./lookup { lookup }
import ./partition { Partition }
import ./planner { plan }
import ./saving { load, save }
import ./status { status }
import ./work { releases }

// Makes a disk from a name such as "a1x", which is in rack "a", on machine "a1".
pub fn disk(name: Str, capacity: Int) -> DiskSpec {
  DiskSpec { name, machine: name[..2], rack: name[..1], capacity }
}

// Makes disks of one capacity from names with spaces between them.
pub fn alike(names: Str, capacity: Int) -> List<DiskSpec> {
  names.words().map(name => disk(name, capacity))
}

// Makes disks from their names and capacities, as in "a1x 300, b1x 150".
pub fn sized(list: Str) -> List<DiskSpec> {
  list.split(',').map(entry => {
    (name, capacity) = entry.trim().cut(' ')
    disk(name, capacity?.to_int() else panic("{name} needs a capacity"))
  })
}

// 288 equal disks named "d0" and so on, with 12 on each machine and 48 in each of 6 racks.
pub fn even_cluster() -> List<DiskSpec> {
  List.filled_by(288, i => {
    DiskSpec { name: "d{i}", machine: "m{i / 12}", rack: "r{i / 48}", capacity: 250 }
  })
}

type Few = Int where 0 <= it <= 2
type SmallCapacity = Int where 1 <= it <= 40

// A disk for a generated test. With so few racks and machines, they're often shared.
pub data DrawnDisk { rack: Int where 0 <= it <= 4, machine: Few, capacity: SmallCapacity }

pub fn DrawnDisk.named(self, name: Str) -> DiskSpec {
  DiskSpec { name, machine: "m{@rack}.{@machine}", rack: "r{@rack}", capacity: @capacity }
}

pub fn specs_of(drawn: [DrawnDisk]) -> List<DiskSpec> {
  List.filled_by(drawn.size, i => drawn[i].named("d{i}"))
}

// Makes a map whose partitions are on the disks that are named, as in ["a1x b1x", "a1x c1x"].
pub fn map_with(specs: [DiskSpec], copies: CopyCount, layout: [Str]) -> PlacementMap {
  cluster = Cluster.of(specs)
  partitions = layout.map(names => {
    Partition.of(names.words().map(name => cluster.id_of(name))) else panic("a repeated disk")
  })

  assemble(copies, 0, cluster, partitions) else panic("the layout doesn't fit")
}

pub fn shares(map: PlacementMap) -> List<Int> { status(map).disks.map(each => each.share) }

pub fn restart(edit map: PlacementMap) {
  loaded = load(save(map))
  expect loaded == map
  map = loaded
}

// These two take names with spaces between them, and check that the change survives a restart.
pub fn down(edit map: PlacementMap, names: Str) {
  _ = map.mark_down(names.words().map(name => copy name))
  restart(edit map)
}

pub fn up(edit map: PlacementMap, names: Str) {
  map.mark_up(names.words().map(name => copy name))
  restart(edit map)
}

// The first partition's reads and writes.
pub fn route(map: PlacementMap) -> (Text, Text) {
  (lookup(map, 0).reads.join(" "), lookup(map, 0).writes.join(" "))
}

pub const usual_limits = Limits { moves: 500, per_disk: 4 }
pub const ample = Limits { moves: 1000, per_disk: 1000 }

pub fn planned(map: PlacementMap) -> List<Text> {
  plan(map, ample).map(each => "{each.reason} {each.partition} to {each.to}")
}

// Plans a batch and carries it out, with a restart while it's underway.
pub fn run_batch(edit map: PlacementMap, limits: Limits) -> List<Proposal> {
  batch = plan(map, limits)
  moves = batch.map(each => map.start(each.partition, each.to, each.replaces))
  restart(edit map)
  for move in moves { map.confirm(move.id, move.partition, move.to) }
  for release in releases(map) { map.deleted(release.id, release.partition, release.disk) }
  batch
}

// Carries out batches until there are no more, and returns their moves.
pub fn settle(
  edit map: PlacementMap,
  limits: Limits = usual_limits,
  most_moves: Int = 999,
) -> List<Proposal> {
  var done = List<Proposal>()
  loop {
    batch = run_batch(edit map, limits)
    if batch.is_empty() { return done }

    done += batch
    expect done.size <= most_moves
  }
}
