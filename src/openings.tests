import ./cluster { Cluster }
import ./helpers { DrawnDisk, specs_of }

data Drawn { disk: DrawnDisk, is_home: Bool, is_open: Bool, closes: Bool }

test "the counts give the same answer as trying every disk" (drawn: [Drawn]) {
  topology = Topology.of(Cluster.of(specs_of(drawn.map(each => each.disk))).disks)
  ids = List.filled_by(drawn.size, id => DiskId(id))
  homes = ids.filter(id => drawn[id].is_home)
  var openings = Openings.of(topology, id => drawn[id].is_open)
  for id in ids {
    if drawn[id].closes { openings.close(topology, id) }
  }

  candidates = ids.filter(id => drawn[id].is_open and not drawn[id].closes and not homes.has(id))
  for at in 0..=homes.size {
    leaving = homes.get(at)
    crowdings = candidates.map(id => topology.crowding(id, homes, leaving))
    expect openings.best(topology, homes, leaving) == crowdings.min()
    for most in 0..2 {
      expect openings.best(topology, homes, leaving, most)
        == crowdings.filter(each => each.on_machine <= most).min()
    }
  }
}
