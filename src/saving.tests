import codec
import ./helpers { alike, map_with }

// It has a disk in each state, a move and a leftover.
fn busy_map() -> PlacementMap {
  var map = map_with(alike("a1x b1x c1x d1x e1x", 2), 2, ["a1x b1x", "a1x b1x"])
  map.remove_disk("e1x")
  _ = map.drain_disk("a1x")
  _ = map.start(0, "c1x", "a1x")
  map.confirm(map.start(1, "d1x", "a1x").id, 1, "d1x")
  map
}

test "a map reads back as it was, and its moves can be finished" {
  var map = load(save(busy_map()))
  expect map == busy_map()
  expect map.confirm(3, 0, "c1x") succeeds
  expect map.deleted(4, 1, "a1x") succeeds
}

// A change to both saving and loading could keep the round trip, and strand the maps on disk.
test "a map that the first version saved still loads, with no released data called complete" {
  lines = [
    "84f31f2470a1dfbdf4a505df30c933c74a91a56db7436131784161c0755c02426131436231784162",
    "c05a4002426231436331784163c05a4002426331436431784164c05a4002426431436531784165c0",
    "ccb50242653102a2035f184d3b725b83610ad85de89a02030042000160e0420103a102c405d85d00",
    "0405e049c365",
  ]

  map = busy_map()
  moved = Partition.of([1, 3], none, [Leftover { id: 4, disk: 0, was_complete: false }])
    else panic("the disks differ")
  expect load(codec.from_hex(lines.join("")) else panic("that's hex"))
    == assemble(map.copies, map.epoch, map.cluster, [map.ledger.partitions[0], moved])
}

test "a map that was saved before disks could be down loads with every disk up" {
  lines = [
    "84f31f2470a1dfbdf4a505df30c933c74a91a56db7436131784161c0755c02426131436231784162",
    "c05a4002426231436331784163c05a4002426331436431784164c05a4002426431436531784165c0",
    "ccb50242653102a2035f184d3b725b83610ad85de89a02030042000160e0420103a103c405d85d2e",
    "93000401057c80f820",
  ]

  expect load(codec.from_hex(lines.join("")) else panic("that's hex")) == busy_map()
}

test "bytes that are cut short or changed are refused" {
  saved = save(busy_map())
  for at in 0..saved.size {
    var changed = copy saved
    changed[at] ^= 1
    expect load(changed) fails :damaged
    expect load(saved[..at]) fails :damaged
  }
}

test "a map that breaks a rule is refused, even with a good checksum" {
  var saved = unseal(save(busy_map())) else panic("it was just sealed")
  match each(0..=21) {
    0 => saved.partitions = []
    1 => saved.epoch = each(-1, 3, Int.max_value())
    2 => saved.copies = 1
    3 => saved.disks[1].name = "a1x"
    4 => saved.disks[1].machine = "a1"
    5 => saved.disks[1].state = :gone
    6 => saved.disks[1].capacity = 1
    7 => saved.disks[2].state = :draining
    8 => saved.partitions[1].homes = [3, 3]
    9 => saved.partitions[1].homes = [3, 9]
    10 => saved.partitions[1].leftovers[0].disk = 3
    11 => saved.partitions[0].move = Transfer { id: 3, to: 2, replaces: 3 }
    12 => saved.partitions[0].move = Transfer { id: 3, to: 2, replaces: none }
    13 => saved.disks[2].is_down = true
    14 => saved.disks[1].is_down = true
    15 => saved.behind = [[], [Lag { id: 1, disk: each(0, 9) }]]
    16 => saved.behind = [[], [Lag { id: 99, disk: 1 }]]
    17 => saved.behind = [[], [Lag { id: 1, disk: 1 }, Lag { id: 2, disk: 1 }]]
    18 => saved.behind = [[], [Lag { id: 1, disk: 1 }, Lag { id: 1, disk: 3 }]]
    19 => saved.behind = [[Lag { id: 1, disk: 1 }]]
    20 => saved.behind = [[], []]
    else => saved.partitions[0].move = Transfer { id: 99, to: 2, replaces: 0 }
  }

  expect load(seal(saved)) fails :damaged
}

test "whatever loads is saved again as it was" (drawn: Saved) {
  // A map that's wholly generated hardly ever loads, so each of its parts is also put in a good
  // one.
  good = unseal(save(busy_map())) else panic("it was just sealed")
  var tries: List<Saved> = [
    drawn,
    Saved { ..good, copies: drawn.copies },
    Saved { ..good, epoch: drawn.epoch },
    Saved { ..good, behind: drawn.behind },
  ]
  for disk in drawn.disks { tries.push(Saved { ..good, disks: good.disks + [disk] }) }
  for each in drawn.partitions { tries.push(Saved { ..good, partitions: [each] }) }

  for saved in tries {
    sealed = seal(saved)
    map = load(sealed) catch :damaged { continue }
    expect save(map) == sealed
  }
}

test "every release of a loaded map can be reported deleted, even if two have one id" {
  var saved = unseal(save(busy_map())) else panic("it was just sealed")
  saved.partitions[1].leftovers.push(Leftover { id: 4, disk: 2 })
  var map = load(seal(saved))
  for disk in ["c1x", "a1x"] { expect map.deleted(4, 1, disk) succeeds }
}
