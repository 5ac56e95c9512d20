// Finds what a settled map could still gain, by trying every order of moves that crowd no
// partition. It calls none of the library. It knows of down disks, but not of copies that are
// behind on up ones, nor that a down disk may be a less crowded place.

import ./model { Model }

pub type Gain = restored | drained | parted

// A partition's homes, with a bit for each of the model's disks.
type Homes = u64

// The disks that share a rack with one disk, and a machine.
data Mates { rack: Homes, machine: Homes }

fn disks_where(model: Model, is_in: fn(Int) -> Bool) -> Homes {
  var found: Homes = 0
  for id in 0..model.disks.size { found |= u64(is_in(id)) << id }
  found
}

fn has(homes: Homes, id: Int) -> Bool { ((homes >> id) & 1) == 1 }

pub fn can_gain(model: Model, wanted: Gain) -> Bool {
  disks = model.disks
  draining = disks_where(model, id => model.draining.has(disks[id].name))
  down = disks_where(model, id => model.down.has(disks[id].name))
  mates = disks.map(disk => Mates {
    rack: disks_where(model, id => disks[id].rack == disk.rack),
    machine: disks_where(model, id => disks[id].machine == disk.machine),
  })

  space = disks.map(disk => disk.capacity - model.leftovers.count(each => each.disk == disk.name))
  first = model.homes.map(homes => disks_where(model, id => homes.has(disks[id].name))).sorted()
  down_with_room = disks_where(model, id => has(down, id) and model.has_room(disks[id].name))
  var seen = Set.of([first]), pending: List<List<Homes>> = [first]
  while pending.pop() is some(layout) {
    for to in 0..disks.size {
      if has(draining | down, to) or layout.count(homes => has(homes, to)) >= space[to] { continue }
      for index, homes in layout {
        if (homes & ~down) == 0 or has(homes, to) { continue }
        if (down_with_room & ~homes) == 0 {
          if wanted is :restored and homes.count_ones() < model.copies { return true }
          if wanted is :drained and (homes & draining) != 0 { return true }
        }

        if (homes & down) != 0 { continue }

        for from in 0..disks.size {
          if not has(homes & ~draining, from) { continue }
          staying = homes ^ (u64(1) << from)
          (was, now) = (neighbors(staying, mates[from]), neighbors(staying, mates[to]))
          if now > was { continue }

          // With five copies or more, this leaves out the chains that README.md says may be missed.
          if wanted is :parted {
            if now.1 > was.1 or (model.copies >= 5 and now.1 > 0) { continue }
            if now.0 < was.0 { return true }
          } else if model.copies >= 5 and not first.has(homes) {
            continue
          }

          var next = copy layout
          next[index] = staying | (u64(1) << to)
          next.sort()
          if not seen.has(next) { pending.push(next) }
          seen.add(next)
        }
      }
    }
  }

  false
}

fn neighbors(homes: Homes, mates: Mates) -> (Int, Int) {
  ((homes & mates.rack).count_ones(), (homes & mates.machine).count_ones())
}
