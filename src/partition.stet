// Where one partition's copies are, and the steps that a move takes them through. A copy is first
// arriving, then a home, and then a leftover until the controller has deleted it. A home is
// current unless it's behind, and a current one is readable while its disk is up.

import ./cluster { Disk, DiskId }
import ./rules { has_current_copy, has_readable_copy, is_current, is_up, readable_copies }

// A copy that's being made. If it replaces none, it restores one that's missing.
pub data Transfer { id: Int, to: DiskId, replaces: DiskId? }

// Data that's no longer wanted. Its id is that of the move that left it behind.
pub data Leftover {
  id: Int,
  disk: DiskId,
  // Whether it's a copy that a confirmed move replaced. The first version's saves don't say.
  was_complete: Bool = false,
}

// A home that may have missed a write. Its id is that of its catch-up, and is replaced whenever the
// work that's been done for that can no longer be trusted.
pub data Lag { id: Int, disk: DiskId }

pub type Partition {
  pub readonly homes: List<DiskId>,
  pub readonly move: Transfer? = none,
  pub readonly leftovers: List<Leftover> = [],
  pub readonly behind: List<Lag> = [],
}
  // A disk has at most one part to play. So deleting a leftover on record never hits a wanted copy.
  claim every disk: Int { @copies_on(disk) <= 1 }
  claim if @move is some(move) and move.replaces is some(from) { @homes.has(from) }
  claim every i, lag in @behind {
    @homes.has(lag.disk) and every j in 0..i { @behind[j].disk != lag.disk }
  }

pub fn Partition.is_behind(self, disk: DiskId) -> Bool {
  claim result == not is_current(self, disk)

  @behind.any(lag => lag.disk == disk)
}

// It has no current copy.
pub fn Partition.is_lost(self) -> Bool {
  claim result == not has_current_copy(self)

  @homes.all(home => @is_behind(home))
}

pub fn Partition.is_readable(self, home: DiskId, disks: [Disk]) -> Bool {
  not @is_behind(home) and not disks[home].is_down
}

pub fn Partition.is_available(self, disks: [Disk]) -> Bool {
  claim result == has_readable_copy(disks, self)

  @homes.any(home => @is_readable(home, disks))
}

pub fn Partition.has_unreadable_home(self, disks: [Disk]) -> Bool {
  claim result == not every home in @homes { is_current(self, home) and is_up(disks, home) }

  not @behind.is_empty() or @homes.any(home => disks[home].is_down)
}

pub fn Partition.reads(self, disks: [Disk]) -> List<DiskId> {
  claim result == readable_copies(disks, self)

  @homes.filter(home => @is_readable(home, disks))
}

pub fn Partition.read_count(self, disks: [Disk]) -> Int {
  claim result == readable_copies(disks, self).size

  @homes.count(home => @is_readable(home, disks))
}

// How much space the partition takes on a disk.
pub fn Partition.copies_on(self, disk: Int) -> Int {
  @homes.count(home => home == disk)
    + Int(@move is some(move) and move.to == disk)
    + @leftovers.count(leftover => leftover.disk == disk)
}

// Every disk that the partition takes space on.
pub fn Partition.disks(self) -> List<DiskId> {
  claim every disk: Int { result.count(each => each == disk) == @copies_on(disk) }
  claim every disk in result { @copies_on(disk) > 0 }

  disks_of(@homes, @move, @leftovers)
}

// Returns none if a disk is named twice, or what's replaced or behind isn't a home.
pub fn Partition.of(
  homes: [DiskId],
  move: Transfer? = none,
  leftovers: [Leftover] = [],
  behind: [Lag] = [],
) -> Partition? {
  claim every same: Partition {
    if same.homes == homes
        and same.move == move
        and same.leftovers == leftovers
        and same.behind == behind {
      result == same
    }
  }

  disks = disks_of(homes, move, leftovers)
  prove every disk in disks { disks.count(other => other == disk) >= 1 }
  prove every same: Partition {
    if same.homes == homes and same.move == move and same.leftovers == leftovers {
      every disk in disks {
        disks.count(other => other == disk) == same.copies_on(disk) and same.copies_on(disk) <= 1
      }
    }
  }

  if disks.any(disk => disks.count(other => other == disk) != 1) { return none }
  if move is some(transfer) and transfer.replaces is some(from) and not homes.has(from) {
    return none
  }

  for i, lag in behind {
    if not homes.has(lag.disk) or behind[..i].any(other => other.disk == lag.disk) { return none }
  }

  Partition { homes: copy homes, move, leftovers: copy leftovers, behind: copy behind }
}

fn disks_of(homes: [DiskId], move: Transfer?, leftovers: [Leftover]) -> List<DiskId> {
  claim every disk: Int {
    result.count(each => each == disk)
      == homes.count(home => home == disk)
        + Int(move is some(transfer) and transfer.to == disk)
        + leftovers.count(leftover => leftover.disk == disk)
  }

  var disks = copy homes
  if move is some(transfer) { disks.push(transfer.to) }
  disks + leftovers.map(leftover => leftover.disk)
}

pub fn Partition.start(edit self, move: Transfer) {
  proved require @move is none, @copies_on(move.to) == 0
  proved require if move.replaces is some(from) { @homes.has(from) }
  claim @move == move and @homes == old @homes and @leftovers == old @leftovers
  claim @behind == old @behind

  @move = move
}

// The new copy becomes a home, and only now does the one that it replaces become a leftover.
pub fn Partition.confirm(edit self) {
  require @move is not none
  claim is_confirmed(old self, self)
  claim @behind == (old @behind).filter(lag => lag.disk != (old @move)?.replaces)
  claim has_current_copy(self) and keeps_who_is_current(old self, self)
  claim every disk: Int { @copies_on(disk) == (old self).copies_on(disk) }

  prove if @move is some(move) {
    @copies_on(move.to) == 1 and not @homes.has(move.to) and is_current(self, move.to)
  }

  move = @move.take() else never
  if move.replaces is some(from) {
    @homes.retain(home => home != from)
    @behind.retain(lag => lag.disk != from)
    @leftovers.push(Leftover { id: move.id, disk: from, was_complete: true })
  }

  @homes.push(move.to)
}

pub spec fn keeps_who_is_current(was: Partition, now: Partition) -> Bool {
  every home in now.homes { is_current(now, home) == is_current(was, home) }
}

pub spec fn is_confirmed(was: Partition, now: Partition) -> Bool {
  was.move is some(move)
    and now.move is none
    and now.homes == was.homes.filter(home => home != move.replaces) + [move.to]
    and if move.replaces is some(from) {
      now.leftovers == was.leftovers + [Leftover { id: move.id, disk: from, was_complete: true }]
    } else {
      now.leftovers == was.leftovers
    }
}

// Whatever has reached the destination becomes a leftover.
pub fn Partition.cancel(edit self) {
  require @move is not none
  claim is_canceled(old self, self) and @behind == old @behind
  claim every disk: Int { @copies_on(disk) == (old self).copies_on(disk) }

  move = @move.take() else never
  @leftovers.push(Leftover { id: move.id, disk: move.to, was_complete: false })
}

pub spec fn is_canceled(was: Partition, now: Partition) -> Bool {
  was.move is some(move)
    and now.move is none
    and now.homes == was.homes
    and now.leftovers
      == was.leftovers + [Leftover { id: move.id, disk: move.to, was_complete: false }]
}

// Forgets what's on a disk, because it has been deleted or the disk has been lost.
pub fn Partition.forget(edit self, disk: DiskId) {
  claim every other: Int {
    @copies_on(other) == if other == disk { 0 } else { (old self).copies_on(other) }
  }

  claim @homes == (old @homes).filter(home => home != disk)
  claim @leftovers == (old @leftovers).filter(leftover => leftover.disk != disk)
  claim @behind == (old @behind).filter(lag => lag.disk != disk)
  claim keeps_who_is_current(old self, self)

  @homes.retain(home => home != disk)
  @behind.retain(lag => lag.disk != disk)
  @leftovers.retain(leftover => leftover.disk != disk)
  if @move is some(move) {
    if move.to == disk {
      @move = none
    } else if move.replaces == disk {
      @move = Transfer { ..move, replaces: none }
    }
  }
}

// Turns the move into one that restores a missing copy, so that it releases nothing.
pub fn Partition.keep_old_copy(edit self) {
  claim @homes == old @homes and @leftovers == old @leftovers and @behind == old @behind
  claim @move == (old @move).map(move => Transfer { ..move, replaces: none })

  if edit @move is some(move) { move.replaces = none }
}

// If the partition can be written, its homes on down disks fall behind. Those that already were get
// the new id too, since their catch-ups have to start again.
pub fn Partition.pass_by_down_disks(edit self, disks: [Disk], id: Int) {
  claim @homes == old @homes and @move == old @move and @leftovers == old @leftovers
  claim is_passed_by(old self, self, disks, id)

  for edit lag in @behind {
    if disks[lag.disk].is_down { lag.id = id }
  }

  if not @is_available(disks) { return }
  for home in @homes {
    if disks[home].is_down and not @is_behind(home) { @behind.push(Lag { id, disk: home }) }
  }
}

pub spec fn is_passed_by(was: Partition, now: Partition, disks: [Disk], id: Int) -> Bool {
  (every lag in now.behind {
    if is_up(disks, lag.disk) { was.behind.has(lag) } else { lag.id == id }
  })
    and (every lag in was.behind { now.behind.has(lag) or not is_up(disks, lag.disk) })
    and every home in now.homes {
      is_current(now, home)
        == (is_current(was, home) and (is_up(disks, home) or not has_readable_copy(disks, was)))
    }
}

pub fn Partition.catch_up(edit self, disk: DiskId) {
  claim @homes == old @homes and @move == old @move and @leftovers == old @leftovers
  claim @behind == (old @behind).filter(lag => lag.disk != disk)

  @behind.retain(lag => lag.disk != disk)
}

// Gives a lost partition a current copy, which may be where it has a leftover or one that's behind.
// The others get a new id, since they have to catch up with different data.
pub fn Partition.recover(edit self, disk: DiskId, id: Int) {
  proved require @move is none
  claim @move is none
  claim @homes == if (old @homes).has(disk) { old @homes } else { old @homes + [disk] }
  claim @leftovers == (old @leftovers).filter(leftover => leftover.disk != disk)
  claim every home in @homes {
    is_current(self, home) == (home == disk or is_current(old self, home))
  }

  claim every lag in @behind { lag.id == id }
  claim every other: Int {
    @copies_on(other) == if other == disk { 1 } else { (old self).copies_on(other) }
  }

  @leftovers.retain(leftover => leftover.disk != disk)
  @behind = @behind.filter(lag => lag.disk != disk).map(lag => Lag { ..lag, id })
  @homes.push_unique(disk)
}
