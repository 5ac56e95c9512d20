// The steps that a generated history is made of, and how they're drawn at random.

import random { Rng }
import ../../src/batch { Limits }
import ../../src/helpers { DrawnDisk }

pub type Small = Int where 1 <= it <= 12
pub type Copies = Int where 1 <= it <= 4
pub type DrawnCapacity = Int where 0 <= it <= 40
pub type Picks = List<u8> where it.size <= 4
pub type Steps = List<Step> where it.size <= 30

// A u8 picks one of the disks, partitions, moves or releases that there are at the time. In a step
// that's done `again`, it picks from all that there have ever been.
pub type Step =
  | add(DrawnDisk)
  | add_again(u8, DrawnDisk)
  | resize(u8, DrawnCapacity)
  | drain(u8)
  | resume(u8)
  | lose(u8)
  | remove(u8)
  | plan(Small, Copies)
  | start(u8, u8, u8?)
  | confirm(u8)
  | cancel(u8)
  | delete(u8)
  | confirm_again(u8)
  | cancel_again(u8)
  | delete_again(u8)
  | recover(u8, u8)
  | mark_down(Picks)
  | mark_up(Picks)
  | catch_up(u8)
  | catch_up_again(u8)
  | ask(Picks, Copies)
  | finish_all
  | restart

pub fn random_disk(edit rng: Rng) -> DrawnDisk {
  DrawnDisk { rack: rng.below(4), machine: rng.below(2), capacity: rng.between(1, 8) }
}

pub fn random_picks(edit rng: Rng) -> Picks {
  List.filled_by(rng.between(1, 3), _ => u8(rng.below(256)))
}

pub fn random_limits(edit rng: Rng, most_moves: Int = 6) -> Limits {
  Limits { moves: rng.between(1, most_moves), per_disk: rng.between(1, 3) }
}

pub fn random_step(edit rng: Rng) -> Step {
  (n, to, from) = (u8(rng.below(256)), u8(rng.below(256)), u8(rng.below(256)))
  match rng.below(33) {
    0 => :add(random_disk(edit rng))
    1..=3 => :add_again(n, random_disk(edit rng))
    4..=5 => :drain(n)
    6..=7 => :resume(n)
    8..=9 => :lose(n)
    10 => :remove(n)
    11..=14 => :plan(rng.between(1, 4), rng.between(1, 3))
    15..=17 => :start(n, to, from)
    18 => :start(n, to, none)
    19..=21 => :confirm(n)
    22 => :cancel(n)
    23 => :delete(n)
    24 => :confirm_again(n)
    25 => :cancel_again(n)
    26 => :delete_again(n)
    27..=28 => :recover(n, to)
    29..=31 => :resize(n, rng.between(0, 8))
    else => if rng.chance(0.5) { :finish_all } else { :restart }
  }
}

pub fn random_outage_step(edit rng: Rng) -> Step {
  match rng.below(10) {
    0..=2 => :mark_down(random_picks(edit rng))
    3..=5 => :mark_up(random_picks(edit rng))
    6 => :catch_up(u8(rng.below(256)))
    7..=8 => :catch_up_again(u8(rng.below(256)))
    else => :ask(random_picks(edit rng), rng.between(1, 4))
  }
}
