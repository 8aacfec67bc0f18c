// Says which records a search for neighbors looks at, and in what order. Neither has any effect on
// what it finds, only on how long it takes.

import parallel
import random
import ./points { Point, are_copies, is_copy }

// A search slows down each time that it finds a nearer record. In a sorted file it would find one
// at every step, so it goes in a shuffled order.
pub fn search_order(points: [Point], count: Int) -> List<Size> {
  require count >= 1

  claim are_worth_searching(points, count, result)

  var slots = worth_searching(points, count), rng = random.new(0)
  rng.shuffle(edit slots)
  slots
}

// Leaves out the records that have `count` earlier copies, since each of those would be chosen
// first. Coarse data is full of them, and they'd all tie.
fn worth_searching(points: [Point], count: Int) -> List<Size> {
  require count >= 1

  claim are_worth_searching(points, count, result)

  var slots = List<Size>(), copies = List.filled(points.size, 0)
  firsts = first_copies(points)
  for slot, first in firsts {
    invariant slots.all_distinct(one => one) and every one in slots { one < slot }
    invariant copies.size == points.size and every at, found in copies {
      found <= count and found == slots.count(one => firsts.get(one) == at)
    }

    invariant every done in 0..slot {
      slots.has(done) or slots.count(one => one < done and is_copy(points, one, done)) >= count
    }

    proof counts_no_fewer(
      slots,
      one => firsts.get(one) == first,
      one => one < slot and is_copy(points, one, slot),
    )
    if copies[first] == count { continue }
    copies[first] += 1
    slots.push(slot)
  }

  slots
}

// Returns the slot of each record's earliest copy. A clash of hashes may hide that, but then it's
// the record's own slot.
fn first_copies(points: [Point]) -> List<Size> {
  claim result.size == points.size
  claim every slot, first in result { is_copy(points, first, slot) }

  var seen = Map<u64, Size>(), firsts = List<Size>()
  for slot, hash in parallel.map(points, point => hash_of(point)) {
    first = seen.get_or_insert(hash, slot)
    firsts.push(if are_copies(points, first, slot) { first } else { slot })
  }

  firsts
}

fn hash_of(point: Point) -> u64 {
  var hash = u64.wrap(point.label)
  for x in point.numbers { hash = stirred(hash) ^ x.bits() }
  for code in point.categories { hash = stirred(hash) ^ u64.wrap(code) }
  hash
}

fn stirred(hash: u64) -> u64 { (hash *% 0x9e37_79b9_7f4a_7c15).rotate_left(29) }

// Whether `slots` has each record once, unless it has `count` earlier copies of it.
pub spec fn are_worth_searching(points: [Point], count: Int, slots: [Size]) -> Bool {
  (every slot in slots { slot < points.size })
    and slots.all_distinct(slot => slot)
    and every slot in 0..points.size {
      slots.has(slot)
        or slots.count(other => other < slot and is_copy(points, other, slot)) >= count
    }
}

proof fn counts_no_fewer(slots: [Size], f: fn(Size) -> Bool, g: fn(Size) -> Bool) {
  require every slot in slots {
    if f(slot) { g(slot) }
  }

  claim slots.count(f) <= slots.count(g)
}
