// Says which records a search for neighbors looks at, and in what order. Neither has any effect on
// what it finds, only on how long it takes.

import parallel
import random
import ./metric { Point }

// A search slows down each time that it finds a nearer record. In a sorted file it would find one
// at every step, so it goes in a shuffled order.
pub fn search_order(points: [Point], count: Int) -> List<Size> {
  require count >= 1

  var slots = worth_searching(points, count), rng = random.new(0)
  rng.shuffle(edit slots)
  slots
}

// Leaves out the records that have `count` earlier copies, since each of those would be chosen
// first. Coarse data is full of them, and they'd all tie.
fn worth_searching(points: [Point], count: Int) -> List<Size> {
  require count >= 1

  var slots = List<Size>(), copies = List.filled(points.size, 0)
  for slot, first in first_copies(points) {
    if copies[first] == count { continue }
    copies[first] += 1
    slots.push(slot)
  }

  slots
}

// Returns the slot of each record's earliest copy. A clash of hashes may hide that, but then it's
// the record's own slot.
fn first_copies(points: [Point]) -> List<Size> {
  var seen = Map<u64, Size>(), firsts = List<Size>()
  for slot, hash in parallel.map(points, point => hash_of(point)) {
    first = seen.get_or_insert(hash, slot)
    firsts.push(if are_copies(points, first, slot) { first } else { slot })
  }

  firsts
}

fn hash_of(point: Point) -> u64 {
  var hash = u64.wrap(point.label)
  for x in point.numbers { hash = stirred(hash) ^ x.bits() }
  for code in point.categories { hash = stirred(hash) ^ u64.wrap(code) }
  hash
}

fn stirred(hash: u64) -> u64 { (hash *% 0x9e37_79b9_7f4a_7c15).rotate_left(29) }

// A record is its own copy.
pub fn are_copies(points: [Point], a: Size, b: Size) -> Bool { a == b or points[a] == points[b] }
