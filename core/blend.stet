// Makes one new record from two parents.

import ./features { Steps }
import ./grid { multiples_near }
import ./records { Record }

pub spec fn is_between(x: F64, a: F64, b: F64) -> Bool { a <= x <= b or b <= x <= a }

// Whether each of the child's numbers lies between its parents'.
pub spec fn lies_between(child: Record, first: Record, second: Record) -> Bool {
  child.numbers.size == first.numbers.size
    and child.numbers.size == second.numbers.size
    and every i, x in child.numbers { is_between(x, first.numbers[i], second.numbers[i]) }
}

// The number that's a fraction `blend` of the way from `a` to `b`, and not rounded past either.
pub spec fn blended(a: F64, b: F64, blend: F64) -> F64 {
  x = a * (1.0 - blend) + b * blend
  if is_between(x, a, b) { x } else if x > a and x > b { max(a, b) } else { min(a, b) }
}

// The blended number, rounded to the nearest multiple of its step that lies between `a` and `b`,
// and toward `b` in a tie. If no multiple lies between them, it's the nearer of `a` and `b`.
pub spec fn stepped(a: F64, b: F64, blend: F64, step: F64?) -> F64 {
  size = step else return blended(a, b, blend)
  (nearest, other) = multiples_near(blended(a, b, blend), size, a < b)
  if is_between(nearest, a, b) { return nearest }
  if is_between(other, a, b) { other } else if blend < 0.5 { a } else { b }
}

// Whether the child has just the features that its parents, its blend and the steps give.
pub spec fn is_blend_of(
  child: Record,
  first: Record,
  second: Record,
  blend: F64,
  steps: Steps,
) -> Bool {
  child.categories == (if blend < 0.5 { first.categories } else { second.categories })
    and child.numbers.size == first.numbers.size
    and child.numbers.size == second.numbers.size
    and every i, x in child.numbers {
      x == stepped(first.numbers[i], second.numbers[i], blend, steps.get(i))
    }
}

// Returns the training record that's a fraction `blend` of the way from `first` to `second`. All
// its categories come from the nearer parent, since a mixture could be one that can't exist.
pub fn child_of(first: Record, second: Record, blend: F64) -> Record {
  require first.numbers.size == second.numbers.size

  claim result.label == first.label and not result.is_test
  claim result.categories == first.categories or result.categories == second.categories
  claim if first.numbers.all(x => x.is_finite()) and second.numbers.all(x => x.is_finite()) {
    lies_between(result, first, second) and is_blend_of(result, first, second, blend, Map())
  }

  Record {
    label: first.label,
    numbers: List.filled_by(
      first.numbers.size,
      i => mix(first.numbers[i], second.numbers[i], blend),
    ),
    categories: if blend < 0.5 { first.categories } else { second.categories },
  }
}

fn mix(a: F64, b: F64, blend: F64) -> F64 {
  claim if a.is_finite() and b.is_finite() { is_between(result, a, b) }
  claim if a.is_finite() and b.is_finite() { result == blended(a, b, blend) }

  // For numbers of an everyday size, that's the point on the line, give or take some rounding.
  claim if a.abs() <= 1e6 and b.abs() <= 1e6 and 0.0 <= blend <= 1.0 {
    (result - (a + (b - a) * blend)).abs() <= 1e-8
  }

  // The shorter a + (b - a) * blend overflows for huge numbers of opposite signs.
  mixed = a * (1.0 - blend) + b * blend

  // Rounding can leave that just outside the parents, even when they're equal.
  (low, high) = if a <= b { (a, b) } else { (b, a) }
  mixed.max_ignoring_nan(low).min_ignoring_nan(high)
}

// Rounds each of a child's numbers that has a step.
pub fn round_child(edit child: Record, first: Record, second: Record, blend: F64, steps: Steps) {
  proved require lies_between(child, first, second), is_blend_of(child, first, second, blend, Map())

  claim child.label == old child.label and child.is_test == old child.is_test
  claim lies_between(child, first, second) and is_blend_of(child, first, second, blend, steps)

  for i, edit x in child.numbers {
    invariant every done in 0..i {
      is_between(child.numbers[done], first.numbers[done], second.numbers[done])
        and child.numbers[done]
          == stepped(first.numbers[done], second.numbers[done], blend, steps.get(done))
    }

    step = steps.get(i) else continue
    x = round_between(x, first.numbers[i], second.numbers[i], blend, step)
  }
}

// If a parent isn't in whole steps, the nearest multiple can lie beyond it, where no child may go.
fn round_between(x: F64, a: F64, b: F64, blend: F64, step: F64) -> F64 {
  proved require is_between(x, a, b), x == blended(a, b, blend)

  claim is_between(result, a, b) and result == stepped(a, b, blend, step)

  (nearest, other) = multiples_near(x, step, prefers_higher: a < b)
  (low, high) = if a <= b { (a, b) } else { (b, a) }
  if low <= nearest <= high { return nearest }
  if low <= other <= high { return other }
  if blend < 0.5 { a } else { b }
}
