// Magnifies the gaps from one record, so that the sieve can compare them with its rival's in plain
// floats, however huge or tiny they are. It doubles or halves them, which changes no digits.

import ./metric { Metric }
import ./points { Point }
import ./wide { Wide }

// Gaps are doubled or halved until the rival's distance is about 2 to this power. A square that
// overflows is then surely too large, and one that vanishes is too small to matter.
const rival_order = 700.0

// If that distance is 0, they're doubled this often. No other gap is below 2^-2108, which is the
// least difference in the greatest unit at the least weight, so its square then overflows.
const greatest_zoom = 4000.0

// If a lens takes the rival's numbers to less than about 2 to this power, they're getting close to
// the 1 that's added to its limit, and need a lens of their own. This only affects speed.
const least_numbers_order = 100.0

// A gauge's `scale` and `start` have to be finite, which is below 2^1024. They're only doubled up
// to 2 to this power.
const greatest_start_order = 1000.0

// An infinite `factor` would turn a difference of 0 into a NaN. Cutting it to this only makes gaps
// smaller, which is the safe side. It rules out no fewer records either, since `scale` has by then
// taken any other difference to 2^-74 or more, and that gap's square still overflows.
const greatest_factor = 1e300

// Beside a wild number, a category can outweigh the numbers by more than a float's whole range.
// Then no one lens sees both, so there's a spare.
pub data Lenses { main: Lens, spare: Lens? }

// A square is `magnification` times its true size. `limit` is what the rival's numbers add to its
// distance through this lens, or a little more.
pub data Lens { numbers: List<Gauge>, magnification: F64, limit: F64 }

// A number's magnified gap is `(x * scale - start) * factor`, or a little more. No float need hold
// the product of `factor` and `scale`, which is a power of two.
pub data Gauge { scale: F64, start: F64, factor: F64 }

pub spec fn Lenses.fit(self, point: Point) -> Bool {
  @main.numbers.size == point.numbers.size
    and if @spare is some(lens) { lens.numbers.size == point.numbers.size }
}

pub fn Lenses.new(metric: Metric, own: Point, rival: Point) -> Lenses {
  proved require metric.fits(own), metric.fits(rival)

  claim result.fit(own)

  by_numbers = metric.estimate_numbers(own, rival)
  distance = metric.estimate(own, rival)
  needs_spare = distance.exceeds(by_numbers.doubled(rival_order - least_numbers_order))
  Lenses {
    main: Lens.new(metric, own, by_numbers, focus: distance),
    spare: if needs_spare { Lens.new(metric, own, by_numbers, focus: by_numbers) } else { none },
  }
}

// The lens takes `focus` to about 2^rival_order. `by_numbers` is what the rival's numbers add. The
// tolerance shrinks each gap and raises the limit, so rounding can only make a record seem nearer.
fn Lens.new(metric: Metric, own: Point, by_numbers: Wide, focus: Wide) -> Lens {
  proved require metric.fits(own)

  claim result.numbers.size == own.numbers.size

  // Each doubling of the gaps doubles a distance twice.
  zoom = if focus.is_zero() { greatest_zoom } else { (0.5 * (rival_order - focus.order())).floor() }
  less = Wide.of(1.0 - metric.tolerance)
  Lens {
    numbers: List.filled_by(
      own.numbers.size,
      at => Gauge.new(own.numbers[at], metric.per_unit[at].times(less).doubled(zoom)),
    ),
    magnification: Wide.of(1.0).doubled(2.0 * zoom).to_float(),
    // The 1 makes up for all that underflows, which the tolerance doesn't cover. A 0 is exact, and
    // is left so, to let the sieve see a tie.
    limit: if by_numbers.is_zero() {
      0.0
    } else {
      by_numbers.doubled(2.0 * zoom).to_float() * (1.0 + metric.tolerance) + 1.0
    },
  }
}

// Shares `per_unit` between `scale` and `factor`, so that an overflow never rules out a near
// record. `scale` takes as many of its doublings as `start` has room for. That leaves a `factor` of
// at least a half, so a difference only overflows where its gap is huge too. If there are none to
// take, or there's no room, `scale` is a half, and the difference of two halves never overflows.
fn Gauge.new(own: F64, per_unit: Wide) -> Gauge {
  room = greatest_start_order - max(Wide.of(own).order(), 0.0)
  doublings = max(min(per_unit.order(), room), -1.0)
  scale = Wide.of(1.0).doubled(doublings).to_float()
  factor = min(per_unit.doubled(-doublings).to_float(), greatest_factor)
  Gauge { scale, start: own * scale, factor }
}
