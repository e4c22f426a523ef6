// Tells a sudden change from a gradual one, where noise has hidden the bends at its ends.
import ./detrended { Detrended }
import ./stretches { Stretch, reach }

// A step is compared with ramps that last twice these numbers of readings.
const half_lengths = [24, 36, 48]

// Noise may have put the cut this many readings from where the step fits best.
const most_slip = 3

// How much better the step has to fit, in multiples of a reading's variance.
const least_lead = 2.5

// Whether a step from one level to the next fits their readings clearly better than any slow ramp.
pub fn is_sudden(detrended: Detrended, before: Stretch, after: Stretch) -> Bool {
  earlier = detrended.within(before).last_items(reach).list()
  readings = earlier + detrended.within(after).first_items(reach)
  kept = List.filled_by(readings.size, at => if at == 0 {
    0.0
  } else {
    detrended.noise.left_after(readings[at].month - readings[at - 1].month)
  })

  flat = fresh(kept, _ => 1.0)
  levels = fresh(kept, at => F64(readings[at].level))
  var step = 0.0
  for cut in earlier.size - most_slip..=earlier.size + most_slip {
    step = max(step, fit(levels, flat, fresh(kept, at => if at < cut { 0.0 } else { 1.0 })))
  }

  for half in half_lengths {
    for offset in [-half / 2, 0, half / 2] {
      middle = F64(earlier.size + offset) - 0.5
      ramp = fresh(kept, at => ((F64(at) - middle) / F64(half)).clamp(-1.0, 1.0))
      if step - fit(levels, flat, ramp) <= least_lead * F64(detrended.stray).powi(2) {
        return false
      }
    }
  }

  true
}

// What's new in each value, given how much of the noise is `kept` from the one before.
fn fresh(kept: [F64], value: fn(Int) -> F64) -> List<F64> {
  List.filled_by(kept.size, at => {
    lingering = kept[at] * value(max(0, at - 1))
    (value(at) - lingering) / (1.0 - kept[at] * kept[at]).sqrt()
  })
}

// How much of the levels' squared error a shape takes away, at its best size and zero.
fn fit(levels: [F64], flat: [F64], shape: [F64]) -> F64 {
  mean = dot(shape, flat) / dot(flat, flat)
  centered = List.filled_by(shape.size, at => shape[at] - mean * flat[at])
  dot(levels, centered).powi(2) / dot(centered, centered)
}

fn dot(one: [F64], other: [F64]) -> F64 {
  var total = 0.0
  for at, value in one { total += value * other[at] }
  total
}
