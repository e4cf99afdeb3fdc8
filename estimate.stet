// Estimates the sample skew that a transform would leave, in single precision and with a rough
// logarithm. Each estimate has a bound on its error, so a caller can tell when it has to work the
// sample skew out in full. Nothing here says anything of the true skew.

import cpu/simd512
import ./sample { Sample }

// The sample skew is within `error` of `skew`.
pub data Estimate { skew: F64, error: F64 }

pub fn Estimate.least_size(self) -> F64 { @skew.abs() - @error }
pub fn Estimate.most_size(self) -> F64 { @skew.abs() + @error }

// Past these, scaling a distance or adding a shift to it could leave the range of normal floats.
pub const widest_span = 1e200
const smallest_shift = 1e-30

// How far a value can be off after each curve, by rounding and by `rough_log2`.
const distance_error = 2e-7
const log_error = 5e-5

// What rounding in the sums can do to a skew, for each 1 + |skew|. A lane adds up `block_size / 16`
// terms in single precision, so each sum is off by at most 1.3e-6 of its terms' sizes. No value of
// 4,096 is over 91 standard deviations from another, which limits the effect to 300 times that.
const block_size = 256
const sum_error = 4e-4

// How far each value is from one limit, as a share of the span to the other. Skew doesn't depend on
// the scale. Both lists are padded to whole vectors, with weights of 0.
pub type Distances {
  shares: List<F32>,
  weights: List<F32>,
  median: F32,
  span: F64,
  coarseness: F64,
}

// Returns none if the limits are too close or too far apart for an estimate.
pub simd fn Distances.of(sample: Sample, median: F64, from: F64, to: F64) -> Distances? {
  claim if result is not none { (to - from).abs() <= widest_span }

  simd512.enable()
  span = (to - from).abs()
  if not (1.0 / widest_span <= span <= widest_span) { return none }
  scale = 1.0 / span
  size = sample.values.size.round_up(16)
  var shares = List<F32>(), weights = List<F32>()
  shares.reserve_exact(size)
  weights.reserve_exact(size)
  for x in sample.values { shares.push(F32((x - from).abs() * scale)) }
  weights.extend(sample.weights)
  shares.grow_to(size, 0.0)
  weights.grow_to(size, 0.0)

  // The sample skew has errors of its own, where the values are large beside their span.
  coarseness = 1e-15 * max(from.abs(), to.abs()) * scale
  Distances { shares, weights, median: F32((median - from).abs() * scale), span, coarseness }
}

pub simd fn Distances.skew(self) -> Estimate? { @skew_after(x => x, distance_error + @coarseness) }

pub simd fn Distances.skew_of_roots(self) -> Estimate? {
  @skew_after(x => x.sqrt(), distance_error)
}

pub simd fn Distances.skew_of_logs(self, shift: F64) -> Estimate? {
  if shift / @span < smallest_shift { return none }
  share = F32(shift / @span)
  @skew_after(x => rough_log2(x + share), log_error)
}

// Returns none if the values hardly vary, beside the error in each.
inline fn Distances.skew_after(self, curve: fn(F32) -> F32, value_error: F64) -> Estimate? {
  simd512.enable()

  // The powers are taken about the median, which is near the mean, so that little cancels below.
  center = curve(@median)
  var totals = [[0.0; 8]; 4]
  for start in 0..@shares.size by block_size {
    end = min(start + block_size, @shares.size)
    (shares, weights) = (@shares[start..end], @weights[start..end])
    var sums = [[F32(0); 16]; 4]
    for row in 0..shares.size / 16 {
      for k in 0..16 {
        (y, weight) = (curve(shares[row * 16 + k]) - center, weights[row * 16 + k])
        sums[0][k] += weight
        sums[1][k] += weight * y
        sums[2][k] += weight * y * y
        sums[3][k] = (weight * y * y).mul_add(y, sums[3][k])
      }
    }

    for power in 0..4 {
      for k in 0..8 {
        totals[power][k] += F64(sums[power][k]) + F64(sums[power][k + 8])
      }
    }
  }

  each_weight = 1.0 / total(totals[0])
  mean = total(totals[1]) * each_weight
  mean_square = total(totals[2]) * each_weight
  mean_cube = total(totals[3]) * each_weight
  variance = mean_square - mean * mean
  deviation = variance.sqrt()
  if not (deviation > 100.0 * value_error and mean_square <= 2.5 * variance) { return none }

  // Moving each value by up to e moves the skew by about (6 + 3 * |skew|) * e / deviation at most.
  skew = (mean_cube - 3.0 * mean * mean_square + 2.0 * mean.powi(3)) / (variance * deviation)
  Estimate { skew, error: (1.0 + skew.abs()) * (sum_error + 8.0 * value_error / deviation) }
}

inline fn total(lanes: [F64; 8]) -> F64 {
  ((lanes[0] + lanes[4]) + (lanes[2] + lanes[6])) + ((lanes[1] + lanes[5]) + (lanes[3] + lanes[7]))
}

// Returns log2(x) + 127, for a positive, normal x. The polynomial is a Chebyshev fit from 1 to 2.
inline fn rough_log2(x: F32) -> F32 {
  m = F32.from_bits((x.bits() & 0x007f_ffff) | 0x3f80_0000)
  F32(i32(x.bits() >> 23))
    + m
      .mul_add(0.043004958, -0.40251339)
      .mul_add(m, 1.5894743)
      .mul_add(m, -3.4898786)
      .mul_add(m, 5.0478554)
      .mul_add(m, -2.7879262)
}

test "the rough logarithm leaves room in its bound for the rounding around it" {
  for step in 0..4000 {
    for power in [-100, -1, 0, 1] {
      x = F32((1.0 + F64(step) / 4000.0).ldexp(power))
      expect (F64(rough_log2(x)) - 127.0 - F64(x).log2()).abs() < log_error - 2e-5
    }
  }
}
