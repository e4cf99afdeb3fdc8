// A natural logarithm that vectorizes, and that never puts two numbers out of order.
//
// An ordinary logarithm promises only a small error, which would let it swap two neighboring
// floats. This one is made of steps that each keep their order when they're rounded.

const ln_2 = 0.6931471805599453
const fraction_bits: u64 = 0x000f_ffff_ffff_ffff
const bits_of_one_half: u64 = 0x3fe0_0000_0000_0000

// Returns the logarithm of a finite x that's at least F64.smallest_normal(). The error is under
// 1e-15, or 1e-15 of the result if that's more.
pub inline fn ln(x: F64) -> F64 { (exponent(x) - halvings(fraction(x))) * ln_2 }

// These split x into fraction * 2^exponent, with the fraction from 0.5 up to 1.
inline fn exponent(x: F64) -> F64 { F64(i32(x.bits() >> 52) - 1022) }
inline fn fraction(x: F64) -> F64 { F64.from_bits((x.bits() & fraction_bits) | bits_of_one_half) }

// Returns -log2(m), for m from 0.5 to 1.
inline fn halvings(m: F64) -> F64 {
  s = (1.0 - m) / (1.0 + m)
  estimate = s * series(s * s)

  // If rounding took this past 1, a power of two could come out below the float before it.
  if estimate > 1.0 { 1.0 } else { estimate }
}

// A Chebyshev fit of 2 * atanh(s) / (s * ln 2), where q = s * s is from 0 to 1/9. Every coefficient
// has to be positive, so that each step grows with q.
inline fn series(q: F64) -> F64 {
  q
    .mul_add(0.2565221979515153, 0.14254965360722935)
    .mul_add(q, 0.19608109023253079)
    .mul_add(q, 0.2216509953409951)
    .mul_add(q, 0.26232321663323)
    .mul_add(q, 0.32059844553352324)
    .mul_add(q, 0.41219859090498345)
    .mul_add(q, 0.5770780162875998)
    .mul_add(q, 0.9617966939262051)
    .mul_add(q, 2.8853900817779268)
}

pub proof fn ln_keeps_order(a: F64, b: F64) {
  require 0.0 < a <= b

  claim ln(a) <= ln(b)

  // Either b has the larger exponent, or they share one and b's fraction is no smaller.
  prove a.bits() <= b.bits()

  halvings_fall(fraction(a), fraction(a))
  halvings_fall(fraction(b), fraction(b))
  if (a.bits() >> 52) == (b.bits() >> 52) { halvings_fall(fraction(a), fraction(b)) }

  parts_keep_order(exponent(a), halvings(fraction(a)), exponent(b), halvings(fraction(b)))
}

pub proof fn ln_is_finite(x: F64) {
  claim ln(x).is_finite()

  halvings_fall(fraction(x), fraction(x))
}

proof fn halvings_fall(a: F64, b: F64) {
  require 0.5 <= a <= b <= 1.0

  claim 0.0 <= halvings(b) <= halvings(a) <= 1.0

  larger = (1.0 - a) / (1.0 + a)
  smaller = (1.0 - b) / (1.0 + b)
  prove 0.0 <= smaller <= larger <= 0.5
  series_rises(smaller * smaller, larger * larger)
  products_rise(smaller, larger, series(smaller * smaller), series(larger * larger))
}

proof fn series_rises(a: F64, b: F64) {
  require 0.0 <= a <= b <= 1.0

  claim 0.0 <= series(a) <= series(b) <= 10.0
}

proof fn products_rise(a: F64, b: F64, c: F64, d: F64) {
  require 0.0 <= a <= b <= 1.0, 0.0 <= c <= d <= 10.0

  claim 0.0 <= a * c <= b * d
}

proof fn parts_keep_order(whole_a: F64, part_a: F64, whole_b: F64, part_b: F64) {
  require -1022.0 <= whole_a <= 3073.0, -1022.0 <= whole_b <= 3073.0
  require 0.0 <= part_a <= 1.0, 0.0 <= part_b <= 1.0
  require whole_a <= whole_b - 1.0 or (whole_a == whole_b and part_a >= part_b)

  claim (whole_a - part_a) * ln_2 <= (whole_b - part_b) * ln_2

  prove whole_b - 1.0 <= whole_b - part_b
}
