// The last step of cleaning, which puts every feature on a like scale. It's applied to transformed
// values, which lie between `bottom` and `top`, the transformed limits.

// What the caller chooses, for all features.
pub type Scaling = unscaled | standard | range

// What's learned for one feature.
pub type Scale = unscaled | standard(Moments) | range

// These are of the training rows' positions, from 0 to 1. In the transform's own units, they could
// be too small for a float, or fall between two of them.
pub data Moments { mean: F64, deviation: F64 }
  where deviation > 0.0 and deviation.is_finite(), "the deviation must be positive and finite",
    ((0.0 - mean) / deviation).is_finite() and ((1.0 - mean) / deviation).is_finite(),
    "the mean and deviation must scale both limits to finite numbers"

pub spec fn Scale.scaling(self) -> Scaling {
  match self {
    :unscaled => :unscaled
    :standard(_) => :standard
    :range => :range
  }
}

pub inline fn Scale.apply(self, y: F64, bottom: F64, top: F64) -> F64 {
  match self {
    :unscaled => y
    :standard(moments) => {
      score = (position(y, bottom, top) - moments.mean) / moments.deviation
      if bottom == top { 0.0 } else { score }
    }
    :range => position(y, bottom, top)
  }
}

// Returns the y that `apply` takes to a scaled value, apart from rounding.
pub fn Scale.undo(self, scaled: F64, bottom: F64, top: F64) -> F64 {
  match self {
    :unscaled => scaled
    :standard(moments) => at_position(scaled * moments.deviation + moments.mean, bottom, top)
    :range => at_position(scaled, bottom, top)
  }
}

// Returns how far y is along the way from bottom to top, from 0 to 1.
inline fn position(y: F64, bottom: F64, top: F64) -> F64 {
  unit = safe_unit(bottom, top)

  // Multiplying by a reciprocal would be quicker, but it could overflow, or miss 1 at the top.
  if bottom == top { 0.0 } else { (y * unit - bottom * unit) / (top * unit - bottom * unit) }
}

fn at_position(share: F64, bottom: F64, top: F64) -> F64 {
  unit = safe_unit(bottom, top)
  (bottom * unit + share * (top * unit - bottom * unit)) / unit
}

// Numbers are halved only if their distance would overflow, since halving rounds the smallest ones.
inline fn safe_unit(bottom: F64, top: F64) -> F64 {
  if (top - bottom).is_finite() { 1.0 } else { 0.5 }
}

pub proof fn keeps_order(scale: Scale, a: F64, b: F64, bottom: F64, top: F64) {
  require bottom.is_finite(), top.is_finite(), bottom <= a <= b <= top

  claim scale.apply(a, bottom, top) <= scale.apply(b, bottom, top)
  claim scale.apply(a, bottom, top).is_finite()

  positions_keep_order(a, b, bottom, top)
  if scale is :standard(moments) {
    scores_keep_order(moments, position(a, bottom, top), position(b, bottom, top))
  }
}

pub proof fn undoing_keeps_order(scale: Scale, a: F64, b: F64, bottom: F64, top: F64) {
  require bottom.is_finite(), top.is_finite(), bottom < top, a <= b

  claim scale.undo(a, bottom, top) <= scale.undo(b, bottom, top)

  match scale {
    :unscaled => {}
    :standard(moments) => {
      (mean, deviation) = (moments.mean, moments.deviation)
      lines_rise(a, b, deviation, mean)
      shares_keep_order(a * deviation + mean, b * deviation + mean, bottom, top)
    }
    :range => shares_keep_order(a, b, bottom, top)
  }
}

proof fn shares_keep_order(a: F64, b: F64, bottom: F64, top: F64) {
  require bottom.is_finite(), top.is_finite(), bottom < top, a <= b

  claim at_position(a, bottom, top) <= at_position(b, bottom, top)

  span_is_safe(bottom, top)
  unit = safe_unit(bottom, top)
  lines_rise(a, b, top * unit - bottom * unit, bottom * unit)
}

proof fn lines_rise(a: F64, b: F64, slope: F64, start: F64) {
  require a <= b, 0.0 < slope <= F64.max_value(), start.is_finite()

  claim a * slope + start <= b * slope + start
  claim start + a * slope <= start + b * slope

  prove a * slope <= b * slope
}

pub proof fn range_is_exact(bottom: F64, top: F64) {
  require bottom.is_finite(), top.is_finite(), bottom < top

  claim Scale.range.apply(bottom, bottom, top) == 0.0 and Scale.range.apply(top, bottom, top) == 1.0

  span_is_safe(bottom, top)
  unit = safe_unit(bottom, top)
  quotients_keep_order(0.0, 0.0, top * unit - bottom * unit)
}

proof fn positions_keep_order(a: F64, b: F64, bottom: F64, top: F64) {
  require bottom.is_finite(), top.is_finite(), bottom <= a <= b <= top

  claim 0.0 <= position(a, bottom, top) <= position(b, bottom, top) <= 1.0

  if bottom < top {
    span_is_safe(bottom, top)
    unit = safe_unit(bottom, top)
    prove bottom * unit <= a * unit <= b * unit <= top * unit
    (from, to) = (bottom * unit, top * unit)
    prove 0.0 <= a * unit - from <= b * unit - from <= to - from
    quotients_keep_order(a * unit - from, b * unit - from, to - from)
  }
}

proof fn span_is_safe(bottom: F64, top: F64) {
  require bottom.is_finite(), top.is_finite(), bottom < top

  spec unit = safe_unit(bottom, top)

  claim (bottom * unit).is_finite() and (top * unit).is_finite()
  claim 0.0 < top * unit - bottom * unit <= F64.max_value()

  (least, most) = (F64.min_value(), F64.max_value())
  if (top - bottom).is_finite() {
    prove top * 1.0 - bottom * 1.0 == top - bottom > 0.0
  } else {
    // The limits are then far from 0, on each side of it.
    prove if top <= 1.0 { top - bottom <= 1.0 - bottom <= 1.0 - least }
    prove if bottom >= -1.0 { top - bottom <= top - -1.0 <= most - -1.0 }
    halves_keep_order(1.0, top)
    halves_keep_order(top, most)
    halves_keep_order(least, bottom)
    halves_keep_order(bottom, -1.0)
    halves_fit(bottom * 0.5, top * 0.5)
  }
}

proof fn halves_keep_order(a: F64, b: F64) {
  require a <= b

  claim a * 0.5 <= b * 0.5
}

proof fn halves_fit(bottom: F64, top: F64) {
  spec half = 8.988465674311579e307

  require -half <= bottom < top <= half

  claim 0.0 < top - bottom <= F64.max_value()

  prove top - bottom <= half - bottom <= half - -half
}

proof fn quotients_keep_order(a: F64, b: F64, span: F64) {
  require 0.0 <= a <= b <= span, 0.0 < span <= F64.max_value()

  claim span / span == 1.0
  claim 0.0 / span == 0.0
  claim 0.0 <= a / span <= b / span <= span / span
}

proof fn scores_keep_order(moments: Moments, a: F64, b: F64) {
  require 0.0 <= a <= b <= 1.0

  spec (mean, deviation) = (moments.mean, moments.deviation)

  claim (0.0 - mean) / deviation
    <= (a - mean) / deviation
    <= (b - mean) / deviation
    <= (1.0 - mean) / deviation

  prove mean.is_finite()
  prove 0.0 - mean <= a - mean <= b - mean <= 1.0 - mean
}
