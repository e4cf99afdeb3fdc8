// The last step of cleaning, which puts every feature on a like scale. It's applied to transformed
// values, which lie between `bottom` and `top`, the transformed limits.

// What the caller chooses, for all features.
pub type Scaling = unscaled | standard | range

// What's learned for one feature.
pub type Scale = unscaled | standard(Moments) | range

// These are of the training rows' positions, from 0 to 1. In the transform's own units, they could
// be too small for a float, or fall between two of them.
pub data Moments { mean: F64, deviation: F64 }
  where deviation > 0.0 and deviation.is_finite(), "the deviation must be positive and finite",
    ((0.0 - mean) / deviation).is_finite() and ((1.0 - mean) / deviation).is_finite(),
    "the mean and deviation must scale both limits to finite numbers"

pub inline fn Scale.apply(self, y: F64, bottom: F64, top: F64) -> F64 {
  match self {
    :unscaled => y
    :standard(moments) => {
      score = (position(y, bottom, top) - moments.mean) / moments.deviation
      if bottom == top { 0.0 } else { score }
    }
    :range => position(y, bottom, top)
  }
}

// Returns the y that `apply` takes to a scaled value, apart from rounding.
pub fn Scale.undo(self, scaled: F64, bottom: F64, top: F64) -> F64 {
  match self {
    :unscaled => scaled
    :standard(moments) => at_position(scaled * moments.deviation + moments.mean, bottom, top)
    :range => at_position(scaled, bottom, top)
  }
}

// Returns how far y is along the way from bottom to top, from 0 to 1.
inline fn position(y: F64, bottom: F64, top: F64) -> F64 {
  unit = safe_unit(bottom, top)

  // Multiplying by a reciprocal would be quicker, but it could overflow, or miss 1 at the top.
  if bottom == top { 0.0 } else { (y * unit - bottom * unit) / (top * unit - bottom * unit) }
}

fn at_position(share: F64, bottom: F64, top: F64) -> F64 {
  unit = safe_unit(bottom, top)
  (bottom * unit + share * (top * unit - bottom * unit)) / unit
}

// Numbers are halved only if their distance would overflow, since halving rounds the smallest ones.
inline fn safe_unit(bottom: F64, top: F64) -> F64 {
  if (top - bottom).is_finite() { 1.0 } else { 0.5 }
}
