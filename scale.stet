// The last step of cleaning, which puts every feature on a like scale. It's applied to transformed
// values, which lie between `bottom` and `top`, the transformed limits.

// What the caller chooses, for all features.
pub type Scaling = unscaled | range

// What's learned for one feature.
pub type Scale = unscaled | range

pub inline fn Scale.apply(self, y: F64, bottom: F64, top: F64) -> F64 {
  match self {
    :unscaled => y
    :range => position(y, bottom, top)
  }
}

// Returns how far y is along the way from bottom to top, from 0 to 1.
pub inline fn position(y: F64, bottom: F64, top: F64) -> F64 {
  unit = safe_unit(bottom, top)

  // Multiplying by a reciprocal would be quicker, but it could overflow, or miss 1 at the top.
  if bottom == top { 0.0 } else { (y * unit - bottom * unit) / (top * unit - bottom * unit) }
}

// Numbers are halved only if their distance would overflow, since halving rounds the smallest ones.
inline fn safe_unit(bottom: F64, top: F64) -> F64 {
  if (top - bottom).is_finite() { 1.0 } else { 0.5 }
}
