// A piece of a cubic B-spline: a smooth curve that follows four evenly spaced values. As `t` goes
// from 0 to 1, it runs from near `b` to near `c`.
pub data Spline { a: F64, b: F64, c: F64, d: F64 }

pub fn Spline.value(self, t: F64) -> F64 {
  cubic = @d - @a + 3.0 * (@b - @c)
  square = 3.0 * (@a + @c) - 6.0 * @b
  (((cubic * t + square) * t + 3.0 * (@c - @a)) * t + @a + 4.0 * @b + @c) / 6.0
}

pub fn Spline.slope(self, t: F64) -> F64 {
  cubic = @d - @a + 3.0 * (@b - @c)
  ((cubic * t + 2.0 * (@a + @c) - 4.0 * @b) * t + @c - @a) / 2.0
}

test "a straight run of values stays straight" {
  ramp = Spline { a: 1.0, b: 3.0, c: 5.0, d: 7.0 }
  expect ramp.value(0.25) == 3.5 and ramp.slope(0.25) == 2.0
}

test "the slope is the rate at which the value changes" {
  (curve, t) = (Spline { a: 4.0, b: -1.0, c: 6.0, d: 2.0 }, each(0.0, 0.3, 1.0))
  expect curve.slope(t).is_near((curve.value(t + 1e-4) - curve.value(t - 1e-4)) / 2e-4, 1e-6)
}
