// These tests call the real C library, except where they set its answer.

test "C computes the powers" {
  expect raise([0.0, 1.0, 4.0, 9.0], 1.5) == [0.0, 1.0, 8.0, 27.0]
  expect raise([4.0], -2.0) == [0.0625]
  expect raise([140.0], 0.0) == [1.0]
  expect raise([], 2.0) == []
}

test "a right answer is never refused, however large or small" (
  digits: u16,
  scale: i8,
  tenths: i8,
) {
  base = (F64(digits) + 1.0) * 10.0.powi(Int(scale) / 8)
  expect raise([base], F64(tenths) / 10.0) succeeds
}

test "a power that's too small for a float is accepted" {
  expect raise([1e-200], 2.0) == [0.0]
  expect raise([1e-160], 2.0) succeeds
}

test "a right answer is accepted all the way down to zero" {
  bases = List.filled_by(20_000, i => 10.0.pow(-153.0 - F64(i) / 2000.0))
  expect raise(bases, 2.0) succeeds
  expect raise([1e-300], 1e308) == [0.0]
}

test "a power that's too large for a float is refused" {
  expect raise([2.0, 1e200], 2.0) fails :not_finite(_, _)
}

test "an answer that isn't finite is refused" {
  Glibc.pow.answer_next([9.0, each(F64.nan(), F64.infinity(), -F64.infinity())])
  expect raise([3.0, 4.0], 2.0) fails :not_finite(_, _)
}

test "a wrong answer is refused, even if it's close" {
  Glibc.pow.answer_next([9.0, each(-16.0, 0.0, 1e-310, 8.0, 16.000001)])
  expect raise([3.0, 4.0], 2.0) fails :implausible(_, _, _)
}

test "an answer may be out by one part in ten billion either way, and no more" {
  sign = each(1.0, -1.0)
  Glibc.pow.answer_next([16.0 * (1.0 + sign * 0.9e-10)])
  expect raise([4.0], 2.0) succeeds
  Glibc.pow.answer_next([16.0 * (1.0 + sign * 1.1e-10)])
  expect raise([4.0], 2.0) fails :implausible(_, _, _)
}

test "the only power of zero is zero" {
  Glibc.pow.answer_next([each(1.0, 1e-310)])
  expect raise([0.0], 2.0) fails :implausible(_, _, _)
}

test "a missing answer is refused" {
  Glibc.pow.answer_next([9.0])
  expect raise([3.0, 4.0], 2.0) fails :miscounted(2, 1)
}

test "C is blamed for an answer that isn't finite, unless the power is too large for a float" {
  expect PowerError.not_finite(each(0.0, 1e-200, 4.0, 1.3e154), 2.0).is_wrong_answer()
  expect not PowerError.not_finite(each(1.4e154, F64.infinity(), F64.nan()), 2.0).is_wrong_answer()
  expect not PowerError.not_finite(1e-200, -2.0).is_wrong_answer()
}
