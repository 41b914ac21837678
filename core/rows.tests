import math { pi }
import random

test "a facing is as accurate as the padding assumes, for any valid heading" (seed: u64) {
  var rng = random.new(seed)
  for limit in [1e-9, 1.0, 7.0, 1e4, 1e9] {
    headings = row(_ => limit * (2.0 * rng.float() - 1.0))
    found = facings(headings)
    for k in 0..lanes {
      expect F64(found.x[k]).is_near(headings[k].cos(), 2.0.powi(-23))
      expect F64(found.y[k]).is_near(headings[k].sin(), 2.0.powi(-23))
    }
  }
}

test "a facing is right where one quarter turn gives way to the next" {
  headings = row(k => F64(k - 8) * pi / 4.0)
  found = facings(headings)
  for k in 0..lanes {
    expect F64(found.x[k]).is_near(headings[k].cos(), 2.0.powi(-23))
    expect F64(found.y[k]).is_near(headings[k].sin(), 2.0.powi(-23))
  }
}

test "running totals are those of a plain loop" (values: [i16; lanes]) {
  totals = running_totals(row(k => Int(values[k])), 0, (a, b) => a + b)
  for k in 0..lanes { expect totals[k] == values[..k + 1].sum(value => Int(value)) }
}

test "the greatest value of each row is found in any lane" {
  at = each(0..lanes)
  [a, b, c, d] = [1, 2, 3, 4].map(n => row(k => F32(if k == at * n % lanes { -n } else { -5 - k })))
    else panic("there are four")
  expect greatest_of_each(a, b, c, d) == [-1.0, -2.0, -3.0, -4.0]
}
