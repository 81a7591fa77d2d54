// Arithmetic for vector loops, where a guard would stop a loop from being vectorized. Each caller
// has to prove that nothing wraps, so use these in lanes/ in place of the wrapping operators.

spec fn fits_a_lane(n: Int) -> Bool { i32.min_value() <= n <= i32.max_value() }

pub inline fn plus(a: i32, b: i32) -> i32 {
  proved require fits_a_lane(a + b)
  claim result == a + b

  a +% b
}

pub inline fn minus(a: i32, b: i32) -> i32 {
  proved require fits_a_lane(a - b)
  claim result == a - b

  a -% b
}

pub inline fn narrow(n: Int) -> i32 {
  proved require fits_a_lane(n)
  claim result == n

  i32.wrap(n)
}

pub inline fn plus_wide(total: Int, n: i32) -> Int {
  proved require Int.min_value() <= total + n <= Int.max_value()
  claim result == total + n

  total +% Int(n)
}

pub inline fn shifted(bits: u64, places: Int) -> u64 {
  proved require 0 <= places < 64 and bits << places <= u64.max_value()
  claim result == bits << places

  bits <<% places
}

pub inline fn unsigned(n: i32) -> u64 {
  proved require n >= 0
  claim result == n

  u64.wrap(n)
}

pub inline fn byte_of(n: i32) -> u8 {
  proved require 0 <= n < 256
  claim result == n

  u8.wrap(n)
}

// A level's bit in a set of levels.
pub inline fn bit_of(level: Int) -> i32 {
  proved require 0 <= level < 16
  claim result == 1 << level

  i32.wrap(1 << (level & 15))
}
