// A price is the error that a byte has to save to be worth spending. Prices come from a ladder with
// 256 rungs to each doubling, so that they can be counted and bisected whatever the unit of error.

import ./menu { Menu }

pub const rungs_per_doubling = 256

// A rung is the top of a positive float's bits: its exponent, and 8 bits of its fraction.
pub const dropped_bits = 44
pub const top_rung = (1 << (64 - dropped_bits)) - 1

pub type Rung = Int where 0 <= it <= top_rung

// There's a rung for each of `count` pieces, and none is above `top`.
pub spec fn are_rungs(rungs: [Int], count: Int, top: Int) -> Bool {
  rungs.size == count and every rung in rungs { 0 <= rung <= top }
}

// The highest rung that isn't above this price.
pub fn rung_of(price: F64) -> Int { Int(price.bits() >> dropped_bits) }

// Rung 0 is a price of 0.
pub fn at(rung: Int) -> F64 { F64.from_bits(u64(rung) << dropped_bits) }

// The rung that's this share of the way from one to another.
pub fn between(from: Rung, to: Rung, share: F64) -> Rung {
  (F64(from) + share * F64(to - from)).round().to_int_clamped(0, top_rung)
}

// The common rung, and each piece's. No piece's is below the common one.
pub data Prices { common: Int, rungs: List<Int> }

// There's a price for each piece, and none is above the rung `top`.
pub spec fn Prices.fit(self, menu: Menu, top: Int) -> Bool {
  0 <= @common <= top and are_rungs(@rungs, menu.piece_count(), top)
}

pub fn Prices.uniform(rung: Int, piece_count: Size) -> Prices {
  Prices { common: rung, rungs: List.filled(piece_count, rung) }
}

expect at(0) == 0.0 and at(rung_of(3.0)) == 3.0
expect at(rung_of(3.0) + rungs_per_doubling) == 6.0
expect 0.0996 < at(rung_of(0.1)) <= 0.1
