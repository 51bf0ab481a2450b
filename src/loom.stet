// A foot loom's equipment, and the refusal of anything that needs more.

pub const max_parts = 64  // Foot looms seldom have more than 16 shafts or pedals.

pub type PartCount = Int where 1 <= it <= max_parts
pub data Loom { shafts: PartCount, pedals: PartCount }

// How many shafts and pedals a change needs. A number is left out if the loom has that many.
pub data LoomTooSmall { shafts: Int?, pedals: Int? }

pub spec fn LoomTooSmall.is_shortage(self, loom: Loom, shafts: Int, pedals: Int) -> Bool {
  reports(@shafts, shafts, loom.shafts) and reports(@pedals, pedals, loom.pedals)
}

spec fn reports(reported: Int?, needed: Int, available: Int) -> Bool {
  if needed > available { reported is some(number) and number == needed } else { reported is none }
}

pub fn Loom.check_has(self, shafts: Int = 0, pedals: Int = 0) {
  claim fails == (shafts > @shafts or pedals > @pedals)
  claim if fails LoomTooSmall(needed) { needed.is_shortage(self, shafts, pedals) }

  if shafts <= @shafts and pedals <= @pedals { return }
  fail LoomTooSmall {
    shafts: if shafts > @shafts { shafts } else { none },
    pedals: if pedals > @pedals { pedals } else { none },
  }
}
