import ./network { Bore }

fn cost_for(price: F64, length: F64) -> Money? {
  sold = Product { name: "Any", bore: Bore { diameter: 1000.0, roughness: 1.0 }, price }
  cost_of(Pipe("P", 0, 1, length, sold.bore), sold)
}

test cost_for {
  3.85, 268.9            => 1035.27  // 1035.265, which floats make 1035.2649999999999
  3.85, 268.8999         => 1035.26
  0.005, 1.0             => 0.01
  0.004999, 1.0          => 0
  0.0, 268.9             => 0
  0.333333333333, 3000.0 => 1000
  8e9, 0.001             => 8_000_000
  1e10, 1.0              => none
  1.0, 1e10              => none
  8e9, 8e9               => none
}

test "a cost is exact for any price in cents and any length in decimetres" (
  cents: u32,
  decimetres: u16,
) {
  tenths_of_cents = Int(cents) * (Int(decimetres) + 1)
  expect cost_for(F64(cents) / 100.0, F64(Int(decimetres) + 1) / 10.0)
    == Money.units((tenths_of_cents + 5) / 10)
}
