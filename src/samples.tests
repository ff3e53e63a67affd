// Networks for other modules' tests.
import ./network { Network }
import ./village { Village }

pub const hazen_williams = "friction factor=10.67 flow=1.852 diameter=4.87 roughness=1.852"

// With this formula, a pipe of 1000 mm and a roughness of 1 loses its length times the square of
// its flow in litres a second, so answers can be worked out by hand.
pub const square_law = "friction factor=1e6 flow=2 diameter=5 roughness=0"
pub const unit_bore = "diameter=1000 roughness=1"

pub fn network_of(formula: Str, lines: Str) -> Network {
  Village.read("{formula}\n{lines}").network
}

pub fn are_near(actual: [F64], expected: [F64], tolerance: F64) -> Bool {
  if actual.size != expected.size { return false }
  for i, value in actual {
    if not value.is_near(expected[i], tolerance) { return false }
  }

  true
}
