// What a replacement costs, and whether a budget covers it.
import ./network { Pipe, Product }

pub type Money = Decimal(2)
pub type Budget = Money where it >= 0

// A price or a length, in the digits that the file gave for it.
type Billionths = Decimal(9)

// The cost of this replacement is too large to count.
pub data ExtremeCost { pipe: Text, product: Text }

// This multiplies decimals, since a product of floats can fall just short of a half cent.
pub fn cost_of(pipe: Pipe, product: Product) -> Money? {
  claim if result is some(cost) { is_cost(pipe, product, cost) and cost >= 0 }

  price = try Billionths.from_float(product.price, :half_up)
  length = try Billionths.from_float(pipe.length, :half_up)
  if price < 0 or length < 0 { panic("a price or a length is never negative") }
  Money.units(try price.units.mul_div(length.units, 10_000_000_000_000_000, :half_up))
}

// The cost is the price times the length, to the nearest cent, and a half cent goes up.
pub spec fn is_cost(pipe: Pipe, product: Product, cost: Money) -> Bool {
  some(price) = Billionths.from_float(product.price, :half_up) else return false
  some(length) = Billionths.from_float(pipe.length, :half_up) else return false
  cent = 10.power(16)
  -cent < 2 * (cost.units * cent - price.units * length.units) <= cent
}

pub fn is_within(budget: Money?, cents: i128) -> Bool {
  if budget is some(limit) { cents <= limit.units } else { true }
}
