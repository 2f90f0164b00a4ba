// Exact amounts of money, in the order's one currency.

pub module

// This keeps an amount within the 15 digits that every JSON reader takes without rounding.
pub const max_amount: Amount = 9_999_999_999_999.99

// A sum or a difference, which may be out of Money's range.
pub type Amount = Decimal(2)
pub type Money = Amount where 0 <= it <= max_amount

pub data TooLarge {}

pub TooLarge is Shown {
  fn text(self) -> LogLine { "the order costs more than {max_amount}" }
}

pub fn add(a: Money, b: Money) -> Money fails TooLarge {
  claim fails == (a + b > max_amount)
  claim if succeeds { result == a + b }

  Money.of(a + b) else fail TooLarge {}
}

pub fn times(price: Money, quantity: u32) -> Money fails TooLarge {
  claim fails == (price * quantity > max_amount)
  claim if succeeds { result == price * quantity }

  cents = price.units.checked_mul(quantity) else fail TooLarge {}
  Money.of(Amount.units(cents)) else fail TooLarge {}
}

expect times(19.99, 3) == 59.97
expect times(max_amount, u32.max_value()) fails TooLarge {}
expect add(9_999_999_999_999.98, 0.01) == max_amount
expect add(max_amount, 0.01) fails TooLarge {}
