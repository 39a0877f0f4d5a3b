// Exact amounts of money. Money that comes in is positive, and money that goes out is negative.

pub type Money = Decimal(2)

// What one line or one typed balance can hold. The limit leaves room to add up millions of them.
pub type Amount = Money where -9_999_999_999.99 <= it <= 9_999_999_999.99

pub fn format(money: Money) -> Text { money.text().with_commas() }

expect format(-1234.5) == "-1,234.50"
expect format(0) == "0.00"
