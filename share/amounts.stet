// Weights, money and percentages are exact decimals. A form shows the message after each `where`.
pub type Kilos = Decimal(1)
pub type Weight = Kilos where 0 < it <= 100_000, "Enter a weight from 0.1 to 100,000 kg."

pub type Pounds = Decimal(2)
pub type Price = Pounds where 0 < it <= 100_000_000, "Enter a price from 0.01 to 100,000,000."
pub type Amount = Pounds where 0 <= it <= 100_000_000, "Enter an amount from 0 to 100,000,000."

pub type Percent = Decimal(1)
pub type Portion = Percent where 0 <= it <= 100, "Enter a percentage from 0 to 100."
