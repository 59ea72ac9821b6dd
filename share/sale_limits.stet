// How many sales one lot can have, and what they can come to. A withdrawn one doesn't count.
import ./amounts { Pounds }

pub const max_sales = 100
pub const max_takings: Pounds = 100_000_000
