// Closing an area after rain.

// Millimetres of rain. The wettest day on record anywhere had 1,825.
pub type Depth = Decimal(2) where 0 <= it <= 10_000
