// How many there are of each thing, and the numbers that stand for them.

pub const bird_count = 50_000
pub const nest_count = 5_000
pub const feather_count = 10_000

// The lake is divided into square cells, which are numbered in rows from the top left.
pub const columns = 200
pub const rows = 125
pub const cell_count = columns * rows

pub type BirdId = Int where 0 <= it < bird_count
pub type NestId = Int where 0 <= it < nest_count
pub type FeatherId = Int where 0 <= it < feather_count
pub type Cell = Int where 0 <= it < cell_count
