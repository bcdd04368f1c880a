// Positions on the exercise's flat map. They're whole numbers, so every test on them is exact.
import bytes { Bytes }

pub type Coordinate = Int where -1_000_000 <= it <= 1_000_000

pub data Point { x: Coordinate, y: Coordinate }
pub Point is Bytes
