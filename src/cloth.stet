// The cloth as seen from its face. A "thread" is a warp thread, which runs down the cloth, and a
// "row" is one pass of the weft across it.

pub const max_length = 1_000

// A number of threads or rows.
pub type Length = Int where 1 <= it <= max_length

// The crossings along one row or down one thread. Each is true where the warp lies on top.
pub type Line = List<Bool>

pub type Cloth { pub readonly width: Length, pub readonly rows: List<Line> }
  where 1 <= rows.size <= max_length and every row in rows { row.size == width }

// An edit named a thread or a row that the cloth doesn't have.
pub data OutsideCloth {}

pub fn Cloth.new(width: Length, take rows: List<Line>) -> Cloth {
  require 1 <= rows.size <= max_length and every row in rows { row.size == width }

  Cloth { width, rows }
}
