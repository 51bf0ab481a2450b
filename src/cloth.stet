// The cloth as seen from its face. A "thread" is a warp thread, which runs down the cloth, and a
// "row" is one pass of the weft across it.

pub const max_length = 1_000

// A number of threads or rows.
pub type Length = Int where 1 <= it <= max_length

// The crossings along one row or down one thread. Each is true where the warp lies on top.
pub type Line = List<Bool>

pub type Cloth { pub readonly width: Length, pub readonly rows: List<Line> }
  where 1 <= rows.size <= max_length and every row in rows { row.size == width }

// An edit named a thread or a row that the cloth doesn't have.
pub data OutsideCloth {}

pub fn Cloth.new(width: Length, take rows: List<Line>) -> Cloth {
  require 1 <= rows.size <= max_length and every row in rows { row.size == width }

  Cloth { width, rows }
}

// The crossings down each thread.
pub fn Cloth.columns(self) -> List<Line> {
  claim result.size == @width
  claim every thread, column in result {
    column.size == @rows.size and every at, row in @rows { column[at] == row[thread] }
  }

  List.filled_by(@width, thread => @rows.map(row => row[thread]))
}

// Mirroring the threads swaps left and right, and mirroring the rows swaps top and bottom.
pub type Direction = threads | rows

pub spec fn Cloth.is_mirror_of(self, other: Cloth, direction: Direction) -> Bool {
  @width == other.width and @rows.size == other.rows.size and every row in 0..@rows.size {
    every thread in 0..@width {
      @rows[row][thread] == match direction {
        :threads => other.rows[row][@width - 1 - thread]
        :rows => other.rows[@rows.size - 1 - row][thread]
      }
    }
  }
}
