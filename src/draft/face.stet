// The colored cloth that a draft weaves.
part of draft

pub fn Draft.face(self) -> Face {
  // Each crossing shows the color of the yarn on top.
  claim result.size == @setup.treadling.size and every row, shown in result {
    shown.size == @setup.threading.size and every thread, color in shown {
      color == if @setup.lifts(row, thread) { @colors.warp[thread] } else { @colors.weft[row] }
    }
  }

  cloth = @setup.weave()
  List.filled_by(cloth.rows.size, row => List.filled_by(cloth.width, thread => {
    if cloth.rows[row][thread] { @colors.warp[thread] } else { @colors.weft[row] }
  }))
}
