// Painting on the cloth, by saying which yarn lies on top or which color shows.
import ./cloth { Cloth, Length, OutsideCloth }
import ./colors { Color, Colors }

// What to put on top at one crossing.
pub type Stroke = warp | weft | color(Color)

// A block of strokes, a row at a time, with its top left corner at this row and thread.
pub data Patch { row: Size, thread: Size, width: Length, strokes: List<List<Stroke>> }
  where every line in strokes { line.size == width }

// Neither yarn at this crossing has the color that was painted there.
pub data NoSuchYarn { row: Size, thread: Size }

// ## What a painting means

pub spec fn Patch.stroke_at(self, row: Int, thread: Int) -> Stroke? {
  @strokes.get(row - @row)?.get(thread - @thread)
}

pub spec fn Patch.fits_on(self, cloth: Cloth) -> Bool {
  @row + @strokes.size <= cloth.rows.size and @thread + @width <= cloth.width
}

spec fn Patch.has_yarn_at(self, colors: Colors, row: Int, thread: Int) -> Bool {
  if @stroke_at(row, thread) is some(:color(color)) {
    colors.warp.get(thread) == color or colors.weft.get(row) == color
  } else {
    true
  }
}

pub spec fn Patch.has_yarn(self, colors: Colors) -> Bool {
  every row in 0..colors.weft.size {
    every thread in 0..colors.warp.size { @has_yarn_at(colors, row, thread) }
  }
}

// Whether this crossing lacks its yarn, and none before it in reading order does.
pub spec fn NoSuchYarn.is_first_in(self, patch: Patch, colors: Colors) -> Bool {
  not patch.has_yarn_at(colors, @row, @thread) and every row in 0..=@row {
    every thread in 0..colors.warp.size {
      if row < @row or thread < @thread { patch.has_yarn_at(colors, row, thread) }
    }
  }
}

// Whether `after` shows the patch, and is `before` wherever the patch leaves a choice.
pub spec fn Patch.leads_to(self, before: Cloth, colors: Colors, after: Cloth) -> Bool {
  after.width == before.width
    and after.rows.size == before.rows.size
    and every row in 0..after.rows.size {
      every thread in 0..after.width {
        is_warp_on_top = after.rows[row][thread]
        is_as_before = is_warp_on_top == before.rows[row][thread]
        warp = colors.warp.get(thread)
        weft = colors.weft.get(row)
        match @stroke_at(row, thread) {
          none => is_as_before
          some(:warp) => is_warp_on_top
          some(:weft) => not is_warp_on_top
          some(:color(color)) =>
            (if is_warp_on_top { warp } else { weft }) == color and (warp != weft or is_as_before)
        }
      }
    }
}

// ## Painting

pub fn Patch.painted_on(self, cloth: Cloth, colors: Colors) -> Cloth {
  proved require colors.warp.size == cloth.width and colors.weft.size == cloth.rows.size

  claim (fails OutsideCloth) == not @fits_on(cloth)
  claim succeeds == (@fits_on(cloth) and @has_yarn(colors))
  claim if fails NoSuchYarn(missing) { missing.is_first_in(self, colors) }
  claim if succeeds { @leads_to(cloth, colors, result) }

  bottom = @row + @strokes.size
  right = @thread + @width
  if bottom > cloth.rows.size or right > cloth.width { fail OutsideCloth {} }
  @check_has_yarn(colors)

  Cloth(cloth.width, List.filled_by(cloth.rows.size, row => {
    line = cloth.rows[row]
    if row < @row or row >= bottom { return line }
    strokes = @strokes[row - @row]
    List.filled_by(cloth.width, thread => {
      if thread < @thread or thread >= right { return line[thread] }
      match strokes[thread - @thread] {
        :warp => true
        :weft => false
        :color(_) if colors.warp[thread] == colors.weft[row] => line[thread]
        :color(color) => colors.warp[thread] == color
      }
    })
  }))
}

fn Patch.check_has_yarn(self, colors: Colors) {
  proved require @row + @strokes.size <= colors.weft.size and @thread + @width <= colors.warp.size

  claim succeeds == @has_yarn(colors)
  claim if fails NoSuchYarn(missing) { missing.is_first_in(self, colors) }

  for row in @row..@row + @strokes.size {
    for thread in @thread..@thread + @width {
      :color(color) = @strokes[row - @row][thread - @thread] else continue
      if color != colors.warp[thread] and color != colors.weft[row] {
        fail NoSuchYarn { row, thread }
      }
    }
  }
}
