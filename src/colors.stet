// The colors of a cloth's yarn.
import ./cloth { Direction, Length, OutsideCloth, max_length }
import ./repeat { carry_on, tile }
import ./setup { Setup }

// A color is the letter that weavers type for it.
pub type Color = u8 where 'a' <= it <= 'z'

pub const natural: Color = 'n'

// The color of each thread, or of each row.
pub type ColorOrder = List<Color> where 1 <= it.size <= max_length

// How many of the threads that both warps have are in different colors.
pub spec fn replacements(from: [Color], to: [Color]) -> Int {
  range_list(0, min(from.size, to.size)).count(at => from.get(at) != to.get(at))
}

pub data Colors { warp: ColorOrder, weft: ColorOrder }

pub fn Colors.natural_for(setup: Setup) -> Colors {
  Colors {
    warp: List.filled(setup.threading.size, natural),
    weft: List.filled(setup.treadling.size, natural),
  }
}

pub fn Colors.are_natural(self) -> Bool { (@warp + @weft).all(color => color == natural) }

// The color that shows at each crossing, a row at a time.
pub type Face = List<List<Color>>

pub spec fn is_mirrored_face(after: Face, before: Face, direction: Direction) -> Bool {
  after.size == before.size and every at, row in after {
    match direction {
      :threads => row == before[at].reversed()
      :rows => row == before[before.size - 1 - at]
    }
  }
}

// How many threads and rows have one color.
pub data YarnCount { color: Color, threads: Size, rows: Size }

// The yarn to prepare, in alphabetical order.
pub fn Colors.yarn_counts(self) -> List<YarnCount> {
  claim every color in @warp + @weft { result.any(yarn => yarn.color == color) }
  claim every later, yarn in result {
    every earlier in 0..later { result[earlier].color < yarn.color }
  }

  claim every yarn in result {
    yarn.threads + yarn.rows > 0
      and yarn.threads == @warp.count(color => color == yarn.color)
      and yarn.rows == @weft.count(color => color == yarn.color)
  }

  Set.of(@warp + @weft).keys().sorted().map(color => YarnCount {
    color,
    threads: @warp.count(each => each == color),
    rows: @weft.count(each => each == color),
  })
}

// Repeats the pattern from the first thread or row to the cloth's edge.
pub fn Colors.striped(self, direction: Direction, pattern: ColorOrder) -> Colors {
  @with_order(direction, tile(pattern, @order_of(direction).size))
}

// One color for the threads or rows from `first` to `last`, with both of those included.
pub data Dye { first: Size, last: Size, color: Color } where first <= last

pub fn Colors.dyed(self, direction: Direction, dye: Dye) -> Colors {
  order = @order_of(direction)
  if dye.last >= order.size { fail OutsideCloth {} }
  @with_order(direction, List.filled_by(order.size, at => {
    if dye.first <= at <= dye.last { dye.color } else { order[at] }
  }))
}

// Continues or cuts the colors of just the threads, or of just the rows.
pub fn Colors.with_length(self, direction: Direction, length: Length) -> Colors {
  @with_order(direction, carry_on(@order_of(direction), length))
}

pub fn Colors.resized(self, threads: Length, rows: Length) -> Colors {
  Colors { warp: carry_on(@warp, threads), weft: carry_on(@weft, rows) }
}

pub fn Colors.mirrored(self, direction: Direction) -> Colors {
  @with_order(direction, @order_of(direction).reversed())
}

fn Colors.order_of(self, direction: Direction) -> read ColorOrder {
  match direction {
    :threads => @warp
    :rows => @weft
  }
}

fn Colors.with_order(self, direction: Direction, take order: ColorOrder) -> Colors {
  match direction {
    :threads => Colors { ..self, warp: order }
    :rows => Colors { ..self, weft: order }
  }
}
