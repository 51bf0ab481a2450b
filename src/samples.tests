// Cloths and setups for the other tests.
import random
import ./cloth { Cloth, max_length }
import ./colors { Color }
import ./loom { Loom, max_parts }
import ./setup { Setup, plain_weave }

// Reads a picture such as "#. .#", which has a word for each row.
pub fn cloth_of(picture: Str) -> Cloth {
  rows = picture.words().map(word => word.bytes.map(byte => byte == '#'))
  Cloth(rows[0].size, rows)
}

// What `new NAME 4 4 4 2` sets up.
pub const plain_setup: Setup = plain_weave(Loom { shafts: 4, pedals: 4 }, 4, 2)

// Weaves "##..##.. .##..##. ..##..## #..##..#".
pub fn twill(loom: Loom) -> Setup {
  var setup =
    plain_weave(loom, 8, 4).with_threading([0, 1, 2, 3, 0, 1, 2, 3]).with_treadling([0, 1, 2, 3])
  for pedal in 0..4 { setup = setup.with_ties(pedal, [pedal, (pedal + 1) % 4]) }
  setup
}

// These are small enough to try every threading of.
pub const small_loom = Loom { shafts: 3, pedals: 3 }
pub type SmallPart = Int where 0 <= it <= 2
pub data SmallSetup { threading: [SmallPart; 5], tie_up: [[Bool; 3]; 3], treadling: [SmallPart; 4] }

pub fn SmallSetup.build(self) -> Setup {
  Setup(
    small_loom,
    @threading.map(part => Size(part)),
    @tie_up.map(ties => copy ties[..]),
    @treadling.map(part => Size(part)),
  )
}

// Every way to put that many threads or rows on that many shafts or pedals.
pub fn all_sequences(length: Size, parts: Size) -> List<List<Size>> {
  List.filled_by(
    parts.pow(length),
    code => List.filled_by(length, at => Size(code / parts.pow(at) % parts)),
  )
}

// A shaft moves as one, so no row can have one of its threads up and another down.
pub fn threading_can_weave(threading: [Size], cloth: Cloth) -> Bool {
  for row in cloth.rows {
    var is_up = Map<Size, Bool>()
    for thread, shaft in threading {
      if is_up.get_or_insert(shaft, row[thread]) != row[thread] { return false }
    }
  }

  true
}

pub fn differences<T: Equal>(a: [T], b: [T]) -> Int {
  List.filled_by(a.size, at => a[at] != b[at]).count(differs => differs)
}

// The fewest threads to move so that three shafts weave the cloth, found by trying every threading.
pub fn fewest_moves(cloth: Cloth, from: [Size]) -> Int? {
  possible =
    all_sequences(cloth.width, 3).filter(threading => threading_can_weave(threading, cloth))
  possible.map(threading => differences(threading, from)).min()
}

pub const largest_loom = Loom { shafts: max_parts, pedals: max_parts }

// The largest cloth on the largest loom, with random ties. Each shaft has 15 or 16 threads and each
// pedal as many rows, in a random order.
pub fn largest_setup(edit rng: random.Rng) -> Setup {
  tie_up = List.filled_by(max_parts, _ => List.filled_by(max_parts, _ => rng.chance(0.5)))
  Setup(largest_loom, shuffled(edit rng), tie_up, shuffled(edit rng))
}

fn shuffled(edit rng: random.Rng) -> List<Size> {
  var parts = List.filled_by(max_length, at => Size(at % max_parts))
  rng.shuffle(edit parts)
  parts
}

pub fn random_colors(edit rng: random.Rng, length: Int) -> List<Color> {
  List.filled_by(length, _ => Color(u8(Int('a') + rng.below(26))))
}
