// Fills out any list by repeating it, whether it's of shafts, pedals or colors. repeat_spec.stet
// says what these have to do.
import ./cloth { Length }
import ./proofs/repeat { shortest_repeat_continues }
import ./repeat_spec { has_repeat, is_continuation_of }

// The pattern over and over, up to that length.
pub fn tile<T: Copy>(pattern: [T], length: Length) -> List<T> {
  proved require pattern.size > 0

  List.filled_by(length, at => pattern[at % pattern.size])
}

// Cuts the order down to that length, or carries its own repeat on from wherever it stopped.
pub fn carry_on<T: Copy + Equal>(order: [T], length: Length) -> List<T> {
  proved require order.size > 0

  claim is_continuation_of(result, order, length)

  span = shortest_span(order)
  after = tile(order[..span], length)
  proof shortest_repeat_continues(after, order, span)
  after
}

// The length of the shortest repeat that's there twice in full, or else of the whole order.
fn shortest_span<T: Equal>(order: [T]) -> Size {
  proved require order.size > 0

  claim has_repeat(order, result) and (result <= order.size / 2 or result == order.size)
  claim every span in 1..=order.size / 2 {
    if has_repeat(order, span) { result <= span }
  }

  for span in 1..=order.size / 2 {
    if order[span..] == order[..order.size - span] { return span }
  }

  order.size
}
