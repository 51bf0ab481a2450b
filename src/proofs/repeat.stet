// Why carrying on an order's shortest repeat breaks none of its longer ones.
import ../repeat_spec { has_repeat, is_continuation_of, is_tiled_with }

// `span` is that of the shortest repeat that's there twice, or else of the whole order.
pub proof fn shortest_repeat_continues<T: Exact>(after: [T], before: [T], span: Int) {
  require 1 <= span <= before.size and is_tiled_with(after, before[..span], after.size)
  require has_repeat(before, span) and (span <= before.size / 2 or span == before.size)
  require every other in 1..=before.size / 2 {
    if has_repeat(before, other) { span <= other }
  }

  claim is_continuation_of(after, before, after.size)

  prove every at in 0..min(before.size, after.size) { after[at] == before[at] } by {
    is_as_in_first_repeat(before, span, at)
  }

  prove every at in span..after.size { after[at] == after[at - span] }

  // A step back by `span` changes neither of two items that are `other` apart, and such steps lead
  // at last to two that `before` has.
  prove every other in 1..=before.size / 2 {
    if has_repeat(before, other) { has_repeat(after, other) }
  } by {
    if has_repeat(before, other) {
      prove every at in other..after.size { after[at] == after[at - other] }
    }
  }
}

proof fn is_as_in_first_repeat<T: Exact>(order: [T], span: Int, at: Int) {
  require has_repeat(order, span) and 0 <= at < order.size

  claim order[at] == order[at % span]

  if at >= span { is_as_in_first_repeat(order, span, at - span) }
}
