// Why carrying on an order's shortest repeat breaks none of its longer ones.
import ../edits { continues, repeats, repeats_every }

// `span` is that of the shortest repeat that's there twice, or else of the whole order.
pub proof fn shortest_repeat_continues<T: Exact>(after: [T], before: [T], span: Int) {
  require 1 <= span <= before.size and repeats(after, before[..span], after.size)
  require repeats_every(before, span) and (span <= before.size / 2 or span == before.size)
  require every other in 1..=before.size / 2 {
    if repeats_every(before, other) { span <= other }
  }

  claim continues(after, before, after.size)

  prove every at in 0..min(before.size, after.size) { after[at] == before[at] } by {
    is_as_in_first_repeat(before, span, at)
  }

  prove every at in span..after.size { after[at] == after[at - span] }

  // A step back by `span` changes neither of two items that are `other` apart, and such steps lead
  // at last to two that `before` has.
  prove every other in 1..=before.size / 2 {
    if repeats_every(before, other) { repeats_every(after, other) }
  } by {
    if repeats_every(before, other) {
      prove every at in other..after.size { after[at] == after[at - other] }
    }
  }
}

proof fn is_as_in_first_repeat<T: Exact>(order: [T], span: Int, at: Int) {
  require repeats_every(order, span) and 0 <= at < order.size

  claim order[at] == order[at % span]

  if at >= span { is_as_in_first_repeat(order, span, at - span) }
}
