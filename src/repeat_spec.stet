// What it means for a list to repeat. repeat.stet and the edits are proved against these
// definitions, so they share none of that code.

// Whether `after` is the pattern over and over, up to that length.
pub spec fn is_tiled_with<T: Exact>(after: [T], pattern: [T], length: Int) -> Bool {
  after.size == length
    and pattern.size > 0
    and every at, part in after { part == pattern[at % pattern.size] }
}

// Whether `after` is `before` at that length, with nothing changed and no repeat broken that was
// there twice in full. If there was none, all of `before` is the repeat.
pub spec fn is_continuation_of<T: Exact>(after: [T], before: [T], length: Int) -> Bool {
  after.size == length
    and (every at in 0..min(before.size, length) { after[at] == before[at] })
    and (every span in 1..=before.size / 2 {
      if has_repeat(before, span) { has_repeat(after, span) }
    })
    and ((any span in 1..=before.size / 2 { has_repeat(before, span) })
      or is_tiled_with(after, before, length))
}

// Whether a repeat of that span runs through the whole list, though the last may be unfinished.
pub spec fn has_repeat<T: Exact>(order: [T], span: Int) -> Bool {
  span > 0 and every at in span..order.size { order[at] == order[at - span] }
}
