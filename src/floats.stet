// Finds overlong loose threads. A float is a stretch where a thread stays on one side of the cloth,
// with nothing to hold it down. A long one snags, whether it's on the face or on the back.
import ./cloth { Line }

pub data Float { start: Size, length: Size, is_warp_on_top: Bool }

// A row or a thread with an overlong float, and its longest.
pub data Loose { line: Size, float: Float }

spec fn is_float(line: [Bool], start: Int, end: Int) -> Bool {
  0 <= start <= end <= line.size and every at in start..end { line[at] == line[start] }
}

// If several are equally long, this is the first.
fn longest_float(line: [Bool]) -> Float {
  claim is_float(line, result.start, result.start + result.length)
  claim every start: Int {
    every end: Int {
      if is_float(line, start, end) { end - start <= result.length }
    }
  }

  var longest = Float { start: 0, length: 0, is_warp_on_top: false }, run_start = 0
  for at in 0..line.size {
    // The current run reaches as far back as it can, so no longer one ends here.
    invariant run_start == 0 or line[run_start - 1] != line[run_start]

    if line[at] != line[run_start] { run_start = at }
    length = at + 1 - run_start
    if length > longest.length {
      longest = Float { start: run_start, length, is_warp_on_top: line[at] }
    }
  }

  longest
}

pub fn find_loose(lines: [Line], limit: Size) -> List<Loose> {
  // Whatever is reported is an overlong float, and no line that has one is missed.
  claim every loose in result {
    loose.line < lines.size
      and loose.float.length > limit
      and is_float(lines[loose.line], loose.float.start, loose.float.start + loose.float.length)
  }

  claim every at, line in lines {
    every start: Int {
      if is_float(line, start, start + limit + 1) { result.any(loose => loose.line == at) }
    }
  }

  longest = List.filled_by(lines.size, at => Loose { line: at, float: longest_float(lines[at]) })
  longest.filter(each => each.float.length > limit)
}

expect longest_float([true, false, false, true, true])
  == Float { start: 1, length: 2, is_warp_on_top: false }

expect longest_float([true, false, true, true, true])
  == Float { start: 2, length: 3, is_warp_on_top: true }
