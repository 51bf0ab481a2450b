// Finds overlong loose threads. A float is a stretch where a thread stays on one side of the cloth,
// with nothing to hold it down. A long one snags, whether it's on the face or on the back.
import ./cloth { Line }

pub data Float { start: Size, length: Size, is_warp_on_top: Bool }

// A row or a thread with an overlong float, and its longest.
pub data Loose { line: Size, float: Float }

spec fn is_float(line: [Bool], start: Int, end: Int) -> Bool {
  0 <= start <= end <= line.size and every at in start..end { line[at] == line[start] }
}

// Whether the line has this float, on this side, and none that's longer.
spec fn Float.is_longest_in(self, line: [Bool]) -> Bool {
  is_float(line, @start, @start + @length)
    and (@length == 0 or line[@start] == @is_warp_on_top)
    and every start: Int {
      every end: Int {
        if is_float(line, start, end) { end - start <= @length }
      }
    }
}

// If several are equally long, this is the first.
fn longest_float(line: [Bool]) -> Float {
  claim result.is_longest_in(line)

  var longest = Float { start: 0, length: 0, is_warp_on_top: false }, run_start = 0
  for at in 0..line.size {
    // The current run reaches as far back as it can, so no longer one ends here.
    invariant run_start == 0 or line[run_start - 1] != line[run_start]

    if line[at] != line[run_start] { run_start = at }
    length = at + 1 - run_start
    if length > longest.length {
      longest = Float { start: run_start, length, is_warp_on_top: line[at] }
    }
  }

  longest
}

pub fn find_loose(lines: [Line], limit: Size) -> List<Loose> {
  // Whatever is reported is overlong, and is its line's longest float.
  claim every loose in result {
    loose.line < lines.size
      and loose.float.length > limit
      and loose.float.is_longest_in(lines[loose.line])
  }

  // No line that has an overlong float is missed, and none is reported twice.
  claim result.all_distinct(loose => loose.line)
  claim every at, line in lines {
    every start: Int {
      if is_float(line, start, start + limit + 1) { result.any(loose => loose.line == at) }
    }
  }

  longest = List.filled_by(lines.size, at => Loose { line: at, float: longest_float(lines[at]) })
  longest.filter(each => each.float.length > limit)
}

expect longest_float([true, false, false, true, true])
  == Float { start: 1, length: 2, is_warp_on_top: false }

expect longest_float([true, false, true, true, true])
  == Float { start: 2, length: 3, is_warp_on_top: true }
