// Why an assignment that passes the check is the best.
part of assignment

spec fn bonus_of(assignment: [Size?], bonuses: [Bonus], part: Int) -> Int {
  if assignment.get(part) is some(some(pattern)) { bonuses.get(pattern) else 0 } else { 0 }
}

spec fn weavers_of(assignment: [Size?], pattern: Int) -> Int {
  assignment.count(choice => choice is some(woven) and woven == pattern)
}

spec fn total_bonus(assignment: [Size?], bonuses: [Bonus]) -> Int {
  range_list(0, assignment.size).sum(part => bonus_of(assignment, bonuses, part))
}

// What one part is paid of one pattern's bonus.
spec fn share(assignment: [Size?], bonuses: [Bonus], part: Int, pattern: Int) -> Int {
  if assignment.get(part) is some(some(woven)) and woven == pattern {
    bonuses.get(pattern) else 0
  } else {
    0
  }
}

spec fn paid_for(assignment: [Size?], bonuses: [Bonus], pattern: Int) -> Int {
  range_list(0, assignment.size).sum(part => share(assignment, bonuses, part, pattern))
}

// No part is paid more in any other assignment, and at least as much of that pay is bonus.
proof fn bonuses_show_best(parts: [Options], assignment: [Size?], bonuses: [Bonus]) {
  require is_choice_for_each(assignment, parts.size, bonuses.size)
  require every options in parts { options.weaving.size == bonuses.size }
  require every pattern, bonus in bonuses { bonus == 0 or weavers_of(assignment, pattern) == 1 }
  require every part, options in parts {
    pay = gain_of(parts, assignment, part) + bonus_of(assignment, bonuses, part)
    options.idle <= pay
      and every pattern, gain in options.weaving { gain + bonuses[pattern] <= pay }
  }

  claim is_best(parts, bonuses.size, assignment)

  prove every other: Assignment {
    if is_complete(other, parts.size, bonuses.size) {
      total_gain(parts, other) <= total_gain(parts, assignment)
    }
  } by {
    pays_no_more(assignment, other, bonuses)
    prove total_gain(parts, other) + total_bonus(other, bonuses)
      <= total_gain(parts, assignment) + total_bonus(assignment, bonuses)
  }
}

proof fn pays_no_more(assignment: [Size?], other: [Size?], bonuses: [Bonus]) {
  require every pattern, bonus in bonuses { bonus == 0 or weavers_of(assignment, pattern) == 1 }
  require is_complete(other, assignment.size, bonuses.size)

  claim total_bonus(assignment, bonuses) <= total_bonus(other, bonuses)

  by_pattern(assignment, bonuses)
  by_pattern(other, bonuses)
  prove every pattern in 0..bonuses.size {
    paid_for(assignment, bonuses, pattern) <= paid_for(other, bonuses, pattern)
  } by {
    // The one pays this bonus to a single part, and the other to at least one.
    once_for_each_weaver(assignment, bonuses, pattern)
    once_for_each_weaver(other, bonuses, pattern)
    prove weavers_of(other, pattern) >= 1
  }
}

proof fn once_for_each_weaver(assignment: [Size?], bonuses: [Bonus], pattern: Int) {
  require 0 <= pattern < bonuses.size

  claim paid_for(assignment, bonuses, pattern) == bonuses[pattern] * weavers_of(assignment, pattern)
}

// The bonuses add up to the same, part by part or pattern by pattern.
proof fn by_pattern(assignment: [Size?], bonuses: [Bonus]) {
  claim total_bonus(assignment, bonuses)
    == range_list(0, bonuses.size).sum(pattern => paid_for(assignment, bonuses, pattern))

  prove every part in 0..assignment.size {
    bonus_of(assignment, bonuses, part)
      == range_list(0, bonuses.size).sum(pattern => share(assignment, bonuses, part, pattern))
  } by {
    one_share(assignment, bonuses, part, bonuses.size)
  }

  sum_by_rows_or_columns(
    range_list(0, assignment.size),
    range_list(0, bonuses.size),
    (part, pattern) => share(assignment, bonuses, part, pattern),
    part => bonus_of(assignment, bonuses, part),
    pattern => paid_for(assignment, bonuses, pattern),
  )
}

proof fn one_share(assignment: [Size?], bonuses: [Bonus], part: Int, end: Int) {
  claim range_list(0, end).sum(pattern => share(assignment, bonuses, part, pattern))
    == if assignment.get(part) is some(some(woven)) and woven < end {
      bonus_of(assignment, bonuses, part)
    } else {
      0
    }
}
