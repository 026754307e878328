// Finds the chains that never end, among items that each link to at most one other.

// Where following links from `start` has got to after this many steps, or none if it has ended.
pub spec fn walk(links: [Size?], start: Int, steps: Int) -> Int? {
  if steps <= 0 { return start }
  previous = try walk(links, start, steps - 1)
  if 0 <= previous < links.size and links[previous] is some(next) { next } else { none }
}

pub spec fn is_endless(links: [Size?], start: Int) -> Bool {
  every steps: Int { walk(links, start, steps) is not none }
}

proof fn walks_join(links: [Size?], start: Int, first: Int, second: Int) {
  require first >= 0, second >= 0
  claim walk(links, start, first + second)
    == if walk(links, start, first) is some(middle) { walk(links, middle, second) } else { none }

  if second > 0 { walks_join(links, start, first, second - 1) }
}

proof fn a_repeat_goes_on(links: [Size?], start: Int, first: Int, again: Int, steps: Int) {
  require 0 <= first < again
  require walk(links, start, again) is not none
  require walk(links, start, first) == walk(links, start, again)
  claim walk(links, start, steps) is not none
  decreases max(steps, 0)

  if steps > again {
    walks_join(links, start, again, steps - again)
    walks_join(links, start, first, steps - again)
    a_repeat_goes_on(links, start, first, again, first + steps - again)
  }
}

// A walk with more steps than there are items has visited one of them twice.
proof fn a_long_walk_is_endless(links: [Size?], start: Int, length: Int, steps: Int) {
  require length > links.size, walk(links, start, length) is not none
  claim walk(links, start, steps) is not none

  prove every step in 0..length {
    walk(links, start, step) is some(at) and 0 <= at < links.size
  } by {
    walks_join(links, start, step + 1, length - step - 1)
  }

  if walk(links, start, steps) is none {
    prove every again in 0..length {
      every first in 0..again { walk(links, start, first) != walk(links, start, again) }
    } by {
      if walk(links, start, first) == walk(links, start, again) {
        a_repeat_goes_on(links, start, first, again, steps)
      }
    }

    pigeonhole_in_range(
      range_list(0, length),
      step => walk(links, start, step) else 0,
      0,
      links.size,
    )
  }
}

// Returns, for each item, whether following its links goes on forever. Each round doubles the
// length of every jump, so even one long chain takes few rounds.
pub fn find_endless(links: [Size?]) -> List<Bool> {
  claim result.size == links.size
  claim every start in 0..links.size { result[start] == is_endless(links, start) }

  var jumps = copy links, length = 1
  while length <= links.size {
    invariant length >= 1 and jumps.size == links.size
    invariant every start in 0..links.size { jumps[start] == walk(links, start, length) }

    prove every start in 0..links.size {
      walk(links, start, length + length)
        == if jumps[start] is some(middle) { walk(links, middle, length) } else { none }
    } by {
      walks_join(links, start, length, length)
    }

    jumps = jumps.map(jump => if jump is some(middle) { jumps[middle] } else { none })
    length += length
  }

  prove every start in 0..links.size {
    every steps: Int {
      if jumps[start] is not none { walk(links, start, steps) is not none }
    }
  } by {
    if jumps[start] is not none { a_long_walk_is_endless(links, start, length, steps) }
  }

  jumps.map(jump => jump is not none)
}

expect find_endless([]) == []
expect find_endless([0]) == [true]
expect find_endless([1, 2, none, 4, 5, 4]) == [false, false, false, true, true, true]
