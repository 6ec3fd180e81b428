// Why the scatter of any whole-number scores meets the conditions that deviations.stet tests.
part of deviations

spec fn squares(scores: [Int]) -> Int { scores.sum(score => score * score) }

// This is zero at each multiple of `width`, and rises and falls between them.
spec fn hump(number: Int, width: Int) -> Int {
  claim result >= 0

  if width <= 0 { 0 } else { number.floor_mod(width) * (width - number.floor_mod(width)) }
}

spec fn greatest_for(total: Int, size: Int, allowed: Span) -> Int {
  (lowest, highest) = (allowed.first.value(), allowed.last.value())
  if highest <= lowest { return 0 }
  (total - size * lowest) * (size * highest - total)
    - size * hump(total - size * lowest, highest - lowest)
}

// Half the sum of (x - level)(x - level - 1), each term of which is even and not negative.
spec fn steps(scores: [Int], level: Int) -> Int {
  claim result >= 0
  claim 2 * result
    == squares(scores) - (2 * level + 1) * scores.sum() + scores.size * level * (level + 1)

  last = scores.last() else return 0
  steps(scores[..scores.size - 1], level)
    + triangle(if last > level { last - level - 1 } else { level - last })
}

spec fn triangle(side: Int) -> Int {
  claim result >= 0
  claim if side >= 0 { 2 * result == side * (side + 1) }

  if side <= 0 { 0 } else { triangle(side - 1) + side }
}

// The scatter is the least one for its total, plus some steps of 2n.
proof fn rises_from_least(scores: [Int]) {
  require scores.size > 0
  claim scatter_of(scores)
    == hump(scores.sum(), scores.size)
      + 2 * scores.size * steps(scores, scores.sum().floor_div(scores.size))
  claim scatter_of(scores) >= hump(scores.sum(), scores.size)
}

// The sum of (x - lowest)(highest - x), to which only the scores between the ends contribute.
spec fn slack(scores: [Int], lowest: Int, highest: Int) -> Int {
  claim result
    == (lowest + highest) * scores.sum() - squares(scores) - scores.size * lowest * highest

  last = scores.last() else return 0
  slack(scores[..scores.size - 1], lowest, highest) + (last - lowest) * (highest - last)
}

// If the total is `rest` more than that of scores at the ends, it takes that much slack.
proof fn needs_slack(scores: [Int], lowest: Int, highest: Int, at_top: Int, rest: Int) {
  require lowest <= highest and every score in scores { lowest <= score <= highest }
  require scores.sum() == scores.size * lowest + at_top * (highest - lowest) + rest
  claim slack(scores, lowest, highest) >= 0
  claim slack(scores, lowest, highest) >= rest * (highest - lowest - rest)

  if scores.last() is some(last) {
    others = scores[..scores.size - 1]
    if rest >= last - lowest {
      needs_slack(others, lowest, highest, at_top, rest - (last - lowest))
    } else {
      needs_slack(others, lowest, highest, at_top - 1, rest + highest - last)
    }
  }
}

proof fn stays_below_greatest(scores: [Int], allowed: Span) {
  require scores.size > 0 and every score in scores { allowed.has(score) }
  claim scatter_of(scores) <= greatest_for(scores.sum(), scores.size, allowed)

  (lowest, highest) = (allowed.first.value(), allowed.last.value())
  room_below = scores.sum() - scores.size * lowest
  if lowest < highest {
    needs_slack(
      scores,
      lowest,
      highest,
      room_below.floor_div(highest - lowest),
      room_below.floor_mod(highest - lowest),
    )
  } else {
    needs_slack(scores, lowest, highest, 0, room_below)
  }

  // The less slack there is, the greater the scatter.
  prove scatter_of(scores)
    == room_below * (scores.size * highest - scores.sum())
      - scores.size * slack(scores, lowest, highest)
}

proof fn stays_within_room(scores: [Int], totals: Span, allowed: Span) {
  require scores.size > 0 and every score in scores { allowed.has(score) }
  require totals.has(scores.sum())
  claim scatter_of(scores)
    <= (totals.last.value() - scores.size * allowed.first.value())
      * (scores.size * allowed.last.value() - totals.first.value())

  stays_below_greatest(scores, allowed)
  room_below = scores.sum() - scores.size * allowed.first.value()
  room_above = scores.size * allowed.last.value() - scores.sum()
  prove room_below >= 0 and room_above >= 0
  prove scatter_of(scores) <= room_below * room_above
}

proof fn hump_is_lowest_at_an_end(first: Int, between: Int, last: Int, width: Int) {
  require width > 0 and first <= between <= last
  require first.floor_div(width) == last.floor_div(width)
  claim hump(between, width) >= min(hump(first, width), hump(last, width))

  (a, b, c) = (first.floor_mod(width), between.floor_mod(width), last.floor_mod(width))
  prove a <= b <= c
  prove (b - a) * (width - a - b) >= 0 or (c - b) * (b + c - width) >= 0
}

// No step at or after `start` comes before the first one there.
proof fn first_step_is_least(least: Int, start: Int, step: Int, count: Int) {
  require step > 0 and start <= least + step * count
  claim start + (least - start).floor_mod(step) <= least + step * count
}

proof fn has_same_roots(figure: Figure, rounding: Rounding, scatter: Int, divisor: Int) {
  claim figure.values(rounding).has_root_of(scatter, divisor)
    == figure.stands_for_root_of(scatter, divisor, rounding)
}
