import ./helpers { Tolerance, exact_group, rounded_group }
import ./t_statistics { student }

// This is ten times the margin on a sum of squares.
const tolerance = Tolerance { relative: 1e-8 }

test "exact summaries give the textbook value" {
  groups = [exact_group(5, 1.0, 2.0), exact_group(5, 3.0, 2.0), exact_group(10, 4.0, 2.0)]
  expect tolerance.allows_ends(one_way(groups), Interval.at(30.0 / 2.0 / 4.0))
}

test "for two groups, F is the square of Student's t" (sizes: [u8; 2], means: [u8; 2]) {
  a = rounded_group(Int(sizes[0]) + 2, "{means[0]}", "1.5")
  b = rounded_group(Int(sizes[1]) + 2, "{means[1]}.3", "2")
  expect tolerance.allows_ends(one_way([a, b]), student(a, b).squared())
}

test "the spread can be least with a mean in the middle of its range" {
  groups = ["1", "3", "5"].map(mean => rounded_group(2, mean, "1"))
  found = squares_between(groups.map(group => Mean { size: group.size, values: group.mean }))
  expect tolerance.allows_ends(found, Interval { low: 9.0, high: 76.0 / 3.0 })
}

data Drawn { size: u8, value: i8, below: u8, above: u8 }

test "the range holds the spread of any means within theirs" (first: Drawn, others: List<Drawn>) {
  copies = each(1, max_groups_searched + 1)
  drawn = (others + [first]).flat_map(group => List.filled(copies, group))
  offset = each(0, 1_000_000_000_000_000)
  means = drawn.map(group => {
    center = offset + group.value
    values = Interval.of(center - group.below).hull(Interval.of(center + group.above))
    Mean { size: Int(group.size) + 1, values }
  })

  size = drawn.sum(group => Int(group.size) + 1)
  total = drawn.sum(group => (Int(group.size) + 1) * group.value)
  squares = drawn.sum(group => (Int(group.size) + 1) * group.value * group.value)
  expect squares_between(means).has(F64(size * squares - total * total) / F64(size))
}

test "the range is the same to its last digit in any order" (drawn: [[u8; 3]; 4]) {
  groups = drawn[..each(2, 3, 4)].map(three => {
    rounded_group(Int(three[0]) + 2, "{three[1]}.3", "{three[2]}.7")
  })

  expect one_way(each(groups.reversed(), groups[1..] + groups[..1])) == one_way(groups)
}
