// Lemmas that show why hints can't bring the robots back to the same squares in another order.
//
// If the same squares are in use again, no stacks have merged, and the smallest gap is as it was.
// So the disorder can't have fallen, though every hint lowers it.
part of hints

// Lists each of these squares once.
spec fn in_use(squares: [Square]) -> [Square] {
  claim result.all_distinct(square => square)
  claim every square: Square { result.has(square) == squares.has(square) }

  last = squares.last() else return []
  earlier = squares[..squares.size - 1]
  if earlier.has(last) { in_use(earlier) } else { in_use(earlier) + [last] }
}

proof fn merging_frees_a_square(before: [Square], after: [Square]) {
  require stay_together(before, after)

  claim in_use(after).size <= in_use(before).size
  claim in_use(after).size < in_use(before).size or stay_together(after, before)

  if before.size > 0 {
    merging_frees_a_square(before[..before.size - 1], after[..after.size - 1])
  }
}

proof fn every_pair_is_listed(a: Robot, b: Robot) {
  require a < b

  claim pairs.has(Pair { a, b })

  prove pairs[b * (b - 1) / 2 + a] == Pair { a, b } by { cases b }
}

proof fn same_squares_are_no_better(gaps: Gaps, before: Robots, after: Robots) {
  require stay_together(before.squares, after.squares), use_same_squares(before, after)

  claim disorder(gaps, after) >= disorder(gaps, before)

  pigeonhole(in_use(before.squares), square => square, in_use(after.squares))
  merging_frees_a_square(before.squares, after.squares)
  count_same(pairs, pair => pair.is_apart(before), pair => pair.is_apart(after))

  // Some pair stood on the squares that the closest pair has now, in one order or the other.
  closest = closest_pair(gaps, after) else return
  prove before.squares.has(after.squares[closest.a])
    and before.squares.has(after.squares[closest.b])
  a = before.squares.find(after.squares[closest.a]) else return
  b = before.squares.find(after.squares[closest.b]) else return
  every_pair_is_listed(min(a, b), max(a, b))

  // Either order has the same gap, which is where the table's symmetry is needed.
  prove Pair { a, b }.gap(gaps, before) == closest.gap(gaps, after)
  prove Pair { a: b, b: a }.gap(gaps, before) == closest.gap(gaps, after)
}
