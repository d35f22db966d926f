// The lemmas behind the claims of line_up.stet.
part of line_up

// The least that the sounds from i and j on can cost.
spec fn least_from(costs: Costs, i: Int, j: Int) -> Int {
  decreases max(0, costs.alone.size - i) + max(0, costs.mine_count - j)

  if not (0 <= i < costs.alone.size) or j < 0 { return gap_cost * (costs.mine_count - j) }
  alone = costs.alone[i] + least_from(costs, i + 1, j)
  if j >= costs.mine_count { return alone }
  paired = costs.pairs[i][j] + least_from(costs, i + 1, j + 1)
  min(paired, min(alone, gap_cost + least_from(costs, i, j + 1)))
}

spec fn is_row(costs: Costs, row: [Int], i: Int) -> Bool {
  row.size == costs.mine_count + 1 and every j in 0..row.size { row[j] == least_from(costs, i, j) }
}

spec fn is_table(costs: Costs, least: [List<Int>]) -> Bool {
  least.size == costs.alone.size + 1 and every i in 0..least.size { is_row(costs, least[i], i) }
}

spec fn next_reference(pairing: Pairing, i: Int) -> Int {
  if pairing is :mine_only(_) { i } else { i + 1 }
}

spec fn next_mine(pairing: Pairing, j: Int) -> Int {
  if pairing is :reference_only(_) { j } else { j + 1 }
}

spec fn may_begin(costs: Costs, pairing: Pairing, i: Int, j: Int) -> Bool {
  match pairing {
    :pair(reference, mine) => reference == i < costs.alone.size and mine == j < costs.mine_count
    :reference_only(reference) => reference == i < costs.alone.size
    :mine_only(mine) => mine == j < costs.mine_count
  }
}

spec fn least_after(costs: Costs, pairing: Pairing, i: Int, j: Int) -> Int {
  costs.of(pairing) + least_from(costs, next_reference(pairing, i), next_mine(pairing, j))
}

// Whether the column begins a cheapest line-up from i and j on, and none that's preferred does.
spec fn is_best(costs: Costs, pairing: Pairing, i: Int, j: Int) -> Bool {
  may_begin(costs, pairing, i, j)
    and least_after(costs, pairing, i, j) == least_from(costs, i, j)
    and every other: Pairing {
      if may_begin(costs, other, i, j) and rank(other) < rank(pairing) {
        least_after(costs, other, i, j) > least_from(costs, i, j)
      }
    }
}

spec fn are_best(costs: Costs, pairings: [Pairing], i: Int, j: Int) -> Bool {
  first = pairings.first() else return true
  is_best(costs, first, i, j)
    and are_best(costs, pairings[1..], next_reference(first, i), next_mine(first, j))
}

proof fn one_more_is_best(costs: Costs, pairings: [Pairing], pairing: Pairing, i: Int, j: Int) {
  require are_best(costs, pairings, i, j)
  require is_best(costs, pairing, i + references_in(pairings).size, j + mine_in(pairings).size)
  claim are_best(costs, pairings + [pairing], i, j)

  if pairings.first() is some(first) {
    prove pairings == [first] + pairings[1..]
      and (pairings + [pairing])[1..] == pairings[1..] + [pairing]
    one_more_is_best(costs, pairings[1..], pairing, next_reference(first, i), next_mine(first, j))
  }
}

spec fn finishes(costs: Costs, pairings: [Pairing], i: Int, j: Int) -> Bool {
  0 <= i
    and 0 <= j
    and counts_up(references_in(pairings), i, costs.alone.size)
    and counts_up(mine_in(pairings), j, costs.mine_count)
}

proof fn rest_finishes(costs: Costs, pairings: [Pairing], i: Int, j: Int) {
  require finishes(costs, pairings, i, j) and not pairings.is_empty()
  claim may_begin(costs, pairings[0], i, j)
  claim finishes(costs, pairings[1..], next_reference(pairings[0], i), next_mine(pairings[0], j))
  claim costs.total(pairings) == costs.of(pairings[0]) + costs.total(pairings[1..])

  prove pairings == [pairings[0]] + pairings[1..]
}

proof fn none_costs_less(costs: Costs, pairings: [Pairing], i: Int, j: Int) {
  require finishes(costs, pairings, i, j)
  claim least_from(costs, i, j) <= costs.total(pairings)
  claim if are_best(costs, pairings, i, j) { least_from(costs, i, j) == costs.total(pairings) }

  if pairings.first() is some(first) {
    rest_finishes(costs, pairings, i, j)
    none_costs_less(costs, pairings[1..], next_reference(first, i), next_mine(first, j))
  }
}

spec fn beats(costs: Costs, pairings: [Pairing], other: [Pairing]) -> Bool {
  costs.total(pairings) < costs.total(other)
    or (costs.total(pairings) == costs.total(other) and is_preferred(pairings, other))
}

proof fn best_beats_any(costs: Costs, pairings: [Pairing], other: [Pairing], i: Int, j: Int) {
  require finishes(costs, pairings, i, j) and finishes(costs, other, i, j)
  require are_best(costs, pairings, i, j)
  claim beats(costs, pairings, other)

  none_costs_less(costs, pairings, i, j)
  none_costs_less(costs, other, i, j)
  if pairings.first() is some(first) and other.first() is some(rival) {
    rest_finishes(costs, pairings, i, j)
    rest_finishes(costs, other, i, j)
    (next_i, next_j) = (next_reference(rival, i), next_mine(rival, j))
    none_costs_less(costs, other[1..], next_i, next_j)
    if first == rival {
      best_beats_any(costs, pairings[1..], other[1..], next_i, next_j)
    }
  }
}

proof fn least_in_mirror(costs: Costs, i: Int, j: Int) {
  require costs.mirror() and 0 <= i <= costs.mine_count and 0 <= j <= costs.mine_count
  decreases 2 * costs.mine_count - i - j
  claim least_from(costs, i, j) >= 0 and if i == j { least_from(costs, i, j) == 0 }

  if i < costs.mine_count { least_in_mirror(costs, i + 1, j) }
  if j < costs.mine_count { least_in_mirror(costs, i, j + 1) }
  if i < costs.mine_count and j < costs.mine_count { least_in_mirror(costs, i + 1, j + 1) }
}

proof fn mirror_begins_with_pair(costs: Costs, pairing: Pairing, i: Size, j: Size) {
  require is_best(costs, pairing, i, j)
  claim if costs.mirror() and i == j { pairing == :pair(i, j) }

  if costs.mirror() and i == j {
    least_in_mirror(costs, i, j)
    prove may_begin(costs, :pair(i, j), i, j) and least_after(costs, :pair(i, j), i, j) == 0
  }
}
