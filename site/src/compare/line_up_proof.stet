// The lemmas behind the claims of line_up.stet.
part of line_up

// The least that the sounds from i and j on can cost.
spec fn least_from(costs: Costs, i: Int, j: Int) -> Int {
  decreases max(0, costs.alone.size - i) + max(0, costs.mine_count - j)

  if not (0 <= i < costs.alone.size) or j < 0 { return gap_cost * (costs.mine_count - j) }
  alone = costs.alone[i] + least_from(costs, i + 1, j)
  if j >= costs.mine_count { return alone }
  paired = costs.pairs[i][j] + least_from(costs, i + 1, j + 1)
  min(paired, min(alone, gap_cost + least_from(costs, i, j + 1)))
}

spec fn is_row(costs: Costs, row: [Int], i: Int) -> Bool {
  row.size == costs.mine_count + 1 and every j in 0..row.size { row[j] == least_from(costs, i, j) }
}

spec fn is_table(costs: Costs, least: [List<Int>]) -> Bool {
  least.size == costs.alone.size + 1 and every i in 0..least.size { is_row(costs, least[i], i) }
}

spec fn next_reference(slot: Slot, i: Int) -> Int {
  if slot is :mine_only(_) { i } else { i + 1 }
}

spec fn next_mine(slot: Slot, j: Int) -> Int {
  if slot is :reference_only(_) { j } else { j + 1 }
}

spec fn may_begin(costs: Costs, slot: Slot, i: Int, j: Int) -> Bool {
  match slot {
    :pair(reference, mine) => reference == i < costs.alone.size and mine == j < costs.mine_count
    :reference_only(reference) => reference == i < costs.alone.size
    :mine_only(mine) => mine == j < costs.mine_count
  }
}

spec fn least_after(costs: Costs, slot: Slot, i: Int, j: Int) -> Int {
  costs.of(slot) + least_from(costs, next_reference(slot, i), next_mine(slot, j))
}

// Whether the column begins a cheapest line-up from i and j on, and none that's preferred does.
spec fn is_best(costs: Costs, slot: Slot, i: Int, j: Int) -> Bool {
  may_begin(costs, slot, i, j)
    and least_after(costs, slot, i, j) == least_from(costs, i, j)
    and every other: Slot {
      if may_begin(costs, other, i, j) and rank(other) < rank(slot) {
        least_after(costs, other, i, j) > least_from(costs, i, j)
      }
    }
}

spec fn are_best(costs: Costs, slots: [Slot], i: Int, j: Int) -> Bool {
  first = slots.first() else return true
  is_best(costs, first, i, j)
    and are_best(costs, slots[1..], next_reference(first, i), next_mine(first, j))
}

proof fn one_more_is_best(costs: Costs, slots: [Slot], slot: Slot, i: Int, j: Int) {
  require are_best(costs, slots, i, j)
  require is_best(costs, slot, i + references_in(slots).size, j + mine_in(slots).size)
  claim are_best(costs, slots + [slot], i, j)

  if slots.first() is some(first) {
    prove slots == [first] + slots[1..] and (slots + [slot])[1..] == slots[1..] + [slot]
    one_more_is_best(costs, slots[1..], slot, next_reference(first, i), next_mine(first, j))
  }
}

spec fn finishes(costs: Costs, slots: [Slot], i: Int, j: Int) -> Bool {
  0 <= i
    and 0 <= j
    and counts_up(references_in(slots), i, costs.alone.size)
    and counts_up(mine_in(slots), j, costs.mine_count)
}

proof fn rest_finishes(costs: Costs, slots: [Slot], i: Int, j: Int) {
  require finishes(costs, slots, i, j) and not slots.is_empty()
  claim may_begin(costs, slots[0], i, j)
  claim finishes(costs, slots[1..], next_reference(slots[0], i), next_mine(slots[0], j))
  claim costs.total(slots) == costs.of(slots[0]) + costs.total(slots[1..])

  prove slots == [slots[0]] + slots[1..]
}

proof fn none_costs_less(costs: Costs, slots: [Slot], i: Int, j: Int) {
  require finishes(costs, slots, i, j)
  claim least_from(costs, i, j) <= costs.total(slots)
  claim if are_best(costs, slots, i, j) { least_from(costs, i, j) == costs.total(slots) }

  if slots.first() is some(first) {
    rest_finishes(costs, slots, i, j)
    none_costs_less(costs, slots[1..], next_reference(first, i), next_mine(first, j))
  }
}

spec fn beats(costs: Costs, slots: [Slot], other: [Slot]) -> Bool {
  costs.total(slots) < costs.total(other)
    or (costs.total(slots) == costs.total(other) and is_preferred(slots, other))
}

proof fn best_beats_any(costs: Costs, slots: [Slot], other: [Slot], i: Int, j: Int) {
  require finishes(costs, slots, i, j) and finishes(costs, other, i, j)
  require are_best(costs, slots, i, j)
  claim beats(costs, slots, other)

  none_costs_less(costs, slots, i, j)
  none_costs_less(costs, other, i, j)
  if slots.first() is some(first) and other.first() is some(rival) {
    rest_finishes(costs, slots, i, j)
    rest_finishes(costs, other, i, j)
    (next_i, next_j) = (next_reference(rival, i), next_mine(rival, j))
    none_costs_less(costs, other[1..], next_i, next_j)
    if first == rival {
      best_beats_any(costs, slots[1..], other[1..], next_i, next_j)
    }
  }
}

proof fn least_in_mirror(costs: Costs, i: Int, j: Int) {
  require costs.mirror() and 0 <= i <= costs.mine_count and 0 <= j <= costs.mine_count
  decreases 2 * costs.mine_count - i - j
  claim least_from(costs, i, j) >= 0 and if i == j { least_from(costs, i, j) == 0 }

  if i < costs.mine_count { least_in_mirror(costs, i + 1, j) }
  if j < costs.mine_count { least_in_mirror(costs, i, j + 1) }
  if i < costs.mine_count and j < costs.mine_count { least_in_mirror(costs, i + 1, j + 1) }
}

proof fn mirror_begins_with_pair(costs: Costs, slot: Slot, i: Size, j: Size) {
  require is_best(costs, slot, i, j)
  claim if costs.mirror() and i == j { slot == :pair(i, j) }

  if costs.mirror() and i == j {
    least_in_mirror(costs, i, j)
    prove may_begin(costs, :pair(i, j), i, j) and least_after(costs, :pair(i, j), i, j) == 0
  }
}
