// Finds the cheapest way to line two texts up, given what each column would cost.

part line_up_proof

// What a missing or an extra sound costs.
pub const gap_cost = 3

// `pairs` has a row for each sound of the reference, with a cost for each sound of mine. `alone`
// has what each sound of the reference costs in a column by itself.
pub data Costs { pairs: List<List<Int>>, alone: List<Int>, mine_count: Size }
  where pairs.size == alone.size and pairs.all(row => row.size == mine_count)

// The sounds of a column, by their indexes.
pub type Pairing = pair(reference: Size, mine: Size) | reference_only(Size) | mine_only(Size)

pub fn Pairing.reference(self) -> Size? {
  match self {
    :pair(index, _) | :reference_only(index) => index
    :mine_only(_) => none
  }
}

pub fn Pairing.mine(self) -> Size? {
  match self {
    :pair(_, index) | :mine_only(index) => index
    :reference_only(_) => none
  }
}

// Whether each sound of each text is in exactly one column, in order.
pub spec fn is_line_up(pairings: [Pairing], reference_count: Int, mine_count: Int) -> Bool {
  counts_up(references_in(pairings), 0, reference_count)
    and counts_up(mine_in(pairings), 0, mine_count)
}

pub spec fn references_in(pairings: [Pairing]) -> [Size] {
  pairings.filter_map(pairing => pairing.reference())
}

pub spec fn mine_in(pairings: [Pairing]) -> [Size] {
  pairings.filter_map(pairing => pairing.mine())
}

pub spec fn counts_up(indexes: [Size], from: Int, to: Int) -> Bool {
  indexes.size == to - from and every at, index in indexes { index == from + at }
}

pub spec fn Costs.of(self, pairing: Pairing) -> Int {
  match pairing {
    :pair(i, j) => @pairs.get(i)?.get(j) else 0
    :reference_only(i) => @alone.get(i) else 0
    :mine_only(_) => gap_cost
  }
}

pub spec fn Costs.total(self, pairings: [Pairing]) -> Int { pairings.sum(pairing => @of(pairing)) }

// At the first column where two line-ups part, a pair is preferred, and then a reference sound
// alone.
pub spec fn is_preferred(pairings: [Pairing], others: [Pairing]) -> Bool {
  if pairings.is_empty() or others.is_empty() { return true }
  if pairings[0] == others[0] {
    is_preferred(pairings[1..], others[1..])
  } else {
    rank(pairings[0]) < rank(others[0])
  }
}

spec fn rank(pairing: Pairing) -> Int {
  match pairing {
    :pair(_, _) => 0
    :reference_only(_) => 1
    :mine_only(_) => 2
  }
}

// Whether the costs are as they are for a text and itself.
pub spec fn Costs.mirror(self) -> Bool {
  @alone.size == @mine_count and every i in 0..@mine_count {
    @alone[i] >= 0 and @pairs[i][i] == 0 and every cost in @pairs[i] { cost >= 0 }
  }
}

pub fn line_up(costs: Costs) -> List<Pairing> {
  claim if costs.mirror() {
    every at, pairing in result { pairing == :pair(at, at) }
  }

  claim is_line_up(result, costs.alone.size, costs.mine_count)
  claim every other: List<Pairing> {
    if is_line_up(other, costs.alone.size, costs.mine_count) {
      costs.total(result) < costs.total(other)
        or (costs.total(result) == costs.total(other) and is_preferred(result, other))
    }
  }

  least = least_costs(costs)
  var pairings = List<Pairing>(), i = 0, j = 0
  while i < costs.alone.size or j < costs.mine_count {
    invariant 0 <= i <= costs.alone.size and 0 <= j <= costs.mine_count
    invariant is_line_up(pairings, i, j) and are_best(costs, pairings, 0, 0)
    invariant if costs.mirror() {
      i == j == pairings.size and every at, earlier in pairings { earlier == :pair(at, at) }
    }

    pairing = first_pairing(costs, least, i, j)
    proof one_more_is_best(costs, pairings, pairing, 0, 0)
    proof mirror_begins_with_pair(costs, pairing, i, j)
    pairings.push(pairing)
    if pairing.reference() is not none { i += 1 }
    if pairing.mine() is not none { j += 1 }
  }

  prove every other: List<Pairing> {
    if is_line_up(other, i, j) { beats(costs, pairings, other) }
  } by {
    if is_line_up(other, i, j) { best_beats_any(costs, pairings, other, 0, 0) }
  }

  pairings
}

// Of the columns that begin a cheapest line-up from sounds i and j on, this prefers a pair, and
// then the reference's sound alone.
fn first_pairing(costs: Costs, least: [List<Int>], i: Size, j: Size) -> Pairing {
  proved require is_table(costs, least) and i <= costs.alone.size and j <= costs.mine_count
  proved require i < costs.alone.size or j < costs.mine_count
  claim is_best(costs, result, i, j)

  if i == costs.alone.size { return :mine_only(j) }
  if j < costs.mine_count and least[i][j] == costs.pairs[i][j] + least[i + 1][j + 1] {
    return :pair(i, j)
  }

  if least[i][j] == costs.alone[i] + least[i + 1][j] { :reference_only(i) } else { :mine_only(j) }
}

// Gives the least that the rest can cost, from each sound of the reference and each of mine on.
fn least_costs(costs: Costs) -> List<List<Int>> {
  claim is_table(costs, result)

  (rows, width) = (costs.alone.size, costs.mine_count)
  var least = List.filled(rows + 1, List<Int>())
  least[rows] = List.filled_by(width + 1, j => gap_cost * (width - j))
  for i in reverse 0..rows {
    invariant least.size == rows + 1
    invariant every later in i + 1..=rows { is_row(costs, least[later], later) }

    least[i] = row_before(costs, least[i + 1], i)
  }

  least
}

fn row_before(costs: Costs, next_row: [Int], i: Size) -> List<Int> {
  proved require i < costs.alone.size and is_row(costs, next_row, i + 1)
  claim is_row(costs, result, i)

  pairs = costs.pairs[i]
  alone = costs.alone[i]
  var row = List.filled(next_row.size, 0)
  row[pairs.size] = alone + next_row[pairs.size]
  for j in reverse 0..pairs.size {
    // The row is filled from its end, since each cell needs the one after it.
    invariant every later in j + 1..row.size { row[later] == least_from(costs, i, later) }

    row[j] = min(pairs[j] + next_row[j + 1], min(alone + next_row[j], gap_cost + row[j + 1]))
  }

  row
}
