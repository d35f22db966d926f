// Finds the cheapest way to line two texts up, given what each column would cost.

// What a missing or an extra sound costs.
pub const gap_cost = 3

// `pairs` has a row for each sound of the reference, with a cost for each sound of mine. `alone`
// has what each sound of the reference costs in a column by itself.
pub data Costs { pairs: List<List<Int>>, alone: List<Int>, mine_count: Size }
  where pairs.size == alone.size and pairs.all(row => row.size == mine_count)

// The sounds of a column, by their indexes.
pub type Slot = pair(reference: Size, mine: Size) | reference_only(Size) | mine_only(Size)

pub fn Slot.reference(self) -> Size? {
  match self {
    :pair(index, _) | :reference_only(index) => index
    :mine_only(_) => none
  }
}

pub fn Slot.mine(self) -> Size? {
  match self {
    :pair(_, index) | :mine_only(index) => index
    :reference_only(_) => none
  }
}

pub fn line_up(costs: Costs) -> List<Slot> {
  least = least_costs(costs)
  var slots = List<Slot>(), i = 0, j = 0
  while i < costs.alone.size or j < costs.mine_count {
    slot = first_slot(costs, least, i, j)
    slots.push(slot)
    if slot.reference() is not none { i += 1 }
    if slot.mine() is not none { j += 1 }
  }

  slots
}

// Of the columns that begin a cheapest line-up from sounds i and j on, this prefers a pair, and then
// the reference's sound alone.
fn first_slot(costs: Costs, least: [List<Int>], i: Size, j: Size) -> Slot {
  if i == costs.alone.size { return :mine_only(j) }
  if j < costs.mine_count and least[i][j] == costs.pairs[i][j] + least[i + 1][j + 1] {
    return :pair(i, j)
  }

  if least[i][j] == costs.alone[i] + least[i + 1][j] { :reference_only(i) } else { :mine_only(j) }
}

// Gives the least that the rest can cost, from each sound of the reference and each of mine on.
fn least_costs(costs: Costs) -> List<List<Int>> {
  (rows, width) = (costs.alone.size, costs.mine_count)
  var least = List.filled(rows + 1, List<Int>())
  least[rows] = List.filled_by(width + 1, j => gap_cost * (width - j))
  for i in reverse 0..rows { least[i] = row_above(least[i + 1], costs.pairs[i], costs.alone[i]) }
  least
}

fn row_above(below: [Int], pairs: [Int], alone: Int) -> List<Int> {
  var row = List.filled(below.size, 0)
  row[pairs.size] = alone + below[pairs.size]
  for j in reverse 0..pairs.size {
    row[j] = min(pairs[j] + below[j + 1], min(alone + below[j], gap_cost + row[j + 1]))
  }

  row
}
