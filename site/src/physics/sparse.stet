// Solves a symmetric, positive definite system of equations in which most coefficients are zero.
//
// A rope's nodes only touch their neighbors, so eliminating the least connected unknowns first
// keeps the work close to linear. That order depends only on which unknowns are coupled, so it's
// planned once and used for every solve. The lists hold i32s, which are typed arrays in a browser.

pub type Plan {
  // The unknowns, in the order that they're eliminated.
  order: List<i32>,
  // The entries of the nth unknown to go are `starts[n]..starts[n + 1]`. Each couples it to a later
  // unknown, which `partners` names.
  starts: List<i32>,
  partners: List<i32>,
  // For each pair of one unknown's entries, the entry that couples their two partners.
  fills: List<i32>,
  // The entry for each of the couplings that the plan was made from.
  pub readonly entries: List<i32>,
}

pub data Matrix { diagonal: List<F64>, off_diagonal: List<F64> }

pub fn Plan.new(size: Size, couplings: [(Int, Int)]) -> Plan {
  var order = List<i32>(), starts: List<i32> = [0], partners = List<i32>()
  var entry_of = Map<Int, i32>()
  for (unknown, later) in eliminate_in_turn(size, couplings) {
    for partner in later {
      entry_of[pair_key(unknown, partner, size)] = i32(partners.size)
      partners.push(i32(partner))
    }

    order.push(i32(unknown))
    starts.push(i32(partners.size))
  }

  var fills = List<i32>()
  for turn in 0..size {
    for first in starts[turn]..starts[turn + 1] {
      for second in first + 1..starts[turn + 1] {
        fills.push(entry_between(entry_of, partners[first], partners[second], size))
      }
    }
  }

  entries = couplings.map(((a, b)) => entry_between(entry_of, a, b, size))
  Plan { order, starts, partners, fills, entries }
}

fn pair_key(a: Int, b: Int, size: Size) -> Int { min(a, b) * size + max(a, b) }

fn entry_between(entry_of: Map<Int, i32>, a: Int, b: Int, size: Size) -> i32 {
  entry_of.get(pair_key(a, b, size)) else panic("two coupled unknowns have no entry")
}

// Gives each unknown in its turn, with those that it's still coupled to by then.
fn eliminate_in_turn(size: Size, couplings: [(Int, Int)]) -> List<(Int, List<Int>)> {
  var neighbors = List.filled(size, List<Int>())
  for (a, b) in couplings {
    if neighbors[a].has(b) { continue }
    neighbors[a].push(b)
    neighbors[b].push(a)
  }

  var turns = List<(Int, List<Int>)>(), is_gone = List.filled(size, false)
  var most_neighbors = 0
  while turns.size < size {
    for unknown in 0..size {
      if is_gone[unknown] or neighbors[unknown].size > most_neighbors { continue }
      is_gone[unknown] = true
      turns.push((unknown, bypass(edit neighbors, unknown)))
    }

    most_neighbors += 1
  }

  turns
}

// Takes an unknown out, couples its neighbors to each other, and returns them.
fn bypass(edit neighbors: List<List<Int>>, unknown: Int) -> List<Int> {
  around = replace(edit neighbors[unknown], [])
  for a in around {
    neighbors[a].retain(b => b != unknown and not around.has(b))
    neighbors[a].append(around.filter(b => b != a))
  }

  around
}

pub fn Plan.zero_matrix(self) -> Matrix {
  Matrix { diagonal: List.filled(@order.size, 0.0), off_diagonal: List.filled(@partners.size, 0.0) }
}

// Replaces `values`, the right-hand side, with the solution. This uses the matrix up.
pub fn Plan.solve(self, edit matrix: Matrix, edit values: List<F64>) {
  var next_fill: i32 = 0
  for turn, unknown in @order {
    end = @starts[turn + 1]
    for entry in @starts[turn]..end {
      partner = @partners[entry]
      factor = matrix.off_diagonal[entry] / matrix.diagonal[unknown]
      matrix.diagonal[partner] -= factor * matrix.off_diagonal[entry]
      values[partner] -= factor * values[unknown]
      for other in entry + 1..end {
        matrix.off_diagonal[@fills[next_fill]] -= factor * matrix.off_diagonal[other]
        next_fill += 1
      }
    }
  }

  for turn, unknown in reverse @order {
    var rest = values[unknown]
    for entry in @starts[turn]..@starts[turn + 1] {
      rest -= matrix.off_diagonal[entry] * values[@partners[entry]]
    }

    values[unknown] = rest / matrix.diagonal[unknown]
  }
}
