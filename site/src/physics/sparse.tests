type Unknown = Int where 0 <= it < 12

test "a solution is found again from the sums that it gives" (
  springs: List<(Unknown, Unknown, u8)>,
  solution: [i8; 12],
) {
  coupled = springs.filter(((a, b, _)) => a != b)
  plan = Plan(12, coupled.map(((a, b, _)) => (Int(a), Int(b))))
  var matrix = plan.zero_matrix()
  matrix.diagonal.fill(1.0)
  var values = solution.map(x => F64(x))
  for i, (a, b, stiffness) in coupled {
    matrix.diagonal[a] += F64(stiffness)
    matrix.diagonal[b] += F64(stiffness)
    matrix.off_diagonal[plan.entries[i]] -= F64(stiffness)
    values[a] += F64(stiffness) * (F64(solution[a]) - F64(solution[b]))
    values[b] += F64(stiffness) * (F64(solution[b]) - F64(solution[a]))
  }

  plan.solve(edit matrix, edit values)
  for i, value in values { expect value.is_near(F64(solution[i]), 1e-6) }
}

test "a ladder stays sparse, however long it is" {
  rungs = List.filled_by(500, i => (2 * i, 2 * i + 1))
  rails = List.filled_by(998, i => (Int(i), i + 2))
  expect Plan(1000, rungs + rails).partners.size < 2000
}
