import ./pinned_chart { pinned_grades }

// The proof about `resolve` rests on this.
test "no two grades have the same code" {
  expect every_grade().size == pinned_grades.size
  expect Set.of(every_grade().map(code_of)).size == pinned_grades.size
}
