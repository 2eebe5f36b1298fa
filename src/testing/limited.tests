test "a script fails if any one of its cases does" {
  expect run_cases([1, 2, 3], tasks.Limits {}, case => case != 2) == 1
  expect run_cases([1, 2, 3], tasks.Limits {}, _ => true) == 0
}
