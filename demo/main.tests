test "the careless version has three bugs" {
  groups = drill_adding(add_carelessly).groups()
  expect groups.map(group => group.first.problem.kind) == [:leak, :wild_free, :broken_data]
  expect groups.map(group => group.first.fault) == [:once(2), :once(3), :once(3)]
}

test "the careful version has none" {
  report = drill_adding(add_carefully)
  expect report.is_clean() and report.clean_failure is none and report.runs == 7
}
