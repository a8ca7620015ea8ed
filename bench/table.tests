import ../test/helpers { every_fault }

test "a drill of a small table finds what a fresh copy of the heap does for each run" {
  names = key_names(70)
  (start, header) = table_of(names[..30])
  report = drill_table(30, 40, true)
  expect drill_table(30, 40, false) == report

  expect report.findings == every_fault(report.allocations).flat_map(fault => {
    oomdrill.replay(
      start,
      fault,
      (edit heap) => insert_all(edit heap, header, names[30..]),
      (edit heap, _) => is_sound(edit heap, header),
    ).findings
  })

  // The table doubles twice, and each entry's key leaks in both modes.
  expect report.allocations == 3 * 40 + 2 and report.findings.size == 2 * 40
}

test "roots find just what a check that declares every block does" {
  expect drill_table(30, 40, each(true, false), has_roots: true) == drill_table(30, 40, true)
}
