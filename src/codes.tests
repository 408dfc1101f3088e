test "the longest matching prefix of the named schedule governs" {
  var schedules: Schedules<Int> = store.Table()
  for entry, prefix in ["841451", "8", "841451900000", "8414"] {
    schedules.put(("a", prefix), entry)
  }

  schedules.put(("b", "84145190"), 9)

  expect longest_match(schedules, "a", "841451900000") == Match { prefix: "841451900000", entry: 2 }
  expect longest_match(schedules, "a", "84145190") == Match { prefix: "841451", entry: 0 }
  expect longest_match(schedules, "a", "841459") == Match { prefix: "8414", entry: 3 }
  expect longest_match(schedules, "a", "850110") == Match { prefix: "8", entry: 1 }
  expect longest_match(schedules, "a", "738414") is none
  expect longest_match(schedules, "b", "841451") is none
}

test "a longer code is found past the code itself, and only in the named schedule" {
  var schedules: Schedules<Int> = store.Table()
  for prefix in ["84", "841451", "84145190", "841452"] { schedules.put(("a", prefix), 0) }
  schedules.put(("a-2", "84145210"), 0)

  expect longer_code(schedules, "a", each("841451", "8414519")) == "84145190"
  expect longer_code(schedules, "a", each("841450", "84145110", "84145190", "841452")) is none
}

expect differ_at(:chapter, "841451", "851451") and not differ_at(:chapter, "841451", "842451")
expect differ_at(:heading, "841451", "841551") and not differ_at(:heading, "841451", "841461")

expect differ_at(:subheading, "841451", "841452")
  and not differ_at(:subheading, "841451", "8414519")
