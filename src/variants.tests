test "every variant number is dropped, with the spaces before it" {
  expect without_numbers(each("read(2)", "read (12)", "read(2)(1)", "read  (0) (007)")) == "read"
  expect without_numbers("read{each("\u{a0}", "\u{3000} ")}(2)") == "read"
  expect without_numbers("read({"9".repeat(40)})") == "read"
}

test "other brackets are part of the spelling" {
  spelling = each(
    "friend(s)",
    "b(2)b",
    "a()",
    "(2)",
    "a(2",
    "a2)",
    "a(2))",
    "a((2))",
    "a( 2)",
    "a(2 )",
    "a(-2)",
    "a(2a)",
    "a(1.2)",
    "a[2]",
    "a(٢)",
    "a(²)",
    "a（2）",
    "a(2)\u{301}",
  )
  expect without_numbers(spelling) == spelling
  expect without_numbers("{spelling}(3)") == spelling
}
