fn problem(text: Str) -> Text {
  _ = read_order(text) catch bad { return bad.reason }
  "none"
}

test "an order can be typed with spaces or commas, or pasted from a spreadsheet" {
  expect read_order(each("3 1 2", "3,1,2", " 3,  1 ,2 ", "3\t1\t2")) == [3, 1, 2]
  expect write_order(read_order("12, 10, 11")) == "12 10 11"
}

test "a slip in the order is named" {
  expect problem(" ") == "List the holes, with the hardest first."
  expect problem("1 2 2") == "Hole 2 is listed twice."
  expect problem("4 1 2") == "Hole 3 is missing."
  word = each("0", "19", "-1", "two", "99999999999999999999")
  expect problem("1 {word}") == "“{word}” isn't a hole from 1 to 18."
}
