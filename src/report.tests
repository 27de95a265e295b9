test "notes that start together are shown as a chord" {
  expect melody(in_order(score.parse("0 E4\n0 C4\n2 G4"))) == ["C4/E4", "G4"]
}

test "a long list goes on under its first item" {
  item = "x".repeat(40)
  expect wrapped("ab", [item, item, item], ",") == "ab {item}, {item},\n   {item}\n"
}
