import ./score { parse }

fn compacted_text(text: Str) -> List<Key> { compacted(of_score(parse(text))) }

test "a score is moved to time 0, and its common step becomes 1" {
  expect compacted_text("7 60\n127 62\n127 50\n367 0") == of_score(parse("0 60\n1 62\n1 50\n3 0"))
  expect compacted_text("4 1\n6 1\n9 1") == of_score(parse("0 1\n2 1\n5 1"))
  expect compacted_text("4294967295 3\n4294967295 9") == [3, 9]
  expect compacted_text("") == []
}
