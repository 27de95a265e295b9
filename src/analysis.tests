test "a place is named by its bar and beat" {
  expect place_name(0) == "1:1" and place_name(15) == "1:4+3" and place_name(36) == "3:2"
}

test "no two motifs have the same name" {
  expect name_of(0) == "A" and name_of(25) == "Z" and name_of(26) == "A2"
  expect Set.of(List.filled_by(1000, i => name_of(i))).size == 1000
}
