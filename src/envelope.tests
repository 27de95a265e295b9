test "the envelope, worked by hand" {
  // 0xcbf43926 is the published check value of CRC-32.
  expect seal("123456789") == concat(["FUG1", [0, 0, 0, 9, 0xcb, 0xf4, 0x39, 0x26], "123456789"])
}

test "a file with any one bit flipped is refused" {
  sealed = seal("some body")
  for bit in 0..8 * sealed.size {
    var file = copy sealed
    file[bit / 8] ^= u8(1) << (bit % 8)
    expect open(file) fails _
  }
}

test "a refusal says what's wrong" {
  expect open("") fails :truncated
  expect open("FU") fails :truncated
  expect open("0 C4") fails :not_packed
  expect open(seal("body") + [0]) fails :trailing_bytes
  expect open(seal("body")[..15] + ['!']) fails :wrong_checksum
}
