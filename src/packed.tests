const example = Cover {
  motifs: [
    Motif {
      notes: [Note { time: 0, pitch: 60 }, Note { time: 2, pitch: 59 }],
      shifts: [Shift { time: 0, pitch: 0 }, Shift { time: 64, pitch: -5 }],
    },
  ],
  leftovers: [Note { time: 9, pitch: 36 }],
}

// The proofs show that the writer and the reader agree. This shows that they have the right format.
test "the format, worked by hand" {
  notes: List<u8> = [2, 0, 60, 2, 0x7f]
  shifts: List<u8> = [2, 0, 0, 0xc0, 0, 0x7b]
  leftovers: List<u8> = [1, 9, 36]
  expect encode(example) == concat([[1], notes, shifts, leftovers])
  expect encode(Cover { motifs: [], leftovers: [] }) == [0, 0]
}

test "decoding undoes encoding" (cover: Cover) { expect decode(encode(cover)) == cover }

test "a body that ends early or late is refused, even without its envelope" {
  body = encode(example)
  for size in 0..body.size { expect decode(body[..size]) fails Malformed {} }
  expect decode(body + [0]) fails Malformed {}
}

test "what no packer would write is refused" {
  expect decode([1, 0, 1, 0, 0, 0]) fails Malformed {}   // A motif has no notes.
  expect decode([1, 1, 0, 60, 0, 0]) fails Malformed {}  // A motif has no shifts.
  expect decode([0, 1, 0x7f, 60]) fails Malformed {}     // A note comes before time 0.
  expect decode([0, 1, 0, 0x80, 1]) fails Malformed {}   // A note has pitch 128.

  // A count is far too large.
  expect decode([0xff, 0xff, 0xff, 0xff, 0xff, 0x7f]) fails Malformed {}
}
