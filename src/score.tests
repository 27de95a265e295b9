test "a score is written in order, with each note once" {
  score = parse("# a comment\n4 Gb4\r\n\n  0 64 \n0\tC4\n4 F#4")
  expect to_text(score) == "0 C4\n0 E4\n4 F#4\n"
  expect to_text(parse("")) == ""
}

test "what's written reads back the same" (notes: List<Note>) {
  expect parse(to_text(Set.of(notes))) == Set.of(notes)
}

test "every pitch has a name that reads back" {
  for pitch in 0..=max_pitch { expect parse_pitch(pitch_name(pitch)) == pitch }
  expect pitch_name(0) == "C-1" and pitch_name(69) == "A4" and pitch_name(127) == "G9"
  expect parse_pitch("B#3") == 60 and parse_pitch("Cb4") == 59
}

test "a short word is a pitch exactly when it's one of these spellings" {
  var spellings = Map<Text, Int>()
  for zeros in ["", "0", "00", "000"] {
    for number in 0..=127 { spellings["{zeros}{number}"] = number }
    for (class, above_c) in [("C", 0), ("Cb", -1), ("C#", 1), ("B", 11), ("Bb", 10), ("B#", 12)] {
      spellings["{class}-{zeros}1"] = above_c
      for octave in 0..=9 {
        spellings["{class}{zeros}{octave}"] = 12 * octave + 12 + above_c
      }
    }
  }

  var words: List<Text> = [""]
  for _ in 0..4 {
    words = words.flat_map(word => "CB#b+-0129".char_list().map(next => "{word}{next}"))
    for word in words {
      expected = if spellings.get(word) is some(pitch) { Pitch.of(pitch) } else { none }
      expect (word, parse_pitch(word)) == (word, expected)
    }
  }
}

test "a mistake is reported with its line" {
  expect parse("0 C4\n\n4") fails BadLine { number: 3, mistake: :not_two_words }
  expect parse("0 C4 E4") fails BadLine { number: 1, mistake: :not_two_words }

  time = each("-1", "1.5", "4294967296", "99999999999999999999")
  expect parse("{time} C4") fails BadLine { number: 1, mistake: :bad_time }

  pitch = each("128", "-1", "H4", "C", "C#", "G#9", "Cb-1", "B#-2", "C9223372036854775807")
  expect parse("0 {pitch}") fails BadLine { number: 1, mistake: :bad_pitch }
}

test "any byte-order mark but one at the very start is a mistake, unless it's in a comment" {
  mark = "\u{feff}"
  start = each("", mark)
  expect parse("{mark}{mark}0 C4") fails BadLine { number: 1, mistake: :bad_time }
  expect parse("{mark}{mark}#") fails BadLine { number: 1, mistake: :not_two_words }
  expect parse("{start} {mark}0 C4") fails BadLine { number: 1, mistake: :bad_time }
  expect parse("{start}0 C4{mark}") fails BadLine { number: 1, mistake: :bad_pitch }
  expect parse("{start}\n{mark}") fails BadLine { number: 2, mistake: :not_two_words }
  expect to_text(parse("{start}#{mark}\n0 C4")) == "0 C4\n"
}

test "no text makes the reader panic" (text: List<u8>) {
  _ = parse(text) catch _ { return }
  _ = parse(concat(["0 ", text])) catch _ { return }
}

test "a note can't be moved out of range" {
  note = Note { time: 4, pitch: 60 }
  expect note.moved(Shift { time: -4, pitch: 67 }) == Note { time: 0, pitch: 127 }
  expect note.moved(Shift { time: -5, pitch: 0 }) is none
  expect note.moved(Shift { time: 0, pitch: 68 }) is none
}
