// The file format of a cover. Inside its envelope, a file has:
//
//   the number of motifs
//   for each motif, a trail of its notes and then a trail of its shifts
//   a trail of the leftover notes
//
// A trail is a count and then that many points. Each point is written as its step from the one
// before, or from (0, 0) if it's the first: the change in time, and then the change in pitch.
// Counts are LEB128 and changes are signed LEB128, so most points take two bytes.
//
// Each part has a spec function that gives its bytes. Its writer claims to append those, and its
// reader claims that if they come next, it returns the same value and moves past them.

must not panic

import cursor
import leb128
import ./cover { Cover, Motif }
import ./score { Delay, Interval, Note, Pitch, Shift, Time }

// A body whose checksum is right, but that no packer would write.
pub data Malformed {}

Malformed is Shown {
  fn text(self) -> Text { "its contents are malformed" }
}

pub fn encode(cover: Cover) -> List<u8> {
  claim result == motifs_bytes(cover.motifs) + notes_bytes(cover.leftovers)

  var body = List<u8>()
  put_motifs(edit body, cover.motifs)
  put_notes(edit body, cover.leftovers)
  body
}

pub fn decode(body: [u8]) -> Cover fails Malformed {
  claim every cover: Cover {
    if body == motifs_bytes(cover.motifs) + notes_bytes(cover.leftovers) {
      succeeds and result == cover
    }
  }

  var input = cursor.new(body)
  motifs = read_motifs(edit input)
  leftovers = read_notes(edit input)
  if not input.is_at_end() { fail Malformed {} }
  Cover { motifs, leftovers }
}

pub proof fn reads_back(cover: Cover) { claim decode(encode(cover)) == cover }

// ## Motifs

spec fn motifs_bytes(motifs: [Motif]) -> List<u8> {
  leb128.encoding(motifs.size) + motifs.flat_map(motif_bytes)
}

fn put_motifs(edit out: List<u8>, motifs: [Motif]) {
  claim out == old out + motifs_bytes(motifs)

  leb128.put(edit out, u64(motifs.size))
  for i, motif in motifs {
    invariant out == old out + leb128.encoding(motifs.size) + motifs[..i].flat_map(motif_bytes)

    put_notes(edit out, motif.notes)
    put_trail(edit out, motif.shifts)
  }
}

fn read_motifs(edit input: cursor.Cursor) -> List<Motif> {
  claim every motifs: List<Motif> {
    if (old input.rest).starts_with(motifs_bytes(motifs)) {
      succeeds and result == motifs and old input.rest == motifs_bytes(motifs) + input.rest
    }
  }

  count = input.varint_size() catch _ { fail Malformed {} }
  var found = List<Motif>()
  for i in 0..count {
    invariant every motifs: List<Motif> {
      if (old input.rest).starts_with(motifs_bytes(motifs)) {
        count == motifs.size
          and found == motifs[..i]
          and old input.rest
            == leb128.encoding(count) + motifs[..i].flat_map(motif_bytes) + input.rest
      }
    }

    found.push(read_motif(edit input))
  }

  found
}

spec fn motif_bytes(motif: Motif) -> List<u8> {
  notes_bytes(motif.notes) + trail_bytes(motif.shifts)
}

fn read_motif(edit input: cursor.Cursor) -> Motif {
  claim every motif: Motif {
    if (old input.rest).starts_with(motif_bytes(motif)) {
      succeeds and result == motif and old input.rest == motif_bytes(motif) + input.rest
    }
  }

  notes = read_notes(edit input)
  shifts = read_trail(edit input)
  if notes.is_empty() or shifts.is_empty() { fail Malformed {} }
  Motif { notes, shifts }
}

// ## Notes, which are written as their shifts from (0, 0)

fn from_origin(note: Note) -> Shift { Shift { time: note.time, pitch: note.pitch } }

spec fn notes_bytes(notes: [Note]) -> List<u8> { trail_bytes(notes.map(from_origin)) }

fn put_notes(edit out: List<u8>, notes: [Note]) {
  claim out == old out + notes_bytes(notes)

  put_trail(edit out, notes.map(from_origin))
}

fn read_notes(edit input: cursor.Cursor) -> List<Note> {
  claim every notes: List<Note> {
    if (old input.rest).starts_with(notes_bytes(notes)) {
      succeeds and result == notes and old input.rest == notes_bytes(notes) + input.rest
    }
  }

  points = read_trail(edit input)
  var found = List<Note>()
  for point in points {
    time = Time.of(point.time) else fail Malformed {}
    pitch = Pitch.of(point.pitch) else fail Malformed {}
    found.push(Note { time, pitch })
  }

  found
}

// ## Trails

const origin = Shift { time: 0, pitch: 0 }

spec fn trail_bytes(points: [Shift]) -> List<u8> {
  leb128.encoding(points.size) + steps_bytes(origin, points)
}

spec fn steps_bytes(from: Shift, points: [Shift]) -> List<u8> {
  first = points.first() else return []
  step_bytes(from, first) + steps_bytes(first, points[1..])
}

fn put_trail(edit out: List<u8>, points: [Shift]) {
  claim out == old out + trail_bytes(points)

  leb128.put(edit out, u64(points.size))
  var previous = origin
  for i, point in points {
    invariant out + steps_bytes(previous, points[i..]) == old out + trail_bytes(points)

    leb128.put_signed(edit out, point.time - previous.time)
    leb128.put_signed(edit out, point.pitch - previous.pitch)
    previous = point
  }
}

fn read_trail(edit input: cursor.Cursor) -> List<Shift> {
  claim every points: List<Shift> {
    if (old input.rest).starts_with(trail_bytes(points)) {
      succeeds and result == points and old input.rest == trail_bytes(points) + input.rest
    }
  }

  // Nothing is reserved by the count, so a false one costs no memory.
  count = input.varint_size() catch _ { fail Malformed {} }
  var found = List<Shift>(), previous = origin
  for i in 0..count {
    invariant every points: List<Shift> {
      if (old input.rest).starts_with(trail_bytes(points)) {
        count == points.size
          and found == points[..i]
          and input.rest.starts_with(steps_bytes(previous, points[i..]))
          and (old input.rest)[trail_bytes(points).size..]
            == input.rest[steps_bytes(previous, points[i..]).size..]
      }
    }

    previous = read_step(edit input, previous)
    found.push(previous)
  }

  found
}

spec fn step_bytes(from: Shift, to: Shift) -> List<u8> {
  leb128.signed_encoding(to.time - from.time) + leb128.signed_encoding(to.pitch - from.pitch)
}

fn read_step(edit input: cursor.Cursor, from: Shift) -> Shift {
  claim every to: Shift {
    if (old input.rest).starts_with(step_bytes(from, to)) {
      succeeds and result == to and old input.rest == step_bytes(from, to) + input.rest
    }
  }

  time = Delay.of(read_change(edit input, from.time)) else fail Malformed {}
  pitch = Interval.of(read_change(edit input, from.pitch)) else fail Malformed {}
  Shift { time, pitch }
}

// Returns `from` plus the change that comes next.
fn read_change(edit input: cursor.Cursor, from: Int) -> Int {
  change = input.signed_varint() catch _ { fail Malformed {} }
  from.checked_add(change) else fail Malformed {}
}

// ## Sizes

// No number takes more than ten bytes, and none of a point's more than five.
pub proof fn size_is_limited(found: Cover) {
  claim (motifs_bytes(found.motifs) + notes_bytes(found.leftovers)).size
    <= 20 + 20 * found.motifs.sum(cover.points_in) + 10 * found.leftovers.size

  motifs_are_limited(found.motifs)
  steps_are_limited(origin, found.leftovers.map(from_origin))
}

proof fn motifs_are_limited(motifs: [Motif]) {
  claim motifs.flat_map(motif_bytes).size <= 20 * motifs.sum(cover.points_in)

  if motifs.last() is some(last) {
    motifs_are_limited(motifs[..motifs.size - 1])
    steps_are_limited(origin, last.notes.map(from_origin))
    steps_are_limited(origin, last.shifts)
  }
}

proof fn steps_are_limited(from: Shift, points: [Shift]) {
  claim steps_bytes(from, points).size <= 10 * points.size

  if points.first() is some(first) {
    // Each of a step's two changes takes at most five bytes.
    prove step_bytes(from, first).size <= 10

    steps_are_limited(first, points[1..])
  }
}
