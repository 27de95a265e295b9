// From a score to a packed file, and back.

must not panic

import ./cover { Cover, Motif }
import ./envelope
import ./keys { max_score_notes }
import ./packed
import ./score { Score }
import ./search { Chosen }

// More than half of each entry that's packed is new, so no score's entries have more notes in all.
const max_entry_notes = 2 * max_score_notes

pub data TooManyNotes {}

TooManyNotes is Shown {
  fn text(self) -> Text { "its entries have more notes than any packed score's" }
}

pub type Unpacked {
  pub readonly cover: Cover,
  pub readonly notes: Score,
  pub readonly file_size: Size,
}
  claim cover.stands_for(@cover, @notes)
  claim is_small_enough(@cover.motifs)

pub fn pack(notes: Score, core_count: Int = 1, chosen: Chosen? = none) -> List<u8> {
  require notes.size <= max_score_notes

  found = search.compress(notes, core_count, chosen)
  proof packed.size_is_limited(found)
  envelope.seal(packed.encode(found))
}

// A file that's returned from here is whole, and all its shifts stay in range.
pub fn unpack(file: [u8]) -> Unpacked {
  claim never panics
  claim before Cover.expand(expanded) { is_small_enough(expanded.motifs) }
  claim every packed.decode(_) returned decoded {
    (fails TooManyNotes(_)) == not is_small_enough(decoded.motifs)
  }

  found = packed.decode(envelope.open(file))
  if not are_within_limit(found.motifs) { fail TooManyNotes {} }
  Unpacked { notes: found.expand(), cover: found, file_size: file.size }
}

// This bounds the memory that a small file can take. The number is written out, so that a change to
// the code's limits can't loosen the claims too.
spec fn is_small_enough(motifs: [Motif]) -> Bool { motifs.sum(cover.notes_in_entries) <= 4_000_000 }

fn are_within_limit(motifs: [Motif]) -> Bool {
  claim result == is_small_enough(motifs)

  var room = max_entry_notes
  for motif in motifs {
    count = motif.notes.size.checked_mul(motif.shifts.size) else return false
    if count > room { return false }
    room -= count
  }

  true
}

// Whatever is packed unpacks to the same notes, and each shift that was stored lands on them.
pub fn unpacks_exactly(notes: Score, core_count: Int, chosen: Chosen?) -> ProofOnly<Bool> {
  require notes.size <= max_score_notes
  claim succeeds and result

  unpacked = unpack(pack(notes, core_count, chosen))
  proof_only(unpacked.notes == notes and cover.stands_for(unpacked.cover, notes))
}

// Notes of the score that were chosen are the first motif of the file.
pub fn chosen_comes_first(notes: Score, core_count: Int, chosen: Chosen) -> ProofOnly<Bool> {
  require notes.size <= max_score_notes, notes.has_all(chosen)
  claim succeeds and result

  unpacked = unpack(pack(notes, core_count, chosen))
  proof_only(cover.begins_with(unpacked.cover.motifs, chosen))
}

// A score's text that's read, packed, unpacked and printed lists the same notes, and no others.
pub fn text_comes_back(text: [u8], core_count: Int, chosen: Chosen?) -> ProofOnly<Bool> {
  claim if score.is_score(text) { succeeds and result }

  notes = score.parse(text)
  if notes.size > max_score_notes { return proof_only(true) }  // The command refuses it.
  printed = score.to_text(unpack(pack(notes, core_count, chosen)).notes)
  proof_only(every note: score.Note { score.lists(printed, note) == score.lists(text, note) })
}

// Whatever is packed is refused as truncated, if only its first bytes are kept.
pub fn truncation_is_refused(notes: Score, core_count: Int, chosen: Chosen?, kept: Size) -> Bool {
  require notes.size <= max_score_notes
  claim result

  file = pack(notes, core_count, chosen)
  if kept >= file.size { return true }
  _ = unpack(file[..kept]) catch e { return e is envelope.Refusal(:truncated) }
  false
}
