// Chooses motifs greedily. Each round:
//
// 1. finds the maximal translatable patterns of the notes that no motif covers yet
// 2. cuts each into phrases, since a pattern is usually a real motif and some notes that fit by
//    luck
// 3. looks for each phrase in the whole score, so that an entry may share notes with earlier ones
// 4. takes the phrase that covers the most new notes for each point that it would store

import ./cover { Cover, Motif }
import ./keys { Key }
import ./patterns
import ./recurrences { Finder }
import ./score { Note, Score }

// Two notes are just an interval, which would recur everywhere and explain nothing.
const min_motif_size = 3

// A pattern is cut wherever its next note is more than this many positions on. Its phrases are then
// cut again at half that gap, and so on down to 1.
const widest_gap = 32

// What a motif would do for the cover. A note or a shift costs one point, which is about two bytes,
// and a motif's two counts cost one more.
data Worth { new_notes: Int, cost: Int }

const break_even = Worth { new_notes: 1, cost: 1 }

fn Worth.beats(self, other: Worth) -> Bool { @new_notes * other.cost > other.new_notes * @cost }

fn cost_of(notes: Int, entries: Int) -> Int { notes + entries + 1 }

type Search { notes: [Key], finder: Finder, is_covered: List<Bool>, uncovered_count: Int }

// Returns the fewest entries with which a motif of this size could beat `rival`, if all its notes
// were new. However many it has, it's worth less than its size.
fn entries_to_beat(rival: Worth, size: Int) -> Int? {
  margin = size * rival.cost - rival.new_notes
  if margin <= 0 { none } else { rival.new_notes * (size + 1) / margin + 1 }
}

// The best phrase of a round so far. It's empty until one does better than break even.
data Leader { phrase: List<u32> = [], worth: Worth = break_even }

pub fn compress(notes: Score) -> Cover {
  claim cover.stands_for(result, notes)

  Cover.of(notes, find_motifs(notes)) else panic("the search proposed a motif that doesn't fit")
}

// Returns the motifs in the order they were chosen. Each has its first note at time 0, at the pitch
// of its first entry.
fn find_motifs(notes: Score) -> List<Motif> {
  keyed = keys.of_score(notes)
  var search = Search {
    notes: keyed,
    finder: Finder.new(keyed),
    is_covered: List.filled(keyed.size, false),
    uncovered_count: keyed.size,
  }

  var motifs = List<Motif>()
  while search.best_phrase() is some(phrase) { motifs.push(search.take_motif(phrase)) }
  motifs
}

fn Search.best_phrase(edit self) -> List<u32>? {
  var uncovered = List<u32>()
  for position, is_covered in @is_covered {
    if not is_covered { uncovered.push(u32(position)) }
  }

  var leader = Leader {}, pattern = List<u32>()
  patterns.each_pattern(uncovered.map(at => @notes[at]), min_motif_size, (_, indexes) => {
    pattern.clear()
    for index in indexes { pattern.push(uncovered[index]) }
    @try_phrases(pattern, widest_gap, edit leader)
  })

  if leader.phrase.is_empty() { none } else { leader.phrase }
}

// Cuts the pattern at each gap that's wider than `gap`, and tries the phrases and their own
// phrases.
fn Search.try_phrases(edit self, pattern: [u32], gap: Int, edit leader: Leader) {
  var start = 0
  for end in 1..=pattern.size {
    if end < pattern.size and pattern[end] - pattern[end - 1] <= gap { continue }

    phrase = pattern[start..end]
    start = end

    if phrase.size < min_motif_size { continue }

    // If it's too short to win, then so are its own phrases.
    entries_needed = entries_to_beat(leader.worth, phrase.size) else continue
    was_tried = gap < widest_gap and phrase.size == pattern.size
    if not was_tried { @try_phrase(phrase, entries_needed, edit leader) }
    if gap > 1 { @try_phrases(phrase, gap / 2, edit leader) }
  }
}

fn Search.try_phrase(edit self, phrase: [u32], entries_needed: Int, edit leader: Leader) {
  // A long phrase can't win even by covering everything. This keeps a very regular score quick.
  at_best = Worth { new_notes: @uncovered_count, cost: cost_of(phrase.size, entries_needed) }
  if not at_best.beats(leader.worth) { return }

  var newly_covered = List<u32>()
  entries = @cover_with(phrase, entries_needed, edit newly_covered)
  for position in newly_covered { @is_covered[position] = false }

  worth = Worth { new_notes: newly_covered.size, cost: cost_of(phrase.size, entries.size) }
  if worth.beats(leader.worth) { leader = Leader { phrase: copy phrase, worth } }
}

// Marks the notes of the phrase's entries as covered, and returns the position where each starts.
// An occurrence only counts as an entry if more than half of its notes are new. If there are fewer
// than `wanted`, it may find none.
fn Search.cover_with(
  edit self,
  phrase: [u32],
  wanted: Int,
  edit newly_covered: List<u32>,
) -> List<u32> {
  var entries = List<u32>()
  @finder.each_occurrence(phrase, wanted, landed => {
    if 2 * landed.count(position => not @is_covered[position]) <= landed.size { return }

    entries.push(landed[0])
    for position in landed {
      if not replace(edit @is_covered[position], true) { newly_covered.push(position) }
    }
  })

  entries
}

fn Search.take_motif(edit self, phrase: [u32]) -> Motif {
  var newly_covered = List<u32>()
  entries = @cover_with(phrase, 1, edit newly_covered).map(at => keys.to_note(@notes[at]))
  @uncovered_count -= newly_covered.size

  head = Note { time: 0, pitch: entries[0].pitch }
  to_head = keys.of_note(head) - @notes[phrase[0]]
  Motif {
    notes: phrase.map(position => keys.to_note(@notes[position] + to_head)),
    shifts: entries.map(entry => keys.shift_between(head, entry)),
  }
}
