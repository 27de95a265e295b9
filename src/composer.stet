// Generates a fugue in three voices.
//
// The exposition brings the voices in one by one, each with the subject and then the two
// countersubjects. Episodes then take a sequence round the circle of fifths to a new key, for a
// pair of entries. The last episode leads home, to a stretto and a cadence.

import random
import ./counterpoint { Line, Mode, Tone }
import ./score { Note, Pitch, Score, bar, beat }

// The exposition has three entries and the stretto two. Each further entry adds about 85 notes.
pub type EntryCount = Int where 5 <= it <= 10_000, "has to be from 5 to 10000"

pub table Material | title: Str {
  subject          | "subject"
  countersubject_1 | "counter 1"
  countersubject_2 | "counter 2"
  episode          | "episodes"
  free             | "free"
}

// One voice's playing of some material.
pub data Statement { material: Material, notes: List<Note> }

pub data Fugue { tonic: Pitch, mode: Mode, plan: List<Statement> }

pub fn Fugue.notes(self) -> Score { Set.of(@plan.flat_map(statement => statement.notes)) }

pub fn Fugue.title(self) -> Text { "Fugue in {score.class_name(@tonic)} {@mode.name}" }

table Voice | middle: Pitch {
  soprano   | 74
  alto      | 62
  bass      | 48
}

// The lines that sound together in an entry.
const entry_materials: [Material; 3] = [:subject, :countersubject_1, :countersubject_2]

// Harmonies, as the root of each beat's chord.
const subject_harmonies: List<List<Int>> = [
  [0, 0, 3, 3, 4, 4, 0, 0],
  [0, 0, 5, 3, 4, 4, 0, 0],
  [0, 4, 0, 3, 1, 4, 0, 0],
]

const episode_harmony = [4, 4, 0, 0]
const half_cadence_harmony = [0, 3, 1, 4]

// A score doesn't keep how its notes are spelled, so these are the keys whose sharps and flats best
// match the fixed names of pitches: C major, F major and G minor.
const home_keys: List<(Pitch, Mode)> = [(0, :major), (5, :major), (7, :minor)]

// Any other key is counted in fifths above the home key, so that 1 is the dominant.
const middle_keys = [-2, -1, 1]

type Composer {
  rng: random.Rng,
  fugue: Fugue,
  entry_lines: List<Line>,
  episode_lines: List<Line>,
  time: Int = 0,
  key: Int = 0,
}

// The same seed always gives the same fugue.
pub fn compose(seed: Int, entries: EntryCount) -> Fugue {
  claim result.notes().size > 0

  var composer = Composer.new(seed)
  composer.exposition()

  middle_entries = entries - 5
  for done in 0..middle_entries by 2 {
    composer.episode(composer.choose_key())
    composer.middle_entries(min(middle_entries - done, 2))
  }

  composer.episode(0)
  composer.stretto()
  composer.cadence()
  take composer.fugue
}

fn Composer.new(seed: Int) -> Composer {
  var rng = random.new(seed)
  (tonic, mode) = home_keys[rng.below(home_keys.size)]
  harmony = subject_harmonies[rng.below(subject_harmonies.size)]
  entry_lines = counterpoint.invent(edit rng, mode, harmony, entry_materials.size)
  episode_lines = counterpoint.invent(edit rng, mode, episode_harmony, 3)
  Composer { rng, fugue: Fugue { tonic, mode, plan: [] }, entry_lines, episode_lines }
}

// ## The sections

fn Composer.exposition(edit self) {
  voices = @shuffled_voices()
  for entry in 0..voices.size {
    @key = entry % 2  // The second entry is the answer, in the dominant.
    for line in 0..=entry {
      @play(entry_materials[line], @entry_lines[line], voices[entry - line])
    }

    @time += 2 * bar
  }
}

// The voices trade the three lines, and a second entry in a row answers the first.
fn Composer.middle_entries(edit self, count: Int) {
  for entry in 0..count {
    if entry > 0 { @key += 1 }
    for line, voice in @shuffled_voices() {
      @play(entry_materials[line], @entry_lines[line], voice)
    }

    @time += 2 * bar
  }
}

// One bar comes again in each key on the way to `goal`, and a free bar then prepares the entry.
fn Composer.episode(edit self, goal: Int) {
  voices = @shuffled_voices()
  for key in route(@key, goal) {
    @key = key
    for i, voice in voices { @play(:episode, @episode_lines[i], voice) }
    @time += bar
  }

  @free_bar()
}

// Returns the keys after `from` on the way to `goal`. A sequence needs at least two.
fn route(from: Int, goal: Int) -> List<Int> {
  distance = (goal - from).abs()
  if distance < 2 { return [goal + 1, goal] }
  List.filled_by(distance, i => from + (i + 1) * (goal - from).sign())
}

// A second voice starts the subject before the first has finished, on the beat where it fits best.
fn Composer.stretto(edit self) {
  subject = copy @entry_lines[0]
  delays = [2 * beat, 3 * beat, 4 * beat, 5 * beat, 6 * beat]
  delay = delays.min_by(delay => {
    counterpoint.clashes(@fugue.mode, subject, delayed(subject, delay), 2 * bar)
  }) else panic("there are delays to choose from")

  @play(:subject, subject, :soprano)
  @play(:subject, delayed(subject, delay), :alto)
  @play(:free, [Tone { time: 0, degree: 0 }, Tone { time: bar, degree: 0 }], :bass)  // A pedal.
  @time += (2 * bar + delay).round_up(2 * beat)
}

fn delayed(line: [Tone], delay: Int) -> Line {
  line.map(tone => Tone { ..tone, time: tone.time + delay })
}

fn Composer.cadence(edit self) {
  if @time % bar != 0 {
    for i, voice in Voice.all { @play(:free, [Tone { time: 0, degree: 4 - 2 * i }], voice) }
    @time = @time.round_up(bar)
  }

  @free_bar()
  for i, voice in Voice.all {
    @play(:free, [Tone { time: 0, degree: [0, 2, 0][i] }], voice)
  }
}

// A bar that's heard only once, and ends on the dominant.
fn Composer.free_bar(edit self) {
  lines = counterpoint.invent(edit @rng, @fugue.mode, half_cadence_harmony, Voice.all.size)
  for i, voice in @shuffled_voices() { @play(:free, lines[i], voice) }
  @time += bar
}

// ## Placing a line

fn Composer.choose_key(edit self) -> Int {
  @rng.choice(middle_keys.filter(key => key != @key)) else panic("only one key is left out")
}

fn Composer.shuffled_voices(edit self) -> List<Voice> {
  var voices: List<Voice> = [:soprano, :alto, :bass]
  @rng.shuffle(edit voices)
  voices
}

// Adds a line at the current time and in the current key, in the octave that best suits the voice.
fn Composer.play(edit self, material: Material, line: [Tone], voice: Voice) {
  tonic = @fugue.tonic + 7 * @key
  average = line.sum(tone => @fugue.mode.semitones(tone.degree)).floor_div(line.size)
  octaves = (voice.middle - tonic - average + 6).floor_div(12)
  notes = line.map(tone => Note {
    time: @time + tone.time,
    pitch: tonic + 12 * octaves + @fugue.mode.semitones(tone.degree),
  })

  @fugue.plan.push(Statement { material, notes })
}
