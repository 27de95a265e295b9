import ./keys
import ./score { parse }

test "a tie goes to the longer shift, then the earlier phrase, and then the longer one" {
  tied = Worth { new_notes: 6, cost: 4 }
  leader = Leader { phrase: [5, 6, 7, 8], shift: 300, worth: Worth { new_notes: 3, cost: 2 } }
  expect leader.loses_to([9, 10, 11], 301, tied) and not leader.loses_to([0, 1, 2], 299, tied)
  expect leader.loses_to([4, 5, 6], 300, tied) and not leader.loses_to([6, 7, 8, 9, 10], 300, tied)
  expect leader.loses_to([5, 6, 7, 8, 9], 300, tied) and not leader.loses_to([5, 6, 7], 300, tied)
}

test "a run's grade allows for a piece that's too short to be tried yet" {
  // Four notes come eight times. The run has those, and one or two others that never come again.
  var text = "0 100\n1 110\n"
  for entry in 1..=8 {
    for (time, pitch) in [(0, 60), (1, 67), (3, 64), (4, 59)] {
      text.add("{10 * entry + time} {pitch}\n")
    }
  }

  notes = keys.of_score(parse(text))
  scene = Scene { coverage: Coverage.new(notes), sieve: Sieve.new(notes) }
  run: List<u32> = if each(true, false) { [0, 6, 7, 8, 9] } else { [0, 1, 6, 7, 8, 9] }
  var judge = Judge.new(notes.size)
  judge.start_round(5)
  grade = judge.try_run(scene, run, 256)
  expect judge.leader.phrase.is_empty()

  judge.start_round(3)
  _ = judge.try_run(scene, run, 256)
  expect judge.leader.phrase == [6, 7, 8, 9] and judge.leader.worth == Worth.of(4, 8, 32)
  expect grade >= judge.leader.worth.grade()
}
