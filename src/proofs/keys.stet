// Why a score has the same patterns at a faster tempo.

part of keys

spec fn divides(step: Int, time: Int) -> Bool {
  if step == 0 { time == 0 } else { time % step == 0 }
}

proof fn divides_multiples(a: Int, b: Int, c: Int) {
  require a >= 0, b >= 0, c >= 0, divides(a, b), divides(b, c)

  claim divides(a, c)

  if a > 0 and b > 0 { prove c == a * ((b / a) * (c / b)) }
}

spec fn is_sped_up(fast: Key, slow: Key, start: Int, tick: Int) -> Bool {
  fast % 256 == slow % 256 and slow / 256 == start + fast / 256 * tick
}

proof fn tempo_keeps_patterns(fast: [Key], slow: [Key], start: Int, tick: Int) {
  require are_keys(slow), tick > 0, fast.size == slow.size
  require every i in 0..slow.size { is_sped_up(fast[i], slow[i], start, tick) }

  claim are_keys(fast)
  claim every phrase: List<u32> {
    every at: u32 {
      if occurs(fast, phrase, at) { occurs(slow, phrase, at) }
    }
  } by {
    prove every position in phrase {
      is_note(slow, slow[at] + slow[position] - slow[phrase[0]])
    } by {
      if fast.find_where(key => key == fast[at] + fast[position] - fast[phrase[0]]) is some(to) {
        prove fast[to] / 256 == fast[at] / 256 + fast[position] / 256 - fast[phrase[0]] / 256
        prove slow[to] / 256 == slow[at] / 256 + slow[position] / 256 - slow[phrase[0]] / 256
        prove slow[to] == slow[at] + slow[position] - slow[phrase[0]]
      }
    }
  }
}
