// Why a score has the same patterns at a faster tempo.

part of keys

spec fn divides(step: Int, time: Int) -> Bool {
  if step == 0 { time == 0 } else { time % step == 0 }
}

spec fn is_sped_up(fast: Key, slow: Key, start: Int, tick: Int) -> Bool {
  fast % 256 == slow % 256 and slow / 256 == start + fast / 256 * tick
}

proof fn tempo_keeps_patterns(fast: [Key], slow: [Key], start: Int, tick: Int) {
  require are_keys(slow), tick > 0, fast.size == slow.size
  require every i in 0..slow.size { is_sped_up(fast[i], slow[i], start, tick) }

  claim are_keys(fast)
  claim every phrase: List<u32> {
    every at: u32 {
      if occurs(fast, phrase, at) { occurs(slow, phrase, at) }
    }
  }
}
