// Why neither the sketches nor trying only the quietest servers can hide a tenant from a search.
part of threats

spec fn sketched(servers: [Size]) -> u64 {
  last = servers.last() else return 0
  sketched(servers[..servers.size - 1]) | bit_of(last)
}

proof fn held_bit_is_set(servers: [Size], server: Size) {
  claim if servers.has(server) { (sketched(servers) & bit_of(server)) != 0 }
  decreases servers.size

  if servers.last() is some(last) { held_bit_is_set(servers[..servers.size - 1], server) }
}

proof fn sketches_undercount(servers: [Size], swamped: [Size]) {
  claim (sketched(servers) & ~sketched(swamped)).count_ones() <= working(servers, swamped)
  decreases servers.size

  if servers.last() is some(last) {
    sketches_undercount(servers[..servers.size - 1], swamped)
    held_bit_is_set(swamped, last)
  }
}

spec fn dealt_to(servers: [Size], word: Int, width: Width) -> List<Size> {
  servers.filter(server => word_of(server, width) == word)
}

spec fn is_wide_sketch(words: [u64], servers: [Size], width: Width) -> Bool {
  words.size == width
    and every word, bits in words { bits == sketched(dealt_to(servers, word, width)) }
}

// The working servers that are dealt to the words before `end`.
spec fn working_before(servers: [Size], swamped: [Size], end: Int, width: Width) -> Int {
  servers.count(server => word_of(server, width) < end and not swamped.has(server))
}

proof fn words_undercount(servers: [Size], swamped: [Size], word: Int, width: Width) {
  spec left = sketched(dealt_to(servers, word, width)) & ~sketched(dealt_to(swamped, word, width))
  claim working_before(servers, swamped, word, width) + left.count_ones()
    <= working_before(servers, swamped, word + 1, width)

  sketches_undercount(dealt_to(servers, word, width), dealt_to(swamped, word, width))
}

spec fn bits_left_before(words: [u64], swamped_words: [u64], end: Int) -> Int {
  decreases end

  if not (0 < end <= min(words.size, swamped_words.size)) { return 0 }
  bits_left_before(words, swamped_words, end - 1)
    + bits_left(words[end - 1], swamped_words[end - 1])
}

proof fn wide_sketches_undercount(
  servers: [Size],
  words: [u64],
  swamped: [Size],
  swamped_words: [u64],
  end: Int,
) {
  require 0 <= end <= words.size, words.size >= 1
  require is_wide_sketch(words, servers, words.size),
    is_wide_sketch(swamped_words, swamped, words.size)
  claim bits_left_before(words, swamped_words, end)
    <= working_before(servers, swamped, end, words.size)
  decreases end

  if end > 0 {
    wide_sketches_undercount(servers, words, swamped, swamped_words, end - 1)
    words_undercount(servers, swamped, end - 1, words.size)
  }
}

proof fn a_threat_holds_one(servers: [Size], reordered: [Size], swamped: [Size], need: Int) {
  require is_permutation(servers, reordered), 0 <= need <= servers.size
  claim if working(servers, swamped) < need {
    any server in reordered[..need] { swamped.has(server) }
  }

  prove working(servers, swamped) == working(reordered, swamped)

  count_join(reordered[..need], reordered[need..], server => not swamped.has(server))
  prove reordered[..need] + reordered[need..] == reordered
}
