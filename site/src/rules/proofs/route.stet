part of route

spec fn is_word(word: [u8]) -> Bool {
  word.size > 0 and every byte in word { byte > ' ' }
}

proof fn is_one_word(word: [u8]) {
  require is_word(word)
  claim word.word_list() == [word]
}

proof fn a_word_is_added(text: [u8], word: [u8]) {
  require is_word(word)
  claim (text + " " + word).word_list() == text.word_list() + [word]
  decreases text.size

  start = text.word_start(0)
  whole = text + " " + word
  if start < text.size {
    end = text.word_end(start + 1)
    prove whole.word_start(0) == start
    prove whole.word_end(start + 1) == end
    prove whole[end..] == text[end..] + " " + word
    a_word_is_added(text[end..], word)
  } else {
    prove whole.word_start(0) == text.size + 1
    prove whole.word_end(text.size + 2) == whole.size
  }
}
