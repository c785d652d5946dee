// Text that's joined by spaces splits back into the same words.
part of route

spec fn is_word(word: [u8]) -> Bool {
  word.size > 0 and every byte in word { byte > ' ' }
}

proof fn is_one_word(word: [u8]) {
  require is_word(word)
  claim word.word_list() == [word]
}

proof fn a_word_is_added(text: [u8], word: [u8]) {
  require is_word(word)
  claim (text + " " + word).word_list() == text.word_list() + [word]
  decreases text.size

  start = text.word_start(0)
  if start < text.size {
    end = text.word_end(start + 1)
    a_word_is_added(text[end..], word)
  }
}
