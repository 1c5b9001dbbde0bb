#!/bin/sh
# Releases a program for each kind of type that can be a label. Run it from the project's top after
# changing a proof in core/. It takes a few minutes.
exec test/release_a_caller.sh \
  'Int(word.size)' \
  'u8.wrap(word.size)' \
  'word == "walk"' \
  'word.char_list()[0]' \
  'Duration.from_ms(word.size)' \
  'Size.of(word.size - 5)' \
  'word' \
  'word.char_list()' \
  '[Int(word.size), 0]' \
  '[u8.wrap(word.size); 16]' \
  '[word, word]' \
  '("{word}", word.size)' \
  'Stop { name: word, floor: 1 }' \
  'Place.inside([:named(word), :unknown])'
