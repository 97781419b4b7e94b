# The invisible characters that select letter shapes in traditional Mongolian script.
U+180B..U+180D  # free variation selectors one to three
U+180E          # vowel separator
U+180F          # free variation selector four
U+200C..U+200D  # zero width non-joiner and joiner
