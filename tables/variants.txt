# The invisible characters that select letter shapes in traditional Mongolian script.
U+180B..U+180D  # free variation selectors one to three
U+180E          # vowel separator
U+180F          # free variation selector four
U+200C..U+200D  # zero width non-joiner and joiner

# Letters that look alike.
same U+1823 U+1824  # o and u
same U+1825 U+1826  # oe and ue
same U+1832 U+1833  # t and d

# Space, tab, LF, CR and the narrow no-break space.
gap U+0020 U+0009 U+000A U+000D U+202F
