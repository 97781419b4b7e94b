// Drops the matches that are only part of a word.
part of search

fn Run.keep_whole_words(edit self, rules: CharTable, length: Size) {
  claim @segment.id() == (old self).segment.id()
  claim every sealed: Sealed {
    if succeeds
        and can_quote(@segment, sealed, rules)
        and have_room(sealed, old @positions, length) {
      @positions == (old @positions).filter(position => is_word_in(sealed, position, length))
    }
  }

  breaks = WordBreaks(rules)
  positions = @positions.sorted()
  last = positions.last() else return

  // This goes by position. With millions of matches, a Set would take most of the time.
  var is_kept = List.filled(Int(last) + 1, false)
  stretches = into_stretches(@segment, positions)
  spec var done = List<Position>()
  for index, stretch in stretches {
    invariant done == stretches[..index].flat_map(each => each) and is_kept.size == last + 1
    invariant every sealed: Sealed {
      if can_quote(@segment, sealed, rules) and have_room(sealed, positions, length) {
        every position: Position {
          if position <= last {
            is_kept[position] == (done.has(position) and is_word_in(sealed, position, length))
          }
        }
      }
    }

    mark(edit is_kept, whole_words_in(@segment, stretch, breaks, length))
    spec done = done + stretch
  }

  @positions.retain(position => is_kept[position])
}

fn mark(edit marks: [Bool], positions: [Position]) {
  claim every position: Position {
    if position < marks.size {
      marks[position] == ((old marks)[position] or positions.has(position))
    }
  }

  for marked in positions { marks[marked] = true }
}

fn whole_words_in(
  segment: Segment,
  stretch: [Position],
  breaks: WordBreaks,
  length: Size,
) -> List<Position> {
  require not stretch.is_empty()
  claim every sealed: Sealed {
    if succeeds
        and segment.reads_as(sealed)
        and breaks.are_for(sealed.rules)
        and have_room(sealed, stretch, length)
        and is_stretch(sealed, stretch) {
      result == stretch.filter(position => is_word_in(sealed, position, length))
    }
  }

  // This has one more letter on each side, so a match is only at an end of it if the manuscript
  // ends there.
  (first, last) = (stretch[0], stretch[stretch.size - 1])
  from = if first > segment.entry_at(first).first_position { first - 1 } else { first }
  text = segment.letters_from(from, Int(last - from) + length + 1)
  prove every sealed: Sealed {
    every position in stretch {
      if segment.reads_as(sealed)
          and have_room(sealed, stretch, length)
          and is_stretch(sealed, stretch) {
        is_word_in(sealed, position, length) == word_breaks.is_whole_word(
          sealed.rules,
          text,
          position - from,
          position - from + length,
        )
      }
    }
  }

  stretch.filter(position => {
    start = Int(position - from)
    breaks.surround(text, start, start + length)
  })
}
