// Why sorting one text with end marks sorts the suffixes of separate manuscripts.
part of segment_format

// The symbols have this text at `start`, above all the marks, and then the end mark `index`.
spec fn has_marked(symbols: [u32], start: Int, text: [Char], index: Int, mark_count: Int) -> Bool {
  0 <= start
    and start + text.size < symbols.size
    and symbols[start + text.size] == index
    and every at, letter in text { symbols[start + at] == mark_count + Int(letter) }
}

// The symbols are the marked texts, one after another.
spec fn are_marked(symbols: [u32], entries: [Entry], texts: [List<Char>], mark_count: Int) -> Bool {
  entries.size == texts.size
    and symbols.size == start_of(entries, texts, texts.size)
    and every i, entry in entries {
      entry.first_position == start_of(entries, texts, i)
        and has_marked(symbols, entry.first_position, texts[i], i, mark_count)
    }
}

spec fn start_of(entries: [Entry], texts: [List<Char>], index: Int) -> Int {
  require 0 <= index <= entries.size, entries.size == texts.size

  if index == 0 {
    0
  } else {
    entries[index - 1].first_position + texts[index - 1].size + 1
  }
}

spec fn is_sorted_text(sealed: Sealed, symbols: [u32]) -> Bool {
  are_apart(sealed.entries, sealed.texts)
    and are_marked(symbols, sealed.entries, sealed.texts, sealed.texts.size)
}

proof fn end_marks_sort_suffixes(sealed: Sealed, symbols: [u32], order: [u32]) {
  require is_sorted_text(sealed, symbols), is_suffix_array(symbols, order)
  require sealed.texts.size <= order.size, sealed.positions == order[sealed.texts.size..]
  claim sealed.is_sorted() and sealed.lists_every_letter()

  mark_count = sealed.texts.size
  prove every slot, position in sealed.positions { sealed.suffix(position).letters.size > 0 } by {
    marks_come_first(sealed, symbols, order, mark_count + slot)
    symbol_at(sealed, symbols, position)
  }

  prove every i, text in sealed.texts {
    every at in 0..text.size {
      any position in sealed.positions { position == sealed.entries[i].first_position + at }
    }
  } by {
    letter_is_listed(sealed, symbols, order, sealed.entries[i].first_position + at)
  }

  prove every j in 0..sealed.positions.size {
    every i in 0..j {
      sealed.suffix(sealed.positions[i]).is_before(sealed.suffix(sealed.positions[j]))
    }
  } by {
    marks_end_comparisons(sealed, symbols, order[mark_count + i], order[mark_count + j])
  }
}

proof fn letter_is_listed(sealed: Sealed, symbols: [u32], order: [u32], at: Int) {
  require is_sorted_text(sealed, symbols), is_suffix_array(symbols, order)
  require sealed.texts.size <= order.size, sealed.positions == order[sealed.texts.size..]
  require 0 <= at < symbols.size, symbols[at] >= sealed.texts.size
  claim any position in sealed.positions { position == at }

  if order.find_where(listed => listed == at) is some(slot) {
    marks_come_first(sealed, symbols, order, slot)
  }
}

// A symbol is either the first letter of the suffix there, or else its own manuscript's end mark.
proof fn symbol_at(sealed: Sealed, symbols: [u32], position: Int) {
  require is_sorted_text(sealed, symbols), 0 <= position < symbols.size

  spec suffix = sealed.suffix(position)
  spec symbol = Int(symbols[position])
  claim if suffix.letters.size > 0 {
    symbol == sealed.texts.size + Int(suffix.letters[0])
      and position + 1 < symbols.size
      and sealed.suffix(position + 1).letters == suffix.letters[1..]
      and sealed.suffix(position + 1).name == suffix.name
  } else {
    symbol < sealed.texts.size
      and suffix.name == sealed.entries[symbol].name.bytes
      and position == sealed.entries[symbol].first_position + sealed.texts[symbol].size
  }
}

// A comparison is decided by the first end mark that it reaches, if not before.
proof fn marks_end_comparisons(sealed: Sealed, symbols: [u32], a: Int, b: Int) {
  require is_sorted_text(sealed, symbols), 0 <= a < symbols.size, 0 <= b < symbols.size
  require is_suffix_before(symbols, a, b)
  claim sealed.suffix(a).is_before(sealed.suffix(b))
  decreases symbols.size - a

  symbol_at(sealed, symbols, a)
  not_before_itself(symbols, a)
  if symbols[a] == symbols[b] and symbols[a] >= sealed.texts.size {
    marks_end_comparisons(sealed, symbols, a + 1, b + 1)
  }
}

proof fn not_before_itself(symbols: [u32], at: Int) {
  require 0 <= at <= symbols.size
  claim not is_suffix_before(symbols, at, at)
  decreases symbols.size - at

  if at < symbols.size { not_before_itself(symbols, at + 1) }
}

// The first slots have the end marks, in order, and all the others have letters.
proof fn marks_come_first(sealed: Sealed, symbols: [u32], order: [u32], last_slot: Int) {
  require is_sorted_text(sealed, symbols),
    is_suffix_array(symbols, order),
    0 <= last_slot < order.size
  claim every slot in 0..=last_slot {
    min(Int(symbols[order[slot]]), sealed.texts.size) == min(slot, sealed.texts.size)
  }

  decreases last_slot

  position = order[last_slot]
  if last_slot > 0 {
    marks_come_first(sealed, symbols, order, last_slot - 1)
    prove is_suffix_before(symbols, order[last_slot - 1], position)
    not_before_itself(symbols, position)
    symbol_at(sealed, symbols, order[last_slot - 1])
    symbol_at(sealed, symbols, position)
  }

  prove symbols[position] >= min(last_slot, sealed.texts.size)

  if last_slot < sealed.texts.size {
    mark = sealed.entries[last_slot].first_position + sealed.texts[last_slot].size
    prove symbols[mark] == last_slot
    if order.find_where(listed => listed == mark) is some(slot) {
      prove slot >= last_slot
      prove slot == last_slot or is_suffix_before(symbols, position, mark)
    }

    prove symbols[position] <= last_slot
  }
}
