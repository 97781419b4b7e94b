// What a segment's file means, for claims. `segment_format.encode` is proved to write a sound
// segment, and searches are proved to give the right answer from any sound one.
import bytes
import ./block_file { Extent }
import ./char_table { CharTable }
import ./letter_format { letter_bytes }
import ./manuscript { Manuscript, Name }
import ./segment_format { Directory, Entry, Position, footer_size, landmarks_in, position_size }
import ./source_map

// The letters from some place in a manuscript up to its end, and that manuscript's name.
pub spec data Suffix { letters: List<Char>, name: List<u8> }

// The order of results. It knows nothing of segments, so merging them can't change it.
pub spec fn Suffix.is_before(self, other: Suffix) -> Bool {
  @letters < other.letters or (@letters == other.letters and @name < other.name)
}

// A file's contents, and the table and manuscripts that it was made from. `texts` has each entry's
// stripped text, and `positions` is the suffix array.
pub spec data Sealed {
  contents: List<u8> = [],
  rules: CharTable = CharTable.empty(),
  manuscripts: List<Manuscript> = [],
  entries: List<Entry> = [],
  texts: List<List<Char>> = [],
  suffixes: Extent = Extent { start: 0, size: 0 },
  positions: List<Position> = [],
} where texts.size == entries.size and manuscripts.size == entries.size

pub spec fn Sealed.index_of(self, name: Name) -> Int? {
  @entries.find_where(entry => entry.name == name)
}

pub spec fn Sealed.text_of(self, name: Name) -> [Char] {
  if @index_of(name) is some(index) { @texts[index] } else { [] }
}

// The index of the entry that a position belongs to.
pub spec fn Sealed.owner(self, position: Int) -> Int? {
  @entries.find_last_where(entry => entry.first_position <= position)
}

pub spec fn Sealed.suffix(self, position: Int) -> Suffix {
  opaque

  claim result.letters.size == 0 or any text in @texts { result.letters.size <= text.size }

  index = @owner(position) else return Suffix { letters: [], name: [] }
  start = min(position - @entries[index].first_position, @texts[index].size)
  Suffix { letters: @texts[index][start..], name: @entries[index].name.bytes }
}

// The entries have these manuscripts' names, and the texts are what searches should see of them.
pub spec fn describe(
  entries: [Entry],
  texts: [List<Char>],
  rules: CharTable,
  manuscripts: [Manuscript],
) -> Bool {
  entries.size == texts.size == manuscripts.size and every i, each in manuscripts {
    entries[i].name == each.name and texts[i] == rules.letters_in(each.text.chars.remaining())
  }
}

pub spec fn Sealed.is_sound(self) -> Bool {
  describe(@entries, @texts, @rules, @manuscripts)
    and are_apart(@entries, @texts)
    and (every text in @texts { text.size <= Position.max_value() })
    and stores_originals(@contents, @entries, @rules, @manuscripts)
    and stores_letters(@contents, @entries, @texts)
    and stores_positions(@contents, @suffixes, @positions)
    and stores_directory(@contents, @entries, @suffixes)
    and @lists_every_letter()
    and @is_sorted()
}

// No two manuscripts share a name or a position, even the position just after the last letter.
pub spec fn are_apart(entries: [Entry], texts: [List<Char>]) -> Bool {
  opaque

  entries.size == texts.size and every j in 0..entries.size {
    every i in 0..j {
      entries[i].name < entries[j].name
        and entries[i].first_position + texts[i].size < entries[j].first_position
    }
  }
}

pub spec fn stores_originals(
  contents: [u8],
  entries: [Entry],
  rules: CharTable,
  manuscripts: [Manuscript],
) -> Bool {
  opaque

  entries.size == manuscripts.size
    and every i, entry in entries { stores_original(contents, entry, rules, manuscripts[i].text) }
}

pub spec fn stores_original(contents: [u8], entry: Entry, rules: CharTable, text: Str) -> Bool {
  entry.original.holds(contents, text.bytes)
    and entry.landmarks.start + entry.landmarks.size <= contents.size
    and source_map.are_landmarks(
      landmarks_in(contents[entry.landmarks.start..][..entry.landmarks.size]),
      rules,
      text.chars.remaining(),
    )
}

pub spec fn stores_letters(contents: [u8], entries: [Entry], texts: [List<Char>]) -> Bool {
  opaque

  entries.size == texts.size
    and every i, entry in entries { entry.letters.holds(contents, letter_bytes(texts[i])) }
}

pub spec fn stores_positions(contents: [u8], suffixes: Extent, positions: [Position]) -> Bool {
  opaque

  suffixes.size == positions.size * position_size
    and suffixes.start + suffixes.size <= contents.size
    and every slot, position in positions {
      contents.load_le32(suffixes.start + slot * position_size) == position
    }
}

pub spec fn stores_directory(contents: [u8], entries: [Entry], suffixes: Extent) -> Bool {
  opaque

  footer = contents.size - footer_size
  contents.le_i64(footer) is some(start) and 0 <= start <= footer and any directory: Directory {
    bytes.spells(contents[start..footer], directory)
      and directory.entries == entries
      and directory.suffixes == suffixes
  }
}

// The suffix array has the position of each letter, and no other.
pub spec fn Sealed.lists_every_letter(self) -> Bool {
  opaque

  (every position in @positions { @suffix(position).letters.size > 0 })
    and every i, text in @texts {
      every at in 0..text.size {
        any position in @positions { position == @entries[i].first_position + at }
      }
    }
}

pub spec fn Sealed.is_sorted(self) -> Bool {
  opaque

  every j in 0..@positions.size {
    every i in 0..j { @suffix(@positions[i]).is_before(@suffix(@positions[j])) }
  }
}

// A suffix stays within the manuscript that it starts in.
pub proof fn suffix_within(sealed: Sealed, index: Int, at: Int) {
  require are_apart(sealed.entries, sealed.texts)
  require 0 <= index < sealed.texts.size, 0 <= at <= sealed.texts[index].size

  spec position = sealed.entries[index].first_position + at
  claim sealed.owner(position) == index
  claim sealed.suffix(position).letters == sealed.texts[index][at..]
  claim sealed.suffix(position).name == sealed.entries[index].name.bytes
}

// Moving along a suffix, even to its very end, stays in the same manuscript.
pub proof fn suffix_after(sealed: Sealed, position: Int, count: Int) {
  require sealed.is_sound(), 0 <= count <= sealed.suffix(position).letters.size
  claim sealed.suffix(position + count).letters == sealed.suffix(position).letters[count..]
  claim sealed.suffix(position + count).name == sealed.suffix(position).name
}
