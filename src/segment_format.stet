// The contents of a segment's file. In order, they are:
// - for each manuscript, its original text, its landmarks and its stripped text
// - one suffix array for all the manuscripts
// - a Directory, which says where those parts are
// - a footer, which says where the Directory starts
part proofs/end_marks, proofs/layout

import bytes { Bytes }
import ./block_file { Extent }
import ./char_table { CharTable }
import ./letter_format { encode_letters, letter_bytes, letter_size }
import ./manuscript { Manuscript, Name }
import ./sealed as sealed_segments {
  Sealed, are_apart, describe, stores_directory, stores_letters, stores_original, stores_originals,
  stores_positions, suffix_within,
}
import ./source_map { Landmark }
import ./suffix_array { is_suffix_array, is_suffix_before }

// Sizes in bytes.
pub const position_size = 4
pub const landmark_size = 12
pub const footer_size = 8

// The letters of a segment are numbered through all its manuscripts, and one number is left out
// after each manuscript.
pub type Position = u32

pub data Entry {
  name: Name,
  first_position: Position,
  original: Extent,
  landmarks: Extent,
  letters: Extent,
}

// The entries are in order of both name and position.
pub data Directory { entries: List<Entry>, suffixes: Extent }
pub Directory is Bytes { is_saved = true }

pub fn Entry.letter_count(self) -> Size { @letters.size / letter_size }

pub spec fn landmarks_in(encoded: [u8]) -> [Landmark] {
  opaque

  claim result.size == encoded.size / landmark_size

  range_list(0, encoded.size / landmark_size)
    .map(index => landmark_at(encoded, index * landmark_size))
}

pub spec fn landmark_at(encoded: [u8], at: Int) -> Landmark {
  require 0 <= at <= encoded.size - landmark_size

  Landmark {
    byte_offset: encoded.load_le32(at),
    line: encoded.load_le32(at + 4),
    column: encoded.load_le32(at + 8),
  }
}

fn encode_landmarks(landmarks: [Landmark]) -> List<u8> {
  claim landmarks_in(result) == landmarks

  var encoded = List<u8>()
  for done, landmark in landmarks {
    invariant encoded.size == done * landmark_size

    for number in [landmark.byte_offset, landmark.line, landmark.column] {
      encoded.put_le32(number)
    }
  }

  encoded
}

pub fn decode_landmark(encoded: [u8]) -> Landmark {
  require encoded.size == landmark_size
  claim result == landmark_at(encoded, 0)

  Landmark {
    byte_offset: encoded.load_le32(0),
    line: encoded.load_le32(4),
    column: encoded.load_le32(8),
  }
}

// The text that's sorted has an end mark after each manuscript, which is that manuscript's index,
// and the letters' symbols come above all the marks. So a comparison never goes past the end of a
// manuscript, and suffixes that are equal up to there are ordered by name. Neither depends on what
// else is in the segment, which is why merging segments can't change the order.
pub fn encode(rules: CharTable, manuscripts: [Manuscript]) -> List<u8> {
  require every i in 1..manuscripts.size { manuscripts[i - 1].name < manuscripts[i].name }
  claim any sealed: Sealed {
    sealed.contents == result
      and identical(sealed.rules, rules)
      and sealed.manuscripts == manuscripts
      and sealed.is_sound()
  }

  mark_count = u32(manuscripts.size)
  var contents = List<u8>(), entries = List<Entry>(), symbols = List<u32>()
  spec var texts = List<List<Char>>()
  for index, each in manuscripts {
    invariant describe(entries, texts, rules, manuscripts[..index])
    invariant are_marked(symbols, entries, texts, mark_count)
    invariant are_apart(entries, texts)
    invariant stores_originals(contents, entries, rules, manuscripts[..index])
    invariant stores_letters(contents, entries, texts)

    spec earlier_contents = contents
    original = each.text.char_list()
    letters = rules.strip(original)
    entry = Entry {
      name: each.name,
      first_position: u32(symbols.size),
      original: add_part(edit contents, each.text),
      landmarks: add_part(edit contents, encode_landmarks(source_map.landmarks(rules, original))),
      letters: add_part(edit contents, encode_letters(letters)),
    }

    add_marked(edit symbols, letters, u32(index), mark_count)
    proof {
      originals_stay(earlier_contents, contents, entries, rules, manuscripts[..index])
      letters_stay(earlier_contents, contents, entries, texts)
    }

    entries.push(entry)
    spec texts = texts + [letters]
  }

  order = suffix_array.build(symbols, (symbols.max() else 0) + 1)
  positions = order[mark_count..]  // The end marks sort first, and nobody searches for them.
  spec parts = contents
  add_index(edit contents, entries, positions)
  spec sealed = Sealed {
    contents,
    rules,
    manuscripts,
    entries,
    texts,
    suffixes: Extent { start: parts.size, size: positions.size * position_size },
    positions,
  }

  prove sealed.is_sound() by { end_marks_sort_suffixes(sealed, symbols, order) }

  contents
}

fn add_marked(edit symbols: List<u32>, letters: [Char], mark: u32, mark_count: u32) {
  claim symbols.size == old symbols.size + letters.size + 1 and (old symbols).is_prefix_of(symbols)
  claim has_marked(symbols, old symbols.size, letters, mark, mark_count)

  for letter in letters { symbols.push(mark_count + u32(letter)) }
  symbols.push(mark)
}

// Adds all that comes after the manuscripts.
fn add_index(edit contents: List<u8>, entries: [Entry], positions: [Position]) {
  spec extent = Extent { start: old contents.size, size: positions.size * position_size }
  claim (old contents).is_prefix_of(contents)
  claim stores_positions(contents, extent, positions)
  claim stores_directory(contents, entries, extent)

  suffixes = Extent { start: contents.size, size: positions.size * position_size }
  contents.put_le32s(positions, position => position)

  directory = add_part(edit contents, bytes.encode(Directory { entries, suffixes }))
  contents.put_le_i64(directory.start)
}

fn add_part(edit contents: List<u8>, part: [u8]) -> Extent {
  claim contents == old contents + part
  claim result.start == old contents.size and result.size == part.size

  start = contents.size
  contents.extend(part)
  Extent { start, size: part.size }
}
