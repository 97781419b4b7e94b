// The contents of a segment's file. In order, they are:
// - for each manuscript, its original text, its landmarks and its stripped text
// - one suffix array for all the manuscripts
// - a Directory, which says where those parts are
// - a footer, which says where the Directory starts
import bytes { Bytes }
import ./block_file { Extent }
import ./ignore_table { IgnoreTable }
import ./letter_format { encode_letters, letter_size }
import ./manuscript { Manuscript, Name }
import ./source_map { Landmark }
import ./suffix_array

// Sizes in bytes.
pub const position_size = 4
pub const landmark_size = 12
pub const footer_size = 8

// The letters of a segment are numbered through all its manuscripts, and one number is left out
// after each manuscript.
pub type Position = u32

pub data Entry {
  name: Name,
  first_position: Position,
  original: Extent,
  landmarks: Extent,
  letters: Extent,
}

// The entries are in order of both name and position.
pub data Directory { entries: List<Entry>, suffixes: Extent }
pub Directory is Bytes { is_saved = true }

pub fn Entry.letter_count(self) -> Size { @letters.size / letter_size }

fn encode_landmarks(landmarks: [Landmark]) -> List<u8> {
  var encoded = List<u8>()
  for landmark in landmarks {
    for number in [landmark.byte_offset, landmark.line, landmark.column] {
      encoded.put_le32(number)
    }
  }

  encoded
}

pub fn decode_landmark(encoded: [u8]) -> Landmark {
  require encoded.size == landmark_size

  Landmark {
    byte_offset: encoded.load_le32(0),
    line: encoded.load_le32(4),
    column: encoded.load_le32(8),
  }
}

// The text that's sorted has an end mark after each manuscript, which is that manuscript's index,
// and the letters' symbols come above all the marks. So a comparison never goes past the end of a
// manuscript, and suffixes that are equal up to there are ordered by name. Neither depends on what
// else is in the segment, which is why merging segments can't change the order.
pub fn encode(ignored: IgnoreTable, manuscripts: [Manuscript]) -> List<u8> {
  require every i in 1..manuscripts.size { manuscripts[i - 1].name < manuscripts[i].name }

  mark_count = u32(manuscripts.size)
  var contents = List<u8>(), entries = List<Entry>(), symbols = List<u32>()
  for index, each in manuscripts {
    original = each.text.char_list()
    letters = ignored.strip(original)
    entries.push(Entry {
      name: each.name,
      first_position: u32(symbols.size),
      original: add_part(edit contents, each.text),
      landmarks: add_part(edit contents, encode_landmarks(source_map.landmarks(ignored, original))),
      letters: add_part(edit contents, encode_letters(letters)),
    })

    for letter in letters { symbols.push(mark_count + u32(letter)) }
    symbols.push(u32(index))
  }

  order = suffix_array.build(symbols, (symbols.max() else 0) + 1)
  positions = order[mark_count..]  // The end marks sort first, and nobody searches for them.
  suffixes = Extent { start: contents.size, size: positions.size * position_size }
  contents.put_le32s(positions, position => position)

  directory = add_part(edit contents, bytes.encode(Directory { entries, suffixes }))
  contents.put_le_i64(directory.start)
  contents
}

fn add_part(edit contents: List<u8>, part: [u8]) -> Extent {
  start = contents.size
  contents.extend(part)
  Extent { start, size: part.size }
}
