// A sealed batch of manuscripts. It's searched on disk, and only its directory is held in memory.
part proofs/bisection, proofs/originals

import bytes
import io
import ./block_file { BlockFile, Extent, Fingerprint }
import ./char_table { CharTable }
import ./letter_format { common_length, decode_letters, encode_letters, letter_bytes, letter_size }
import ./manuscript { Manuscript, Name }
import ./sealed as sealed_segments { Sealed, stores_original }
import ./segment_format { Directory, Entry, Position, footer_size, landmark_size, position_size }
import ./source_map { Landmark, Passage, Span, Window, byte_size, landmark_offset }

// Most suffixes differ within a few letters, so a comparison starts with a small read.
const first_read_size = 96
const max_read_size = 1 << 16

pub type Segment { file: BlockFile, directory: Directory }

// A run of neighbors in a suffix array, from `start` up to `end`.
pub data Slots { start: Size, end: Size } where start <= end

// This segment was opened on a sound file, which has read back as it was written.
pub spec fn Segment.reads_as(self, sealed: Sealed) -> Bool {
  @is_open_on(sealed) and block_file.reads_as(@file.id, sealed.contents)
}

pub spec fn Segment.id(self) -> Int { @file.id }

pub spec fn Segment.is_open_on(self, sealed: Sealed) -> Bool {
  sealed.is_sound()
    and @directory.entries == sealed.entries
    and @directory.suffixes == sealed.suffixes
}

// The manuscripts have to be in order of name.
pub fn seal(path: Path, id: Int, rules: CharTable, manuscripts: [Manuscript]) -> Fingerprint {
  claim if succeeds { block_file.save(path: path, id: id) returned _ }
  claim before block_file.save(_, _, contents) {
    any segment_format.encode(used, batch) returned encoded {
      identical(used, rules) and batch == manuscripts and encoded == contents
    }
  }

  block_file.save(path, id, segment_format.encode(rules, manuscripts))
}

pub fn open(take opened: io.File, id: Int, fingerprint: Fingerprint) -> Segment {
  claim if succeeds { result.id() == id }
  claim every sealed: Sealed {
    if succeeds and sealed.is_sound() and block_file.reads_as(id, sealed.contents) {
      result.is_open_on(sealed)
    }
  }

  file = block_file.from_file(opened, id, fingerprint)
  directory = read_directory(file) else fail file.damaged()
  Segment { file, directory }
}

fn read_directory(file: BlockFile) -> Directory? {
  footer = Extent { start: try Size.of(file.size - footer_size), size: footer_size }
  start = try Size.of(try file.read(footer).le_i64(0))
  bytes.try_decode<Directory>(file.read(Extent { start, size: try Size.of(footer.start - start) }))
}

// Fails if any part of the file is damaged.
pub fn Segment.verify(self) { @file.verify() }

pub fn Segment.entries(self) -> [Entry] { @directory.entries }

pub fn Segment.names(self) -> List<Name> { @entries().map(entry => entry.name) }

// The index of the entry that a position belongs to.
pub fn Segment.entry_index(self, position: Position) -> Size {
  claim every sealed: Sealed {
    if @is_open_on(sealed) { sealed.owner(position) == result }
  }

  @entries().partition_point(entry => entry.first_position <= position) - 1
}

pub fn Segment.entry_at(self, position: Position) -> read Entry {
  @entries()[@entry_index(position)]
}

// Returns the transcription of a manuscript that this segment is meant to have.
pub fn Segment.original(self, name: Str) -> Text {
  claim every sealed: Sealed {
    if succeeds and @reads_as(sealed) {
      any each in sealed.manuscripts { each.name == name and each.text == result }
    }
  }

  @read_text(@original_extent(name))
}

// Fails unless this segment has a transcription with this name and size.
pub fn Segment.verify_entry(self, name: Str, size: Size) {
  if @original_extent(name).size != size { fail @file.damaged() }
}

fn Segment.original_extent(self, name: Str) -> Extent {
  entry =
    @entries().get(@entries().partition_point(each => each.name < name)) else fail @file.damaged()
  if entry.name != name { fail @file.damaged() }
  entry.original
}

// Finds the suffixes that begin with these letters.
pub fn Segment.slots_matching(self, letters: [Char]) -> Slots {
  // The slots have every suffix that begins with the letters, and no other.
  claim every sealed: Sealed {
    if succeeds and @reads_as(sealed) { result.are_matches(sealed, letters) }
  } by {
    matches_lie_between(sealed, letters, result)
  }

  pattern = encode_letters(letters)
  start = @bisect(0, pattern, :before_matches)
  Slots { start, end: @bisect(start, pattern, :after_matches) }
}

pub spec fn Slots.are_matches(self, sealed: Sealed, letters: [Char]) -> Bool {
  @end <= sealed.positions.size and every slot, position in sealed.positions {
    letters.is_prefix_of(sealed.suffix(position).letters) == (@start <= slot < @end)
  }
}

pub fn Segment.positions(self, slots: Slots) -> List<Position> {
  claim every sealed: Sealed {
    if succeeds and @reads_as(sealed) and slots.end <= sealed.positions.size {
      result == sealed.positions[slots.start..slots.end]
    }
  }

  extent =
    @directory.suffixes.part(slots.start * position_size, (slots.end - slots.start) * position_size)
  @file.read(extent).load_le32s(position => position)
}

// Quotes the `length` letters at a position, with up to `context` more on each side.
pub fn Segment.quote(
  self,
  rules: CharTable,
  position: Position,
  length: Size,
  context: Size,
) -> Passage {
  // The passage is the right one, from this position's own manuscript.
  claim every sealed: Sealed {
    if succeeds
        and @reads_as(sealed)
        and identical(sealed.rules, rules)
        and 0 < length <= sealed.suffix(position).letters.size {
      is_passage_at(result, sealed, position, length, context)
    }
  }

  entry = @entry_at(position)
  start = Int(position - entry.first_position)
  span = Span { start, end: start + length }
  window = Window.around(span, context, entry.letter_count())
  first = @landmark(entry, window.first_landmark)
  last = @landmark(entry, window.last_landmark)
  text = @read_text(entry.original.part(first.byte_offset, last.byte_offset - first.byte_offset))
  prove every sealed: Sealed {
    every index, each in sealed.manuscripts {
      whole = each.text.chars.remaining()
      from = landmark_offset(rules, whole, window.first_landmark)
      to = landmark_offset(rules, whole, window.last_landmark)
      if @reads_as(sealed)
          and identical(sealed.rules, rules)
          and sealed.owner(position) == index
          and 0 < length <= sealed.suffix(position).letters.size {
        entry == sealed.entries[index]
          and span.end <= entry.letter_count()
          and entry.letter_count() == rules.letters_in(whole).size
          and from <= to
          and text.chars.remaining() == whole[from..to]
          and first.is_after(whole[..from])
      }
    }
  } by {
    chars = each.text.chars.remaining()
    prove entry == sealed.entries[index]
      and stores_original(sealed.contents, entry, rules, each.text)
    prove entry.letters.holds(sealed.contents, letter_bytes(sealed.texts[index]))
    prove span.end <= entry.letter_count()
    source_map.landmarks_rise(rules, chars, window.first_landmark, window.last_landmark)
    text_between(
      each.text,
      first,
      last,
      landmark_offset(rules, chars, window.first_landmark),
      landmark_offset(rules, chars, window.last_landmark),
      text,
    )
  }

  window.quote(rules, first, text.char_list(), span, context)
}

pub spec fn is_passage_at(
  passage: Passage,
  sealed: Sealed,
  position: Position,
  length: Int,
  context: Size,
) -> Bool {
  index = sealed.owner(position) else return false
  start = position - sealed.entries[index].first_position
  passage.is_quoted_from(
    sealed.rules,
    sealed.manuscripts[index].text.chars.remaining(),
    start,
    length,
    context,
  )
}

// Counts the letters that a suffix here and one in another segment begin with, up to `limit`.
pub fn Segment.shared_length(
  self,
  position: Position,
  other: Segment,
  other_position: Position,
  limit: u32,
) -> u32 {
  claim every sealed: Sealed {
    every other_sealed: Sealed {
      if succeeds and @reads_as(sealed) and other.reads_as(other_sealed) {
        result == min(
          common_length(
            sealed.suffix(position).letters,
            other_sealed.suffix(other_position).letters,
          ),
          Int(limit),
        )
      }
    }
  }

  theirs = other.suffix(other_position).part(0, Int(limit) * letter_size)
  ours = @suffix(position).part(0, theirs.size)
  var shared = 0, read_size = first_read_size
  while shared < ours.size {
    invariant every sealed: Sealed {
      every other_sealed: Sealed {
        if @reads_as(sealed) and other.reads_as(other_sealed) {
          stored_suffix(sealed, position)[..shared]
            == stored_suffix(other_sealed, other_position)[..shared]
        }
      }
    }

    our_part = @file.read(ours.part(shared, read_size))
    agreed = our_part.common_prefix(other.file.read(theirs.part(shared, read_size))).size
    shared += agreed
    if agreed < our_part.size { break }
    read_size = min(2 * read_size, max_read_size)
  }

  prove every sealed: Sealed {
    every other_sealed: Sealed {
      if @reads_as(sealed) and other.reads_as(other_sealed) {
        shared / letter_size == min(
          common_length(
            sealed.suffix(position).letters,
            other_sealed.suffix(other_position).letters,
          ),
          Int(limit),
        )
      }
    }
  } by {
    letter_format.common_bytes_are_common_letters(
      sealed.suffix(position).letters,
      other_sealed.suffix(other_position).letters,
      shared,
      limit,
    )
  }

  u32(shared / letter_size)
}

// Returns a letter's encoding, or no bytes at the end of a manuscript.
pub fn Segment.letter_at(self, position: Position) -> List<u8> {
  claim every sealed: Sealed {
    letters = sealed.suffix(position).letters
    if succeeds and @reads_as(sealed) { result == letter_bytes(letters[..min(letters.size, 1)]) }
  } by {
    following = sealed.suffix(position).letters
    letter_format.letters_are_found_by_position(following, 0, min(following.size, 1))
  }

  @file.read(@suffix(position).part(0, letter_size))
}

// Returns the `count` letters from a position on, or as many as its manuscript has left.
pub fn Segment.letters_from(self, position: Position, count: Size) -> List<Char> {
  claim every sealed: Sealed {
    letters = sealed.suffix(position).letters
    if succeeds and @reads_as(sealed) { result == letters[..min(letters.size, count)] }
  } by {
    following = sealed.suffix(position).letters
    letter_format.letters_are_found_by_position(following, 0, min(following.size, count))
    letter_format.encoding_keeps_order(result, following[..min(following.size, count)])
  }

  encoded = @file.read(@suffix(position).part(0, count * letter_size))
  decode_letters(encoded) else fail @file.damaged()
}

// Where the letters are stored from a position to the end of its manuscript, and no further.
fn Segment.suffix(self, position: Position) -> Extent {
  claim any each in @directory.entries { result.is_inside(each.letters) }
  claim every sealed: Sealed {
    if @is_open_on(sealed) {
      result.holds(sealed.contents, stored_suffix(sealed, position))
    }
  } by {
    suffix_is_stored(sealed, position, result)
  }

  entry = @entry_at(position)
  entry.letters.part(Int(position - entry.first_position) * letter_size, entry.letters.size)
}

fn Segment.beginning_of(self, slot: Size, max_bytes: Size) -> List<u8> {
  claim every sealed: Sealed {
    if succeeds and @reads_as(sealed) and slot < sealed.positions.size {
      result == stored_beginning(sealed, slot, max_bytes)
    }
  }

  position = @positions(Slots { start: slot, end: slot + 1 })[0]
  @file.read(@suffix(position).part(0, max_bytes))
}

fn Segment.landmark(self, entry: Entry, index: Size) -> Landmark {
  claim every sealed: Sealed {
    every i, each in sealed.manuscripts {
      whole = each.text.chars.remaining()
      if succeeds and @reads_as(sealed) and sealed.entries[i] == entry {
        result.is_after(whole[..landmark_offset(sealed.rules, whole, index)])
      }
    }
  } by {
    landmark_is_stored(sealed, i, index, result)
  }

  segment_format.decode_landmark(
    @file.read(entry.landmarks.part(index * landmark_size, landmark_size))
  )
}

fn Segment.read_text(self, extent: Extent) -> Text {
  @file.read(extent).into_text() else fail @file.damaged()
}

type Boundary = before_matches | after_matches

fn is_too_low(beginning: [u8], pattern: [u8], boundary: Boundary) -> Bool {
  match boundary {
    :before_matches => beginning < pattern
    :after_matches => beginning <= pattern
  }
}

// Returns the first slot from `start` on whose suffix isn't too low, or else the number of slots.
fn Segment.bisect(self, start: Size, pattern: [u8], boundary: Boundary) -> Size {
  claim every sealed: Sealed {
    if succeeds and @reads_as(sealed) and start <= sealed.positions.size {
      start <= result <= sealed.positions.size
        and is_narrowed(sealed, pattern, boundary, start, result, result)
    }
  }

  var low = start, high = @directory.suffixes.size / position_size
  while low < high {
    invariant every sealed: Sealed {
      if @reads_as(sealed) and start <= sealed.positions.size {
        start <= low <= high <= sealed.positions.size
          and is_narrowed(sealed, pattern, boundary, start, low, high)
      }
    }

    middle = low + (high - low) / 2
    beginning = @beginning_of(middle, pattern.size)
    if is_too_low(beginning, pattern, boundary) { low = middle + 1 } else { high = middle }
  }

  low
}
