// Why the bytes between two stored landmarks are the characters between them.
part of segment

proof fn landmark_is_stored(sealed: Sealed, owner: Int, index: Size, landmark: Landmark) {
  require sealed.is_sound(), 0 <= owner < sealed.entries.size

  spec extent = sealed.entries[owner].landmarks
  spec whole = sealed.manuscripts[owner].text.chars.remaining()

  require (index + 1) * landmark_size <= min(extent.size, sealed.contents.size - extent.start)
  require landmark
    == segment_format.landmark_at(sealed.contents, extent.start + index * landmark_size)

  claim landmark.is_after(whole[..landmark_offset(sealed.rules, whole, index)])

  prove segment_format.landmarks_in(sealed.contents[extent.start..][..extent.size])[index]
    == landmark
}

proof fn text_between(text: Str, first: Landmark, last: Landmark, from: Int, to: Int, part: Str) {
  spec whole = text.chars.remaining()

  require 0 <= from <= to <= whole.size, first.is_after(whole[..from]), last.is_after(whole[..to])
  require if first.byte_offset <= last.byte_offset <= text.size {
    part.bytes == text.bytes[first.byte_offset..last.byte_offset]
  }

  claim part.chars.remaining() == whole[from..to]

  text_spells_its_chars(part)
  cut_between_chars(text.bytes, whole, to)
  cut_between_chars(text.bytes[..last.byte_offset], whole[..to], from)
}

spec fn spells(encoded: [u8], chars: [Char]) -> Bool {
  is_utf8(encoded) and utf8_chars(encoded) == chars.map(char => Int(u32(char)))
}

proof fn text_spells_its_chars(text: Str) { claim spells(text.bytes, text.chars.remaining()) }

proof fn cut_between_chars(encoded: [u8], chars: [Char], count: Int) {
  require spells(encoded, chars), 0 <= count <= chars.size

  spec at = byte_size(chars[..count])
  claim 0 <= at <= encoded.size
    and spells(encoded[..at], chars[..count])
    and spells(encoded[at..], chars[count..])

  if count > 0 {
    cut_between_chars(encoded, chars, count - 1)
    earlier = byte_size(chars[..count - 1])
    cut_after_first_char(encoded[earlier..], chars[count - 1..])
    utf8_join(encoded[..earlier], encoded[earlier..at])
  }
}

proof fn cut_after_first_char(encoded: [u8], chars: [Char]) {
  require spells(encoded, chars), chars.size > 0

  spec at = chars[0].utf8_size()
  claim at <= encoded.size
    and spells(encoded[..at], chars[..1])
    and spells(encoded[at..], chars[1..])
}
