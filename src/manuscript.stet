// A manuscript's name and its transcription.

// A segment numbers positions with 32 bits, and needs a couple of values to spare.
pub const max_bytes = (1 << 32) - 3

// Names are printed as they are, so they can't hold a tab, a line break or the like.
pub type Name = Text where is_name(it)

pub data Manuscript { name: Name, text: Text }

fn is_name(text: Str) -> Bool {
  not text.is_empty() and not text.char_list().any(char => char.is_unsafe_to_print())
}
