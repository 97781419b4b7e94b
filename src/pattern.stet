// What a search looks for. `letters` is the query as the table leaves it. If `is_word`, they only
// match where they're a whole word.
pub data Pattern { letters: List<Char>, is_word: Bool }
