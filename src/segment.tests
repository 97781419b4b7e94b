import system { FakeDisk }

with Fs, Disk, FileInfo, FileControl = FakeDisk.new()

// The manuscripts are named m0, m1 and so on.
fn sealed(texts: [Str]) -> Segment {
  manuscripts = List.filled_by(texts.size, i => Manuscript { name: "m{i}", text: texts[i] })
  fingerprint = seal("segment", 1, char_table.standard(), manuscripts)
  open(io.open("segment"), 1, fingerprint)
}

fn matches(texts: [Str], query: Str) -> List<Text> {
  segment = sealed(texts)
  segment.positions(segment.slots_matching(query.char_list())).map(position => {
    passage = segment.quote(char_table.standard(), position, query.char_count(), 2)
    "{segment.entry_at(position).name} {passage.before}[{passage.matched}]{passage.after}"
  })
}

test "overlapping matches are all found, in order of what follows" {
  expect matches(["aaaab"], "aa") == ["m0 [aa]aa", "m0 a[aa]ab", "m0 aa[aa]b"]
}

test "neither a match nor its context runs into the next manuscript" {
  expect matches(["ab", "", "cd"], each("bc", "b\u{0}", "b\u{0}\u{1}c")).is_empty()
  expect matches(["ab", "cd", "ef"], "cd") == ["m1 [cd]"]
}

test "equal endings are ordered by name, whatever comes next in the segment" {
  expect matches(["a", "za", "ba", "a\u{0}"], "a")
    == ["m0 [a]", "m1 z[a]", "m2 b[a]", "m3 [a]\u{0}"]
}

test "a match is found through ignored characters, and quoted with them" {
  expect matches(["ᠬᠠᠷ\u{180E}ᠠ ᠮᠣᠷᠢ"], "ᠷᠠ") == ["m0 ᠬᠠ[ᠷ\u{180E}ᠠ] ᠮ"]
}

test "a segment with no letters has no matches" { expect matches(["", "\u{180B}"], "a").is_empty() }

test "transcriptions read back exactly" (first: Text, second: Text) {
  segment = sealed([first, second])
  expect segment.original("m0") == first and segment.original("m1") == second
  expect segment.original("m") fails block_file.Damaged { .. }
}

test "letters read back as they were stripped, up to the end of their manuscript" (
  text: Text,
  start: u8,
  count: u8,
) {
  letters = char_table.standard().strip(text.char_list())
  at = start % (letters.size + 1)
  expect sealed([text, "next"]).letters_from(u32(at), count) == letters[at..].first_items(count)
}
