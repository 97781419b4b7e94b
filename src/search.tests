// Compares a store with a slow model that's written from the spec, and has no segments or index.
import io
import random
import system { FakeDisk }
import ./char_table

with Fs, Disk, FileInfo, FileControl = FakeDisk.new()

// The table has at most one line of each kind.
type Model {
  texts: Map<Name, Text> = Map(),
  ignored: Char = '\u{180B}',
  same: List<Char> = [],
  gaps: List<Char> = [],
}

fn Model.letters(self, text: Str) -> List<Char> {
  var letters = List<Char>()
  for char in text.chars { @add_char(edit letters, char) }
  letters
}

fn Model.add_char(self, edit letters: List<Char>, char: Char) {
  if @gaps.has(char) {
    if letters.last() != @gaps[0] { letters.push(@gaps[0]) }
  } else if @same.has(char) {
    letters.push(@same[0])
  } else if char != @ignored {
    letters.push(char)
  }
}

// Any character that could be swapped for a break is one too.
fn Model.is_break(self, char: Char) -> Bool {
  alike = if @gaps.has(char) {
    @gaps
  } else if @same.has(char) {
    @same
  } else {
    "{char}".char_list()
  }

  alike.any(other => " \t\n\r\u{FEFF}᠀᠁᠂᠃᠄᠅᠈᠉.,:;!?".contains("{other}"))
}

fn Model.hits(self, query: Str, context: Int, is_word: Bool = false) -> List<Hit> {
  wanted = @letters(query)
  var found = List<(List<Char>, Hit)>()
  for name, text in @texts {
    letters = @letters(text)
    for at in 0..letters.size {
      if not letters[at..].starts_with(wanted) { continue }
      neighbors = letters[..at].last_items(1) + letters[at + wanted.size..].first_items(1)
      if is_word and not neighbors.all(char => @is_break(char)) { continue }
      found.push(
        (letters[at..], Hit { manuscript: name, passage: @passage(text, at, wanted.size, context) })
      )
    }
  }

  found.sorted_by(((following, hit)) => (following, hit.manuscript)).map(((_, hit)) => hit)
}

fn Model.passage(self, text: Str, at: Int, length: Int, context: Int) -> Passage {
  earlier_lines = @original(text, -1, at).split('\n').map(line => line.char_count())
  Passage {
    line: u32(earlier_lines.size),
    column: u32(earlier_lines[earlier_lines.size - 1] + 1),
    before: @original(text, at - context, at),
    matched: @original(text, at, at + length),
    after: @original(text, at + length, at + length + context),
  }
}

// The letters from `start` up to `end`, each with the ignored characters that follow it.
fn Model.original(self, text: Str, start: Int, end: Int) -> Text {
  var part = "", letters = List<Char>()
  for char in text.chars {
    @add_char(edit letters, char)
    if start <= letters.size - 1 < end { part.push_char(char) }
  }

  part
}

fn spellings_among(hits: [Hit]) -> List<Spelling> {
  hits
    .group_by(hit => hit.passage.matched)
    .map((text, group) => Spelling {
      text: text.char_list(),
      matches: group.size,
      manuscripts: Set.of(group.map(hit => hit.manuscript)).size,
    })
    .sorted_by(each => each.text)
    .sorted_by(each => -each.matches)
}

// Few characters, so that matches overlap and tie, but with every size that UTF-8 has.
const alphabet: List<Char> = "ᠠᠠᠠᠭ\u{180B}\u{180B}\n\u{0}é𐀀".char_list()

fn random_text(edit rng: random.Rng, size: Size) -> Text {
  Text.from_chars(List.filled_by(size, _ => alphabet[rng.below(alphabet.size)]))
}

// Some of the texts share a long ending, which takes several landmarks and reads to get through.
fn random_batch(edit rng: random.Rng, ending: Str) -> Map<Name, Text> {
  var batch = Map<Name, Text>()
  for _ in 0..=rng.below(3) {
    size = rng.below(8)
    text = random_text(edit rng, size) + if rng.below(3) == 0 { ending } else { "" }
    batch["m{rng.below(6)}"] = text
  }

  batch
}

fn new_store(segment_bytes: Size) -> Store {
  store = Store { folder: "db", segment_bytes }
  store.create(char_table.parse("U+180B"))
  store
}

fn add_to_both(store: Store, edit model: Model, batch: Map<Name, Text>) {
  store.add(batch, true, text => text)
  for name, text in batch { model.texts[name] = text }
}

fn set_random_table(store: Store, edit model: Model, edit rng: random.Rng) {
  var unused = Set.of(alphabet).keys()
  rng.shuffle(edit unused)
  model.ignored = unused.remove(0)
  model.same = unused.split_off(unused.size - [0, 2, 3][rng.below(3)])
  model.gaps = unused.first_items(rng.below(4))

  var source = written([model.ignored])
  if not model.same.is_empty() { source.add("\nsame {written(model.same)}") }
  if not model.gaps.is_empty() { source.add("\ngap {written(model.gaps)}") }
  store.set_table(char_table.parse(source))
}

fn written(chars: [Char]) -> Text { chars.map(char => "U+{Int(char).hex(4)}").join(" ") }

// Compares the count, the spellings and every page, including the empty one after the last, for
// any match and for whole words.
fn expect_same_pages(store: Store, model: Model, query: Str, size: Positive, context: Size) {
  if query.char_list().all(char => char == model.ignored) {
    expect count(store, query) fails EmptyQuery {}
    expect spellings(store, query) fails EmptyQuery {}
    return
  }

  for is_word in [false, true] {
    hits = model.hits(query, context, is_word)
    expect count(store, query, is_word) == hits.size
    expect spellings(store, query, is_word) == spellings_among(hits)
    pages = hits.chunks(size).list()
    for number in 1..=pages.size + 1 {
      on_page = pages.get(number - 1) else []
      expect find(store, query, PageRequest { number, size, context }, is_word)
        == Page { total: hits.size, number, page_count: pages.size, hits: on_page }
    }
  }
}

fn expect_same_results(store: Store, model: Model, edit rng: random.Rng) {
  query_size = 1 + rng.below(3)
  query = random_text(edit rng, query_size)
  expect_same_pages(store, model, query, size: 1 + rng.below(20), context: rng.below(5))
  expect store.read_catalog().listings.keys().sorted() == model.texts.keys().sorted()
  for name, text in model.texts { expect store.transcription(name) == text }
}

test "after any changes, every count and page is the model's" (seed: Int, splits_batches: Bool) {
  var rng = random.new(seed), model = Model {}
  store = new_store(segment_bytes: if splits_batches { 20 } else { 1 << 20 })
  if rng.below(2) == 0 { set_random_table(store, edit model, edit rng) }
  ending = random_text(edit rng, 200)
  for _ in 0..8 {
    match rng.below(8) {
      0 => store.merge()
      1 => set_random_table(store, edit model, edit rng)
      2 => if model.texts.keys().first() is some(name) {
        store.remove(Set.of([name]))
        _ = model.texts.swap_remove(name)
      }
      else => add_to_both(store, edit model, random_batch(edit rng, ending))
    }

    expect_same_results(store, model, edit rng)
  }
}

// Types a text again, with any of the look-alike letters and any run of gaps.
fn retyped(text: Str, edit rng: random.Rng) -> Text {
  text.char_list()
    .map(char => match char {
      'ᠣ' => Text(["ᠣ", "ᠤ"][rng.below(2)])
      ' ' => Text([" ", "\n", "\u{202F}", "\n  ", " \u{180B}\n"][rng.below(5)])
      else => "{char}"
    })
    .join("")
}

fn random_words(edit rng: random.Rng, count: Size) -> Text {
  List.filled_by(count, _ => ["ᠣ", "ᠨ", "ᠣ ", "ᠨ "][rng.below(4)]).join("")
}

test "however the texts and the query are typed, the same matches come in the same order" (
  seed: Int,
  is_word: Bool,
) {
  var rng = random.new(seed)
  store = new_store(segment_bytes: 150)
  store.set_table(char_table.parse("U+180B\nsame U+1824 U+1823\ngap U+202F U+A\ngap U+20"))
  model = Model { same: ['ᠤ', 'ᠣ'], gaps: ['\u{202F}', '\n', ' '] }
  texts = List.filled_by(4, number => (Name("m{number}"), random_words(edit rng, 12)))
  query = random_words(edit rng, 2)

  // A match is known by its manuscript and the number of letters before it.
  answers = List.filled_by(2, _ => {
    store.add(Map.of_pairs(texts), true, text => retyped(text, edit rng))
    request = PageRequest { number: 1, size: 99, context: 99 }
    page = find(store, retyped(query, edit rng), request, is_word)
    places = page.hits.map(hit => (hit.manuscript, model.letters(hit.passage.before).size))
    (count(store, retyped(query, edit rng), is_word), places)
  })

  expect answers[0] == answers[1]
}

test "a whole word is told from a part of one at either end of a stretch, and of a manuscript" {
  var model = Model {}
  store = new_store(segment_bytes: 1 << 20)
  padding = "ᠭ".repeat(stretch_size - each(0..=6))
  for before in ["", " ", "ᠭ"] {
    texts = ["", "᠃", "ᠭ"].flat_map(after => ["{padding}{before}ᠠᠠ{after}", "{before}ᠠᠠ{after}"])
    for text in texts { model.texts["m{model.texts.size}"] = text }
  }

  store.add(model.texts, false, text => text)
  expect count(store, "ᠠᠠ", is_word: true) == 6
  expect_same_pages(store, model, "ᠠᠠ", size: 20, context: 1)
}

// A scribe's copy of a work, which may lack its beginning and has a few slips.
fn random_copy(edit rng: random.Rng, work: [Char]) -> Text {
  var chars = copy work[rng.below(200)..]
  for _ in 0..rng.below(3) { chars[rng.below(chars.size)] = 'x' }
  Text.from_chars(chars)
}

test "matches and contexts that cross several landmarks are the model's" (seed: Int) {
  var rng = random.new(seed), model = Model {}
  store = new_store(segment_bytes: 1 << 20)
  if each(false, true) { set_random_table(store, edit model, edit rng) }
  work = random_text(edit rng, 1500).char_list()
  for names in [["m0", "m3"], ["m1", "m2"]] {
    add_to_both(store, edit model, Map.of(names, name => (Name(name), random_copy(edit rng, work))))
  }

  for (query_size, context) in [(400, 0), (400, 300), (6, 128), (6, 129 + rng.below(1500))] {
    start = rng.below(work.size - query_size)
    for query in [work[start..][..query_size], work.last_items(query_size)] {
      expect_same_pages(store, model, Text.from_chars(query), size: 3, context: context)
    }
  }
}

test "the merge that an addition sets off keeps the model's results" (seed: Int) {
  var rng = random.new(seed), model = Model {}
  store = new_store(segment_bytes: 1 << 20)

  // Each batch has a new manuscript, and replaces one from the batch before. Their names are in a
  // different order from their segments, and they all end alike.
  for round in 1..=8 {
    names: List<Name> = ["m{round * 3 % 8}", "m4-revised"]
    batch = Map.of(names, name => (name, random_text(edit rng, 5) + "ᠠᠭᠠ"))
    add_to_both(store, edit model, batch)
    expect store.read_catalog().segments().size == if round < 8 { round } else { 1 }
    expect_same_results(store, model, edit rng)
    expect_same_pages(store, model, "ᠭᠠ", size: 7, context: 2)
  }
}

// Any two of these stores have files of the same names and sizes, each of several blocks. They
// differ in their letters, and in which manuscripts were revised. (Rarely, a small fingerprint
// makes a catalog a little shorter.)
fn random_twin(folder: Path, edit rng: random.Rng) -> (Store, Model) {
  store = Store { folder }
  store.create(char_table.parse("U+180B"))
  var model = Model {}, names = List.filled_by(10, number => Name("{number}".repeat(250)))
  for batch_size in [10, 4] {
    rng.shuffle(edit names)
    batch = Map.of(names[..batch_size], name => (name, "ᠠ{rng.below(1000).zero_pad(3)}".repeat(9)))
    add_to_both(store, edit model, batch)
  }

  (store, model)
}

test "whichever blocks come from another store, the answer is the model's or they're reported" (
  seed: Int,
) {
  var rng = random.new(seed)
  (store, model) = random_twin("db", edit rng)
  _ = random_twin("twin", edit rng)
  name = ["catalog", "segment-1", "segment-2"][rng.below(3)]
  (ours, theirs) = (io.read("db/{name}"), io.read("twin/{name}"))

  var mixed = List<u8>()
  one_in = 1 + rng.below(4)
  for at in 0..ours.size by 1024 {
    source = if rng.below(one_in) == 0 { theirs } else { ours }
    mixed.extend(source[at..].first_items(1024))
  }

  io.save("db/{name}", mixed)
  is_reported = (not store.faults().is_empty()) catch block_file.Damaged(_) { true }
  expect is_reported == (mixed != ours)
  request = PageRequest { number: 1, size: 100, context: 3 }
  page = find(store, "ᠠ", request) catch block_file.Damaged(_) {
    expect is_reported
    return
  }

  expect page.hits == model.hits("ᠠ", request.context)
}

// Gives each text a segment of its own, and counts the reads that it takes to list every match.
fn reads_per_match(texts: [Text], query: Str) -> Int {
  store = new_store(segment_bytes: 1)
  store.add(Map.of_pairs(List.filled_by(texts.size, i => (Name("m{i}"), i))), true, i => texts[i])
  earlier_reads = Disk.read_at.calls.size
  page = find(store, query, PageRequest { number: 1, size: 1_000_000, context: 0 })
  (Disk.read_at.calls.size - earlier_reads) / page.total
}

test "a formula that's repeated in two segments isn't read again for each match" {
  mantras = "ᠣᠮ ᠮᠠᠨᠢ ᠪᠠᠳᠮᠡ ᠬᠤᠩ\n".repeat(1000)
  expect reads_per_match([mantras, mantras + "ᠲᠡᠭᠦᠰᠪᠡ"], "ᠮᠠᠨᠢ") <= 10
}

test "however the manuscripts repeat themselves, a match takes a few reads for each segment" (
  seed: Int,
) {
  set_time_limit(120s)
  var rng = random.new(seed)
  formula = "ᠣ" + random_text(edit rng, 20)
  texts = List.filled_by(2 + rng.below(3), _ => {
    work = formula.repeat(2000 + rng.below(500)) + random_text(edit rng, 2)
    random_copy(edit rng, work.char_list())
  })

  expect reads_per_match(texts, "ᠣ") <= 6 * texts.size
}
