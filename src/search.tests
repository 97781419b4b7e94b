// Compares a store with a slow model that's written from the spec, and has no segments or index.
import random
import system { FakeDisk }
import ./ignore_table

with Fs, Disk, FileInfo, FileControl = FakeDisk.new()

type Model { texts: Map<Name, Text> = Map(), ignored: Char = '\u{180B}' }

fn Model.hits(self, query: Str, context: Int) -> List<Hit> {
  wanted = query.char_list().filter(char => char != @ignored)
  var found = List<(List<Char>, Hit)>()
  for name, text in @texts {
    letters = text.char_list().filter(char => char != @ignored)
    for at in 0..letters.size {
      if not letters[at..].starts_with(wanted) { continue }
      found.push(
        (letters[at..], Hit { manuscript: name, passage: @passage(text, at, wanted.size, context) })
      )
    }
  }

  found.sorted_by(((following, hit)) => (following, hit.manuscript)).map(((_, hit)) => hit)
}

fn Model.passage(self, text: Str, at: Int, length: Int, context: Int) -> Passage {
  earlier_lines = @original(text, -1, at).split('\n').map(line => line.char_count())
  Passage {
    line: u32(earlier_lines.size),
    column: u32(earlier_lines[earlier_lines.size - 1] + 1),
    before: @original(text, at - context, at),
    matched: @original(text, at, at + length),
    after: @original(text, at + length, at + length + context),
  }
}

// The letters from `start` up to `end`, each with the ignored characters that follow it.
fn Model.original(self, text: Str, start: Int, end: Int) -> Text {
  var part = "", letter = -1
  for char in text.chars {
    if char != @ignored { letter += 1 }
    if start <= letter < end { part.push_char(char) }
  }

  part
}

// Few characters, so that matches overlap and tie, but with every size that UTF-8 has.
const alphabet: List<Char> = "ᠠᠠᠠᠭ\u{180B}\u{180B}\n\u{0}é𐀀".char_list()

fn random_text(edit rng: random.Rng, size: Size) -> Text {
  Text.from_chars(List.filled_by(size, _ => alphabet[rng.below(alphabet.size)]))
}

// Some of the texts share a long ending, which takes several landmarks and reads to get through.
fn random_batch(edit rng: random.Rng, ending: Str) -> Map<Name, Text> {
  var batch = Map<Name, Text>()
  for _ in 0..=rng.below(3) {
    size = rng.below(8)
    text = random_text(edit rng, size) + if rng.below(3) == 0 { ending } else { "" }
    batch["m{rng.below(6)}"] = text
  }

  batch
}

fn expect_same_results(store: Store, model: Model, edit rng: random.Rng) {
  query_size = 1 + rng.below(3)
  query = random_text(edit rng, query_size)
  if query.char_list().all(char => char == model.ignored) {
    expect count(store, query) fails EmptyQuery {}
    return
  }

  (size, context) = (1 + rng.below(20), rng.below(5))
  hits = model.hits(query, context)
  expect count(store, query) == hits.size
  pages = hits.chunks(size).list()
  for index, on_page in pages {
    expect find(store, query, PageRequest { number: index + 1, size, context })
      == Page { total: hits.size, number: index + 1, page_count: pages.size, hits: on_page }
  }
}

test "after any changes, every count and page is the model's" (seed: Int, splits_batches: Bool) {
  var rng = random.new(seed), model = Model {}
  store = Store { folder: "db", segment_bytes: if splits_batches { 20 } else { 1 << 20 } }
  store.create(ignore_table.parse("U+180B"))
  ending = random_text(edit rng, 200)
  for _ in 0..8 {
    match rng.below(8) {
      0 => store.merge()
      1 => {
        model.ignored = alphabet[rng.below(alphabet.size)]
        store.set_table(ignore_table.parse("U+{Int(model.ignored).hex(4)}"))
      }
      2 => if model.texts.keys().first() is some(name) {
        store.remove(Set.of([name]))
        _ = model.texts.swap_remove(name)
      }
      else => {
        batch = random_batch(edit rng, ending)
        store.add(batch, true, text => text)
        for name, text in batch { model.texts[name] = text }
      }
    }

    expect_same_results(store, model, edit rng)
  }
}
