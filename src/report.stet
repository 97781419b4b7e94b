// Writes the results of a search for people or for other programs.
import json
import ./char_table { code_points }
import ./search { Hit, Page, Spelling }

pub fn as_json(page: Page) -> Text { json.encode(page) + "\n" }

// One line for each match, with tabs between its place, the text before it, the match itself and
// the text after it. A last line says where the page is among all the matches.
pub fn as_text(page: Page) -> Text { page.hits.map(hit_line).join("") + summary_line(page) }

fn hit_line(hit: Hit) -> Text {
  passage = hit.passage
  place = "{hit.manuscript}:{passage.line}:{passage.column}"
  "{place}\t{escape(passage.before)}\t{escape(passage.matched)}\t{escape(passage.after)}\n"
}

fn summary_line(page: Page) -> Text {
  if page.total == 0 { return "no matches\n" }
  "page {page.number} of {page.page_count}, {page.total.with_noun("match", "matches")}\n"
}

// Spellings can look identical, so each line ends with the code points.
pub fn spelling_lines(spellings: [Spelling]) -> Text {
  if spellings.is_empty() { return "no matches\n" }
  spellings.map(spelling_line).join("")
}

fn spelling_line(spelling: Spelling) -> Text {
  text = escape(Text.from_chars(spelling.text))
  "{spelling.matches}\t{spelling.manuscripts}\t{text}\t{code_points(spelling.text)}\n"
}

// Keeps a passage within its field, and keeps control characters from the terminal. No information
// is lost, and the characters that select letter shapes go through as they are.
fn escape(text: Str) -> Text {
  var escaped = ""
  for char in text.chars {
    match char {
      '\\' => escaped.add(`\\`)
      '\n' => escaped.add(`\n`)
      '\r' => escaped.add(`\r`)
      '\t' => escaped.add(`\t`)
      _ if char.is_unsafe_to_print() => escaped.add("\\u\{{Int(char).hex(4)}}")
      else => escaped.push_char(char)
    }
  }

  escaped
}

test escape {
  "ᠷ\u{180E}ᠠ\u{180B}\u{200D}\u{202F}" => "ᠷ\u{180E}ᠠ\u{180B}\u{200D}\u{202F}"
  "a\r\n\t\\n\u{1B}"                   => `a\r\n\t\\n\u{001b}`
}
