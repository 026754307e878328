// Splits a zone file into entries, and those into words. An entry is a record or a directive. It
// takes one line, unless parentheses carry it over several. Lines count from 0.

// `text` has its escapes as they were written, but not its quotes. `at` is where it is in the file.
pub data Word { text: Str, at: Size, is_quoted: Bool }

pub table Fault    | message: Str {
  unclosed_quote   | "A quote isn't closed on its line."
  unclosed_bracket | "A ( is never closed, so it swallows the rest of the file."
  unopened_bracket | "A ) has no ( before it."
}

pub data Entry {
  line: Size,
  last_line: Size,
  is_indented: Bool,
  words: List<Word> = [],
  fault: Fault? = none,
}

pub spec fn is_from(word: Word, text: [u8]) -> Bool {
  word.at + word.text.size <= text.size and text[word.at..word.at + word.text.size] == word.text
}

const blanks = ascii_set(" \t\r")
const word_ends = ascii_set(" \t\r\n;()\"")
const quote_ends = ascii_set("\"\r\n")

// Returns the position of the first of `ends` that no backslash escapes, or the end of the text.
fn find_end(text: Str, from: Size, ends: AsciiSet) -> Size {
  var at = from
  while text.get(at) is some(byte) and not ends.has(byte) {
    is_escape = byte == '\\' and text.get(at + 1) is some(next) and next is not '\r' | '\n'
    at += if is_escape { 2 } else { 1 }
  }

  at
}

// Reads from the start of a line to the start of the line after the entry.
fn read_entry(text: Str, edit at: Size, line: Size) -> Entry {
  claim every word in result.words { is_from(word, text) }

  var entry = Entry { line, last_line: line, is_indented: blanks.has(text[at]) }, depth = 0
  while text.get(at) is some(byte) {
    start = at
    at += 1
    match byte {
      '\n' if depth == 0 => return entry
      '\n' => entry.last_line += 1
      ' ' | '\t' | '\r' => {}
      ';' => at += text.bytes[at..].find_or_end('\n')
      '(' => depth += 1
      ')' if depth == 0 => entry.fault = :unopened_bracket
      ')' => depth -= 1
      '"' => {
        end = find_end(text, at, quote_ends)
        entry.words.push(Word { text: text[at..end], at, is_quoted: true })
        if text.get(end) == '"' { at = end + 1 } else { (at, entry.fault) = (end, :unclosed_quote) }
      }
      else => {
        at = find_end(text, start, word_ends)
        entry.words.push(Word { text: text[start..at], at: start, is_quoted: false })
      }
    }
  }

  if depth > 0 { entry.fault = entry.fault else :unclosed_bracket }
  entry
}

// Leaves out the lines that have only blanks and comments.
pub fn split(text: Str) -> List<Entry> {
  claim every entry in result {
    every word in entry.words { is_from(word, text) }
  }

  var entries = List<Entry>(), at: Size = 0, line: Size = 0
  while at < text.size {
    entry = read_entry(text, edit at, line)
    line = entry.last_line + 1
    if not entry.words.is_empty() or entry.fault is not none { entries.push(entry) }
  }

  entries
}

// Writes the words on one line, with no comments or parentheses.
pub fn join(words: [Word]) -> Text {
  words.map(word => if word.is_quoted { "\"{word.text}\"" } else { "{word.text}" }).join(" ")
}
