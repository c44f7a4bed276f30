// Splits a script into lines of words, and quotes a text so that a script reads it back.
//
// A word in double quotes may hold spaces and line breaks, and the escapes \" \\ \n \t and \uXXXX.
// A line that starts with # is a comment.
import scan { Scanner }

pub data Line { number: Int, words: List<Text> }

const spaces = ascii_set(" \t")
const word_ends = ascii_set(" \t\n\"")
const quote_or_escape = ascii_set("\"\\")

pub fn lines(script: Str) -> List<Line> {
  source = script.trim_prefix("\u{feff}").replace("\r\n", "\n")
  index = scan.LineIndex.new(source)
  var scanner = scan.new(source), found = List<Line>()
  while not scanner.is_at_end() {
    number = index.line_at(scanner.offset())
    words = read_line(edit scanner)
    if not words.is_empty() { found.push(Line { number, words }) }
  }

  found
}

fn read_line(edit scanner: Scanner) -> List<Text> {
  var words = List<Text>()
  scanner.skip_while(spaces)
  if scanner.eat("#") { _ = scanner.eat_until('\n') }
  while not scanner.is_at_end() and not scanner.eat("\n") {
    words.push(read_word(edit scanner))
    scanner.skip_while(spaces)
  }

  words
}

// Quotes go around a whole word, or around a value as in font="Gill Sans". Anywhere else, they're
// likely to be part of the text, and would be lost.
fn read_word(edit scanner: Scanner) -> Text {
  unquoted = scanner.eat_until_one_of(word_ends)
  if scanner.peek_byte() != '"' { return unquoted }
  if not (unquoted.is_empty() or unquoted.ends_with("=")) { fail stray_quote(scanner, "starts") }
  quoted = read_quoted(edit scanner)
  if scanner.peek_byte() is not (none | some(' ' | '\t' | '\n')) {
    fail stray_quote(scanner, "ends")
  }

  unquoted + quoted
}

fn stray_quote(scanner: Scanner, verb: Str) -> scan.ParseError {
  scanner.error(
    "a quote {verb} partway through a word. Inside quotes, write \\\" for a quotation mark"
  )
}

fn read_quoted(edit scanner: Scanner) -> Text {
  start = scanner.offset()
  _ = scanner.eat("\"")
  var text = ""
  loop {
    text.add(scanner.eat_until_one_of(quote_or_escape))
    if scanner.eat("\"") { return text }
    if not scanner.eat("\\") { fail scanner.error_at(start, "this quote is never closed") }
    text.push_char(
      read_escape(edit scanner)
        else fail scanner.error(`expected " \ n t or uXXXX after the backslash`)
    )
  }
}

fn read_escape(edit scanner: Scanner) -> Char? {
  match try scanner.next() {
    '"' => '"'
    '\\' => '\\'
    'n' => '\n'
    't' => '\t'
    'u' => {
      var digits = ""
      for _ in 0..4 { digits.push_char(try scanner.next()) }
      Char.of(try u32.of(try digits.parse_digits(16)))
    }
    else => none
  }
}

// The result is one line, with nothing in it that a terminal would act on.
pub fn quote(text: Str) -> Text {
  var quoted = "\""
  for character in text.chars {
    match character {
      '"' | '\\' => quoted.add("\\{character}")
      '\n' => quoted.add("\\n")
      '\t' => quoted.add("\\t")
      _ if character.is_unsafe_to_print() and Int(character) <= 0xffff => {
        quoted.add("\\u{Int(character).hex(4)}")
      }
      else => quoted.push_char(character)
    }
  }

  quoted + "\""
}

// Quotes the text unless it's a plain word.
pub fn word(text: Str) -> Text {
  quoted = quote(text)
  is_plain = not text.is_empty() and not text.has(' ') and quoted.size == text.size + 2
  if is_plain { text } else { quoted }
}
