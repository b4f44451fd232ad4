// The words of the language that programs are written in.
import scan { Scanner }
import unicode
import ./formula { Function }
import ./grid { Axis }

// These only ever begin a statement. `row` may begin one too, but it's also a loop's counter.
pub const statement_keywords = ["column", "data", "end", "except", "loop"]
const other_keywords = ["blank", "col", "false", "for", "row", "true"]

// These are functions before a parenthesis, and anywhere else they may be names.
pub const shared_words = ["hlookup", "iferror", "index", "match", "vlookup"]

pub fn is_reserved(word: Str) -> Bool {
  statement_keywords.has(word)
    or other_keywords.has(word)
    or (Function.all.any(function => function.word == word) and not shared_words.has(word))
}

pub fn is_name_char(c: Char) -> Bool {
  if Int(c) < 128 { return c is 'a'..='z' | 'A'..='Z' | '0'..='9' | '_' }
  unicode.is_printable(c) and not unicode.is_punctuation_or_symbol(c)
}

// The variable of a loop along this axis.
pub table counter(axis: Axis) -> Str {
  :down   => "row"
  :across => "col"
}

// The word that declares a name for a line along this axis.
pub table line_word(axis: Axis) -> Str {
  :down   => "column"
  :across => "row"
}

pub fn read_word(edit input: Scanner) -> Text {
  _ = input.skip_to_token()
  input.eat_chars_while(is_name_char)
}

pub fn next_word(input: Scanner) -> Text {
  var ahead = copy input
  read_word(edit ahead)
}

pub fn eat_keyword(edit input: Scanner, keyword: Str) -> Bool {
  var ahead = copy input
  if read_word(edit ahead) != keyword { return false }
  input = ahead
  true
}
