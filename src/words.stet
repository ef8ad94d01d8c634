// Splits a line of either file into its names and its comment, and refuses the characters that
// could make it look like something else.
import system
import unicode

// Why a word is refused, in either file or in --drain.
pub type BadWord =
  | not_text(Text)
  | hidden(word: Text, character: Char)
  | no_name(Text)
  | bad_server(Text)
  | unknown_server(Text)
  | repeated_server(Text)
  | repeated_tenant(Text)
  | tenant_or_comment(Text)
  | name_or_comment(Text)

pub fn BadWord.message(self) -> Text {
  match self {
    :not_text(word) => "the word {word} isn't printable UTF-8 text"
    :hidden(word, character) => "the word {word} isn't printable UTF-8 text, "
      + "since it has U+{Int(character).hex(4).upper_ascii()}"
    :no_name(word) => "expected a tenant's name, with no slash, but found {word}"
    :bad_server(word) => "expected a server as ZONE/NAME, but found {word}"
    :unknown_server(word) => "the server {word} isn't in the fleet"
    :repeated_server(word) => "the server {word} is listed twice"
    :repeated_tenant(word) => "the tenant {word} already has a line"
    :tenant_or_comment(word) => "{word} looks like a tenant, but a name can't begin with #. "
      + "A space after the # makes it a comment"
    :name_or_comment(word) =>
      "{word} looks like part of the tenant's name, which has to be one word. "
        + "A space after the # makes it a comment"
  }
}

pub type Line {
  pub readonly text: Str,         // all of it, without its ending
  pub readonly names: List<Str>,  // the words before any comment
  pub readonly comment: Str,      // as it's written, from the # to the end, or else empty
}
  claim every name in @names { name.chars.all(is_visible) }

pub fn Line.of(bytes: [u8]) -> Line {
  text = bytes.utf8() else fail BadWord.not_text(first_bad_word(bytes))
  start = comment_start(text)
  (names, comment) = (words_in(text[..start]), text[start..])

  for name in names { check_characters(name, is_visible) }
  if comment.chars.any(may_break_line) {
    for word in words_in(comment) { check_characters(word, c => not may_break_line(c)) }
  }

  Line { text, names, comment }
}

pub fn Line.comment_words(self) -> List<Str> { words_in(@comment) }

// Checks a name that's given on the command line. It may have a space, which does show.
pub fn check_argument(name: Str) {
  // An argument's stray bytes arrive as private characters, which nobody typed.
  if system.raw_name_bytes(name).utf8() is none { fail BadWord.not_text(name) }
  check_characters(name, c => c == ' ' or is_visible(c))
}

const separators = ascii_set(" \t,")

fn words_in(text: Str) -> List<Str> {
  var words = text.split_in(separators)
  words.retain(word => not word.is_empty())
  words
}

// A comment starts at the first word that begins with #. Returns the text's size if there's none.
fn comment_start(text: Str) -> Size {
  for at, byte in text.bytes {
    if byte == '#' and (at == 0 or separators.has(text[at - 1])) { return at }
  }

  text.size
}

// The first word of a line that isn't UTF-8, with a replacement for each of its stray bytes.
fn first_bad_word(bytes: [u8]) -> Text {
  words = bytes.split_in(separators)
  bad = words.first_where(word => word.utf8() is none) else panic("separators are UTF-8")
  bad.utf8_lossy()
}

fn check_characters(word: Str, is_allowed: fn(Char) -> Bool) {
  if word.chars.all(is_allowed) { return }
  first = word.chars.first_where(c => not is_allowed(c)) else panic("they aren't all allowed")
  fail BadWord.hidden(word, first)
}

// A Braille cell with no dots counts as a symbol, but looks like a space.
const blank_braille: Char = '\u{2800}'

fn is_visible(c: Char) -> Bool {
  if Int(c) < 128 { return c is '!'..='~' }
  unicode.is_printable(c) and not unicode.is_default_ignorable(c) and c != blank_braille
}

// An editor or a terminal may show what follows as a new line, which a comment would then swallow.
fn may_break_line(c: Char) -> Bool {
  c != '\t' and c is '\u{0}'..='\u{1f}' | '\u{7f}'..='\u{9f}' | '\u{2028}' | '\u{2029}'
}
