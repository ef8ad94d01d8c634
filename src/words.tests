fn split(text: Str) -> (Text, Text) {
  line = Line.of(text)
  (line.names.join(" "), line.comment)
}

test split {
  ""                => ("", "")
  " a,\te/1 ,"      => ("a e/1", "")
  "#a e/1"          => ("", "#a e/1")
  "a#1 e/#"         => ("a#1 e/#", "")
  "a#1,#b,  c #d\t" => ("a#1", "#b,  c #d\t")
}

// Bytes that aren't text are named even if a hidden character comes first, or they're in a comment.
expect Line.of(concat(["a\u{200b} # b", [u8(0xe9)], " ", [u8(0xe9)]])) fails :not_text("b\u{fffd}")

test "a name can't hide a character that doesn't show" {
  // These are spaces, joiners, a soft hyphen, a byte-order mark, a variation selector, a Hangul
  // filler, a blank Braille cell, and a private and an unassigned character.
  hidden = each(
    "\u{200b}",
    "\u{a0}",
    "\u{3000}",
    "\u{200d}",
    "\u{2060}",
    "\u{ad}",
    "\u{feff}",
    "\u{fe0f}",
    "\u{3164}",
    "\u{2800}",
    "\u{e000}",
    "\u{378}",
  )
  expect Line.of(
    each("a e/1{hidden}", "a e{hidden}/1", "a{hidden} e/1", "a e/1 {hidden}")
  ) fails :hidden(_, _)
  expect Line.of("a e/1 # {hidden}").names.join(" ") == "a e/1"
}

// A comment mustn't swallow a tenant that looks as if it's on the next line.
expect Line.of(
  "a e/1 # first" + each("\r", "\u{85}", "\u{2028}", "\u{2029}") + "b e/1"
) fails :hidden(_, _)

// A control character can also begin a terminal's command to move to the next line.
test "a comment may have any character but a control or a line break" {
  for code in 0..=0x10ffff {
    c = Char.of(u32(code)) else continue
    line = "a # {c}"
    if c != '\t' and unicode.category(c) is :control | :line_separator | :paragraph_separator {
      expect Line.of(line) fails :hidden(_, _)
      expect Line.of("a{c}") fails :hidden(_, _)
    } else {
      expect Line.of(line).names.join(" ") == "a"
    }
  }
}

test "what's visible is safe to print" {
  for code in 0..=0x10ffff {
    if Char.of(u32(code)) is some(c) and c.is_unsafe_to_print() { expect not is_visible(c) }
  }
}
