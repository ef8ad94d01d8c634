// Gives characters that don't show, and bytes that aren't text, to each place that takes a name.
import system
import server/scenarios { run_command, write_file }
import ../main { assign_with, audit_with, drain, fleet_refusal, refusal, two_by_two, with_tool }

fn unprintable(word: Str, number: Str) -> Text {
  "the word {word} isn't printable UTF-8 text, since it has {number}"
}

test "refusing a character that doesn't show says which it is, and in which word" with scenarios {
  with_tool(() => {
    expect run_command("audit - --need 1", input: "acme east/1\u{200b} west/1\n")
      == refusal("line 1: {unprintable("east/1\u{200b}", "U+200B")}")
    expect assign_with("east/1 east/2\nwest/1\u{a0}west/2\n", "acme\n", "--size 2 --need 1")
      == fleet_refusal("line 2: {unprintable("west/1\u{a0}west/2", "U+00A0")}")
    expect drain("east/1\u{200b}", "acme east/1 west/1\n")
      == refusal("--drain: {unprintable("east/1\u{200b}", "U+200B")}")
  })
}

test "a character that doesn't show can't hide a dangerous pair" with scenarios {
  with_tool(() => {
    expect run_command("audit - --need 1", input: "a e/1\nb e/1\n").exit_code == 1
    for (hidden, number) in [("\u{200b}", "U+200B"), ("\u{a0}", "U+00A0")] {
      expect run_command("audit - --need 1", input: "a e/1{hidden}\nb e/1\n")
        == refusal("line 1: {unprintable("e/1{hidden}", number)}")
    }
  })
}

test "a form feed or a vertical tab can't hide a tenant in a comment" with scenarios {
  with_tool(() => {
    for (line_break, escape, number) in [("\u{b}", `\x0b`, "U+000B"), ("\u{c}", `\x0c`, "U+000C")] {
      expect run_command("audit - --need 1", input: "a e/1 # first{line_break}b e/1\n")
        == refusal("line 1: {unprintable("first{escape}b", number)}")
    }
  })
}

test "in a comment, the character that's named is the one that a comment can't have"
    with scenarios {
  with_tool(() => {
    expect run_command("audit - --need 1", input: "a e/1 # b\u{200b}\u{b}\u{c}\n")
      == refusal("line 1: {unprintable("b\u{200b}\\x0b\\x0c", "U+000B")}")
  })
}

test "an audit says which line isn't printable text" with scenarios {
  with_tool(() => {
    // The first is Latin-1, and the second ends its lines with a CR alone.
    write_file("latin", concat(["x a/1\ny a/", [u8(0xe9)]]))
    expect run_command("audit latin --need 1")
      == refusal("line 2: the word a/\u{fffd} isn't printable UTF-8 text")
    expect run_command("audit - --need 1", input: "x a/1\ry a/1\r")
      == refusal("line 1: {unprintable(`a/1\x0dy`, "U+000D")}")
  })
}

test "an error in a fleet names the word with an odd character" with scenarios {
  with_tool(() => {
    input = "acme e/1\n"
    expect audit_with("e/1\ne/2 e/3\u{200b} e/4\u{a0}\n", input)
      == fleet_refusal("line 2: {unprintable("e/3\u{200b}", "U+200B")}")
    expect audit_with(concat(["e/1 e/", [u8(0xe9)], " e/3"]), input)
      == fleet_refusal("line 1: the word e/\u{fffd} isn't printable UTF-8 text")
    expect audit_with("e/1 # first\rw/1\n", input)
      == fleet_refusal("line 1: {unprintable(`first\x0dw/1`, "U+000D")}")
  })
}

// Spaces, a joiner, a soft hyphen, a direction mark, a variation selector, a blank Braille cell, a
// private and an unassigned character, a tag, controls and a line break.
const hidden_characters: List<(Text, Text)> = [
  ("\u{a0}", "U+00A0"),
  ("\u{3000}", "U+3000"),
  ("\u{200d}", "U+200D"),
  ("\u{ad}", "U+00AD"),
  ("\u{202e}", "U+202E"),
  ("\u{fe0f}", "U+FE0F"),
  ("\u{2800}", "U+2800"),
  ("\u{e000}", "U+E000"),
  ("\u{378}", "U+0378"),
  ("\u{e0041}", "U+E0041"),
  ("\u{b}", "U+000B"),
  ("\u{7f}", "U+007F"),
  ("\u{2028}", "U+2028"),
]

test "wherever a name is given, its first hidden character is the one that's named" with scenarios {
  (hidden, number) = each(hidden_characters)
  with_tool(() => {
    // What comes later is hidden too, and a control character is refused even in a comment.
    for later in ["", "\u{200b}", "\u{1}"] {
      for word in ["{hidden}east/1{later}", "\u{e9}{hidden}/1{later}", "{hidden}{later}"] {
        message = unprintable(word, number)
        for line in ["{word} east/1", "a east/2 {word}", "a {word} west/1{later} # {later}"] {
          expected = refusal("{system.unquoted_line("line 2: {message}")}")
          expect run_command("audit - --need 1", input: "\n{line}\n") == expected
          expect assign_with(two_by_two, "\n{line}\n", "--size 2 --need 1") == expected
        }

        escaped = "{system.unquoted_line(message)}"
        expect audit_with("east/2 {word}\n", "a east/2\n") == fleet_refusal("line 1: {escaped}")
        expect drain("'east/2,{word}'", "a\n") == refusal("--drain: {escaped}")
      }
    }
  })
}
