import ./assignments { parse }

fn ambiguous_kind(text: Str) -> Text? { in_assignment(parse(text)).map(found => found.kind) }

expect ambiguous_kind(
  "a e/1\nb e/1" + each("\"", "'", "`", "\\\"", ">", ".", ":", ";", "|", ")", "»")
) == "server"

expect ambiguous_kind("a e/1\nb " + each("[", "<", "“") + "e/2") == "zone"
expect ambiguous_kind("a: e/1\na e/2") == "tenant"

// Punctuation inside a name is part of it, and so are marks that don't belong to lists.
expect ambiguous_kind("a e/1.1 e/11 e/1:1 e/c e/c++ e/c# e/c-\n_a e/1") is none
