test "changes to different words are both made" {
  (base, first, second, combined) = each(
    ("We won the cup.", "We took the cup.", "We won the shield.", "We took the shield."),
    ("a b", "x b", "a y", "x y"),
    ("a\nb", "ax\nb", "a\nyb", "ax\nyb"),
    ("a\r\nb", "\r\nb", "a\r\n", "\r\n"),
    (" ", "a ", " b", "a b"),
    ("Olé olé", "Olè olé", "Olé olá", "Olè olá"),
  )
  expect combine(base, first, second) == combined and combine(base, second, first) == combined
}

test "other changes aren't combined" {
  (base, first, second) = each(
    ("cat", "bat", "car"),
    ("a b", "a b", "a c"),
    ("a b", "ab", "a c"),
    ("a b c", "x b y", "a z c"),
    ("", "a ", " b"),
    ("a\tb", "x\tb", "a\ty"),
    ("a\u{a0}b", "x\u{a0}b", "a\u{a0}y"),
    // An accent is part of the character that it's on, even if that's a space.
    ("a b", "x b", "a \u{301}b"),
    // Either `very` may be the one that was removed, so both are in the stretch.
    ("very very good", "very good", "very much good"),
    ("a b", "a a b", "a c"),
  )
  expect combine(base, first, second) is none and combine(base, second, first) is none
}

// Tries every part of the old text, as README.md words the rule. The texts are ASCII.
fn plain_stretch(was: Str, now: Str) -> (Int, Int) {
  for length in 0..=was.size {
    starts = List.filled_by(was.size - length + 1, start => start).filter(start => {
      was.size - length <= now.size
        and now.starts_with(was[..start])
        and now.ends_with(was[start + length..])
    })

    if not starts.is_empty() { return (starts[0], starts[starts.size - 1] + length) }
  }

  panic("replacing all of it gives any text")
}

// Returns none unless `left` changed an earlier word than `right` did.
fn plain_combine(base: Str, left: Str, right: Str) -> Text? {
  if left == base or right == base { return none }
  (end, start) = (plain_stretch(base, left).1, plain_stretch(base, right).0)
  if end > start or not base[end..start].has(' ') { return none }
  left.trim_suffix(base[end..]) + right[end..]
}

test "every three short texts agree with a plain model" {
  var texts: List<Text> = [""]
  for at in 0..40 {
    texts.append(["a", "b", " "].map(letter => texts[at] + letter))
  }

  base = texts[each(0..texts.size)]
  for master in texts {
    for home in texts {
      expect combine(base, master, home)
        == (plain_combine(base, master, home) else plain_combine(base, home, master))
    }
  }
}
