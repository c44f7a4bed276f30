// Makes two places' changes to one text, if they're in different words.
import ./flow { characters }

// The old text's characters from `start` up to `end` give way to `replacement`.
data Stretch { start: Size, end: Size, replacement: Text }

// Returns none unless both places changed the text, with a space or a line break in between.
pub fn combine(base: Str, master: Str, home: Str) -> Text? {
  if master == base or home == base { return none }
  letters = characters(base)
  (theirs, mine) = (stretch(letters, characters(master)), stretch(letters, characters(home)))
  (first, second) = if theirs.start < mine.start { (theirs, mine) } else { (mine, theirs) }
  if first.end >= second.start { return none }
  between = letters[first.end..second.start]
  if not between.any(letter => letter is " " | "\n" | "\r\n") { return none }
  letters[..first.start].join("")
    + first.replacement
    + between.join("")
    + second.replacement
    + letters[second.end..].join("")
}

// Returns the shortest part of `was` that has to be replaced to give `now`. If several are as
// short, as when a letter is doubled, it runs from the first of them to the last.
fn stretch(was: [Str], now: [Str]) -> Stretch {
  shorter = min(was.size, now.size)
  var same_start: Size = 0, same_end: Size = 0
  while same_start < shorter and was[same_start] == now[same_start] { same_start += 1 }
  while same_end < shorter and was[was.size - 1 - same_end] == now[now.size - 1 - same_end] {
    same_end += 1
  }

  // Where the two matches overlap, the change could be anywhere in the overlap.
  start = min(same_start, shorter - same_end)
  after = min(same_end, shorter - same_start)
  Stretch { start, end: was.size - after, replacement: now[start..now.size - after].join("") }
}
