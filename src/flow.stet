// How a story's text flows through its chain. A character is what a reader would count as one, so
// a letter with its accent, or an emoji, is never split between boxes.
import unicode
import ./layout { Story, TextBox }

pub data Filling { counts: List<Size>, overflow: Size }

// Shares `length` characters among the boxes.
pub fn fill(length: Size, chain: [TextBox]) -> Filling {
  // Every character is in a box or is overflow.
  claim result.counts.size == chain.size and result.counts.sum() + result.overflow == length
  claim every at, box in chain {
    result.counts[at] == min(box.capacity, length - result.counts[..at].sum())
  }

  claim result.overflow == max(length - chain.sum(box => box.capacity), 0)

  var counts = List<Size>(), left: Size = length
  for box in chain {
    count = min(box.capacity, left)
    counts.push(count)
    left -= count
  }

  Filling { counts, overflow: left }
}

pub spec fn joined(parts: [Str]) -> [u8] { parts.flat_map(part => part.bytes) }

pub fn characters(text: Str) -> List<Str> {
  // Where one character ends is the library's choice, but none of the text is left out.
  claim joined(result) == text.bytes

  var unread = unicode.graphemes(text), found = List<Str>()
  found.reserve(text.size)
  while not unread.rest.is_empty() {
    invariant joined(found) + unread.rest.bytes == text.bytes

    found.push(unread.next() else panic("some text is left"))
  }

  found
}

// Returns how many characters don't fit.
pub fn overflow(story: Story) -> Size { fill(characters(story.text).size, story.chain).overflow }

// Returns the text that each box of the chain shows.
pub fn pieces(story: Story) -> List<Text> {
  spec all = characters(story.text)
  spec counts = fill(all.size, story.chain).counts

  // Each box shows as many whole characters as it was given, from where the last one stopped.
  claim result.size == story.chain.size
  claim every at, piece in result {
    piece.bytes == joined(all[counts[..at].sum()..counts[..at + 1].sum()])
  }

  // The pieces, and then the characters that are reported as overflow, make up the text.
  claim result.flat_map(piece => piece.bytes) + joined(all[all.size - overflow(story)..])
    == story.text.bytes

  letters = characters(story.text)
  var shown = List<Text>(), next: Size = 0, start: Size = 0
  for at, count in fill(letters.size, story.chain).counts {
    invariant shown.size == at and next == counts[..at].sum() and next <= letters.size
    invariant shown.flat_map(piece => piece.bytes) == joined(letters[..next])
    invariant start == joined(letters[..next]).size

    size = letters[next..next + count].sum(letter => letter.size)
    prove size == joined(letters[next..next + count]).size
    prove joined(letters)
      == joined(letters[..next])
        + joined(letters[next..next + count])
        + joined(letters[next + count..])
    shown.push(story.text[start..start + size])
    next += count
    start += size
  }

  shown
}
