// How a story's text flows through its chain. A character is what a reader would count as one, so
// a letter with its accent, or an emoji, is never split between boxes.
import unicode
import ./layout { Story, TextBox }

pub data Filling { counts: List<Size>, overflow: Size }

// Shares `length` characters among the boxes.
pub fn fill(length: Size, chain: [TextBox]) -> Filling {
  // Every character is in a box or is overflow.
  claim result.counts.size == chain.size and result.counts.sum() + result.overflow == length
  claim every at, box in chain {
    result.counts[at] == min(box.capacity, length - result.counts[..at].sum())
  }

  claim result.overflow == max(length - chain.sum(box => box.capacity), 0)

  var counts = List<Size>(), left: Size = length
  for box in chain {
    count = min(box.capacity, left)
    counts.push(count)
    left -= count
  }

  Filling { counts, overflow: left }
}

// Returns how many characters don't fit.
pub fn overflow(story: Story) -> Size {
  fill(unicode.grapheme_count(story.text), story.chain).overflow
}

// Returns the text that each box of the chain shows.
pub fn pieces(story: Story) -> List<Text> {
  var characters = unicode.graphemes(story.text)
  fill(unicode.grapheme_count(story.text), story.chain).counts.map(count => {
    var piece = ""
    for _ in 0..count {
      piece.add(characters.next() else panic("the characters were counted"))
    }

    piece
  })
}
