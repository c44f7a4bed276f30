// The contents of a book, or of the pages that were lifted out of one.
import bytes { Bytes }
import ./styles { Styles }

pub type Capacity = Int where it >= 1

// Boxes and pictures are the book's objects, and share one series of numbers.
pub data TextBox { number: Int, page: Int, capacity: Capacity, style: Text }
pub data Picture { page: Int, file: Text }

// The text flows through the chain's boxes in order.
pub data Story { text: Text, chain: List<TextBox> = [] }

pub data Layout {
  pages: Map<Int, Text> = Map(),  // Each page's title, by its number in the book.
  styles: Styles = Map(),
  stories: Map<Text, Story> = Map(),
  pictures: Map<Int, Picture> = Map(),
  // A number is never used again, so it means the same object to every checkout.
  next_number: Int = 1,
}

pub Layout is Bytes

pub fn by_number(boxes: [TextBox]) -> Map<Int, TextBox> { Map.of(boxes, box => (box.number, box)) }

pub fn Layout.boxes(self) -> List<TextBox> { @stories.values().flat_map(story => story.chain) }

// Says what's wrong with a layout that doesn't hold together. Only in lifted pages may a chain pass
// through a page that isn't there, so `is_whole_book` is false for those.
pub fn Layout.flaw(self, is_whole_book: Bool) -> Text? {
  if not styles.parents_come_first(@styles) { return "a style's parent is missing" }
  if is_whole_book and @pages.any((page, _) => not 1 <= page <= @pages.size) {
    return "a page is missing"
  }

  boxes = @boxes()
  for box in boxes {
    if not @styles.has(box.style) { return "box {box.number} has a missing style" }
    if is_whole_book and not @pages.has(box.page) { return "box {box.number} is on a missing page" }
  }

  for number, picture in @pictures {
    if not @pages.has(picture.page) { return "picture {number} is on a missing page" }
  }

  if @next_number < 1 or Size.of(@next_number) is none { return "its next number is impossible" }
  var seen = Set<Int>()
  for number in boxes.map(box => box.number) + @pictures.keys() {
    if not 1 <= number < @next_number { return "the number {number} was never given out" }
    if seen.has(number) { return "two objects have the number {number}" }
    seen.add(number)
  }

  none
}
