// The contents of a book, or of the pages that were lifted out of one.
import ./styles { Styles }

pub type Capacity = Int where it >= 1

// Boxes and pictures are the book's objects, and share one series of numbers.
pub data TextBox { number: Int, page: Int, capacity: Capacity, style: Text }
pub data Picture { page: Int, file: Text }

// The text flows through the chain's boxes in order.
pub data Story { text: Text, chain: List<TextBox> = [] }

pub data Layout {
  pages: Map<Int, Text> = Map(),  // Each page's title, by its number in the book.
  styles: Styles = Map(),
  stories: Map<Text, Story> = Map(),
  pictures: Map<Int, Picture> = Map(),
  // A number is never used again, so it means the same object to every checkout.
  next_number: Int = 1,
}
