// Pages that were lifted out of a master, to be edited at home.
import uuid { Uuid }
import ./layout { Layout, TextBox }

// `base` is the pages as they left the master, and `work` is the copy that's edited. A return
// compares both with the master, to tell who changed what.
pub data Checkout { id: Uuid, book_id: Uuid, base: Layout, work: Layout }

pub fn Checkout.new(id: Uuid, book_id: Uuid, book: Layout, pages: [Int]) -> Checkout {
  claim result.work == result.base

  lifted = lift(book, pages)
  Checkout { id, book_id, base: lifted, work: lifted }
}

// A story that touches the pages comes whole, with its boxes on other pages too, so that its text
// flows at home just as it does in the book. Every style comes, so that any can be used.
fn lift(book: Layout, pages: [Int]) -> Layout {
  chosen = Set.of(pages)
  Layout {
    pages: book.pages.filter((page, _) => chosen.has(page)),
    styles: book.styles,
    stories: book.stories.filter((_, story) => story.chain.any(box => chosen.has(box.page))),
    pictures: book.pictures.filter((_, picture) => chosen.has(picture.page)),
    next_number: book.next_number,
  }
}

// Says what's wrong, if a layout doesn't hold together or `work` changes what can't change at home.
pub fn Checkout.flaw(self) -> Text? {
  if (@base.flaw(is_whole_book: false) else @work.flaw(is_whole_book: false)) is some(flaw) {
    return flaw
  }

  if @work.pages.keys() != @base.pages.keys() { return "its pages aren't those that were taken" }
  if @work.next_number < @base.next_number { return "its numbers went backward" }
  if boxes_elsewhere(@work) != boxes_elsewhere(@base) { return "it changes a box that stayed" }
  for name, style in @base.styles {
    now = @work.styles.get(name) else return "it has lost a style"
    if now.parent != style.parent { return "it changes a style's parent" }
  }

  none
}

fn boxes_elsewhere(layout: Layout) -> List<TextBox> {
  layout.boxes().filter(box => not layout.pages.has(box.page))
}
