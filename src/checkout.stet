// Pages that were lifted out of a master, to be edited at home.
import uuid { Uuid }
import ./layout { Layout, TextBox }

// `base` is the pages as they left the master, and `work` is the copy that's edited. A return
// compares both with the master, to tell who changed what.
pub data Checkout { id: Uuid, book_id: Uuid, base: Layout, work: Layout }

pub fn Checkout.new(id: Uuid, book_id: Uuid, book: Layout, pages: [Int]) -> Checkout {
  claim result.work == result.base

  lifted = lift(book, pages)
  Checkout { id, book_id, base: lifted, work: lifted }
}

// A story that touches the pages comes whole, with its boxes on other pages too, so that its text
// flows at home just as it does in the book. Every style comes, so that any can be used.
fn lift(book: Layout, pages: [Int]) -> Layout {
  chosen = Set.of(pages)
  Layout {
    pages: book.pages.filter((page, _) => chosen.has(page)),
    styles: book.styles,
    stories: book.stories.filter((_, story) => story.chain.any(box => chosen.has(box.page))),
    pictures: book.pictures.filter((_, picture) => chosen.has(picture.page)),
    next_number: book.next_number,
  }
}

// Says what's wrong, if a layout doesn't hold together or `work` changes what can't change at home.
pub fn Checkout.flaw(self) -> Text? {
  if (@base.flaw(is_whole_book: false) else @work.flaw(is_whole_book: false)) is some(flaw) {
    return flaw
  }

  if @work.pages.keys() != @base.pages.keys() { return "its pages aren't those that were taken" }
  if @work.next_number < @base.next_number { return "its numbers went backward" }
  if boxes_elsewhere(@work) != boxes_elsewhere(@base) { return "it changes a box that stayed" }
  were = anchors(@base)
  if anchors(@work)
      .any((number, anchor) => number < @base.next_number and were.get(number) != anchor) {
    return "it moves an object"
  }

  for name, style in @base.styles {
    now = @work.styles.get(name) else return "it has lost a style"
    if now.parent != style.parent { return "it changes a style's parent" }
  }

  none
}

// Returns false for a book that can't be a later state of the one that these pages left, such as an
// earlier backup. Its numbers may stand for other objects.
pub fn Checkout.could_be_from(self, book: Layout) -> Bool {
  now = anchors(book)
  book.next_number >= @base.next_number
    and @base.pages.all((page, _) => book.pages.has(page))
    and @base.styles.all((name, _) => book.styles.has(name))
    and anchors(@base).all((number, anchor) => not now.has(number) or now[number] == anchor)
}

// What no edit can change about an object.
type Anchor = box(story: Text, page: Int) | picture(page: Int)

fn anchors(layout: Layout) -> Map<Int, Anchor> {
  var found = Map<Int, Anchor>()
  for name, story in layout.stories {
    for box in story.chain { found[box.number] = :box(name, box.page) }
  }

  for number, picture in layout.pictures { found[number] = :picture(picture.page) }
  found
}

fn boxes_elsewhere(layout: Layout) -> List<TextBox> {
  layout.boxes().filter(box => not layout.pages.has(box.page))
}
