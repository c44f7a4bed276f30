// Pages that were lifted out of a master, to be edited at home.
import uuid { Uuid }
import ./folding { Fold }
import ./layout {
  Layout, TextBox, box_at, box_in, chain_of, holds_together, numbers_are_unique, uses_of,
}
import ./styles { Property, Sources }

// The styles' properties that a refresh found changed in both places. Its `base` has the master's
// values for them, so it can't show that those are new.
pub type Disputed = Set<(Text, Property)>

// `base` is the pages as they left the master, and `work` is the copy that's edited. A return
// compares both with the master, to tell who changed what.
pub data Checkout {
  id: Uuid,
  book_id: Uuid,
  base: Layout,
  work: Layout,
  disputed: Disputed = Set(),
  // The folds that the book had been through, which tell what each style's name meant then.
  folds: List<Fold> = [],
  // The copies that a refresh added to `work`, which join their sources' families on return.
  copies: Sources = Map(),
}

pub fn Checkout.new(
  id: Uuid,
  book_id: Uuid,
  book: Layout,
  pages: [Int],
  folds: List<Fold> = [],
) -> Checkout {
  claim result.work == result.base

  // It has the pages' titles and pictures, and the whole of each story that has a box on them.
  claim every page, title in book.pages {
    result.base.pages.get(page) == if pages.has(page) { title } else { none }
  }

  claim every number, picture in book.pictures {
    result.base.pictures.get(number) == if pages.has(picture.page) { picture } else { none }
  }

  claim every name, story in book.stories {
    result.base.stories.get(name)
      == if any box in story.chain { pages.has(box.page) } { story } else { none }
  }

  claim identical(result.base.styles, book.styles) and result.base.next_number == book.next_number

  lifted = lift(book, pages)
  Checkout { id, book_id, base: lifted, work: lifted, folds }
}

// A story that touches the pages comes whole, with its boxes on other pages too, so that its text
// flows at home just as it does in the book. Every style comes, so that any can be used. The
// stories in `held` come wherever their boxes are.
pub fn lift(book: Layout, pages: [Int], held: Set<Text> = Set()) -> Layout {
  chosen = Set.of(pages)
  Layout {
    pages: book.pages.filter((page, _) => chosen.has(page)),
    styles: book.styles,
    stories: book.stories.filter((name, story) => {
      held.has(name) or story.chain.any(box => chosen.has(box.page))
    }),
    pictures: book.pictures.filter((_, picture) => chosen.has(picture.page)),
    next_number: book.next_number,
  }
}

// What a return relies on, of a checkout. An object with an old number was checked out, in the same
// story and on the same page, and the boxes on other pages are just those that came along.
pub spec fn is_home_work(base: Layout, work: Layout) -> Bool {
  holds_together(base)
    and holds_together(work)
    and work.next_number >= base.next_number
    and (every page: Int { work.pages.has(page) == base.pages.has(page) })
    and (every number, _ in work.pictures {
      number >= base.next_number or base.pictures.has(number)
    })
    and every name: Text {
      every number: Int {
        is_allowed_at_home(base, box_at(base, name, number), box_at(work, name, number))
      }
    }
}

pub spec fn is_allowed_at_home(base: Layout, was: TextBox?, now: TextBox?) -> Bool {
  (if now is some(box) and box.number < base.next_number { was?.page == box.page })
    and (if now is some(box) and not base.pages.has(box.page) { was == now })
    and (if was is some(box) and not base.pages.has(box.page) { was == now })
}

// The book has all the pages, styles and numbers that it had at the checkout. Each object that was
// checked out is gone, or is still on its page and in its story.
pub spec fn is_later_state(base: Layout, book: Layout) -> Bool {
  book.next_number >= base.next_number
    and (every page, _ in base.pages { book.pages.has(page) })
    and (every name, _ in base.styles { book.styles.has(name) })
    and (every number, was in base.pictures {
      (if book.pictures.get(number) is some(now) { now.page == was.page })
        and every name: Text { box_at(book, name, number) is none }
    })
    and every name: Text {
      every number: Int {
        if box_at(base, name, number) is some(was) {
          not book.pictures.has(number) and every other: Text {
            if box_at(book, other, number) is some(now) { other == name and now.page == was.page }
          }
        }
      }
    }
}

// Says what's wrong, if a layout doesn't hold together or `work` changes what can't change at home.
pub fn Checkout.flaw(self) -> Text? {
  claim if result is none { is_home_work(@base, @work) }

  if (@base.flaw(is_whole_book: false) else @work.flaw(is_whole_book: false)) is some(flaw) {
    return flaw
  }

  if @work.pages.keys() != @base.pages.keys() { return "its pages aren't those that were taken" }
  if @work.next_number < @base.next_number { return "its numbers went backward" }
  if boxes_elsewhere(@work) != boxes_elsewhere(@base) { return "it changes a box that stayed" }
  were = anchors(@base)
  if anchors(@work)
      .any((number, anchor) => number < @base.next_number and were.get(number) != anchor) {
    return "it moves an object"
  }

  prove every name: Text {
    every number: Int {
      is_allowed_at_home(@base, box_at(@base, name, number), box_at(@work, name, number))
    }
  } by {
    if box_at(@work, name, number) is some(box) {
      if number < @base.next_number { prove were.get(number) == :box(name, box.page) }
      if not @base.pages.has(box.page) {
        prove boxes_elsewhere(@base).has(box)
        prove any other, _ in @base.stories { box_at(@base, other, number) == box }
        prove box_at(@base, name, number) == box
      }
    }

    if box_at(@base, name, number) is some(box) and not @base.pages.has(box.page) {
      prove boxes_elsewhere(@work).has(box)
      prove any other, _ in @work.stories { box_at(@work, other, number) == box }
      prove box_at(@work, name, number) == box
    }
  }

  if not @copies.all((name, source) => @work.styles.has(name) and @work.styles.has(source)) {
    return "a copied style is missing"
  }

  for name, style in @base.styles {
    now = @work.styles.get(name) else return "it has lost a style"
    if now.parent != style.parent { return "it changes a style's parent" }
  }

  none
}

// Returns false for a book that can't be a later state of the one that these pages left, such as an
// earlier backup. Its numbers may stand for other objects.
pub fn Checkout.could_be_from(self, book: Layout) -> Bool {
  claim if numbers_are_unique(@base) and numbers_are_unique(book) {
    result == is_later_state(@base, book)
  }

  now = anchors(book)
  were = anchors(@base)
  prove if numbers_are_unique(@base) and numbers_are_unique(book) and is_later_state(@base, book) {
    every number, anchor in were { not now.has(number) or now[number] == anchor }
  } by {
    prove every number, anchor in were {
      if anchor is :box(name, _) { box_at(@base, name, number) is not none }
    }
  }

  book.next_number >= @base.next_number
    and @base.pages.all((page, _) => book.pages.has(page))
    and @base.styles.all((name, _) => book.styles.has(name))
    and were.all((number, anchor) => not now.has(number) or now[number] == anchor)
}

// What no edit can change about an object.
type Anchor = box(story: Text, page: Int) | picture(page: Int)

fn anchors(layout: Layout) -> Map<Int, Anchor> {
  claim every number: Int {
    if result.get(number) is some(:box(name, page)) {
      any box in chain_of(layout.stories, name) { box.number == number and box.page == page }
    }
  }

  claim every number: Int {
    if result.get(number) is some(:picture(page)) { layout.pictures.get(number)?.page == page }
  }

  claim every number, picture in layout.pictures { result.get(number) == :picture(picture.page) }
  claim every _, story in layout.stories {
    every box in story.chain { result.has(box.number) }
  }

  claim if numbers_are_unique(layout) {
    every name: Text {
      every number: Int {
        if box_at(layout, name, number) is some(box) { result.get(number) == :box(name, box.page) }
      }
    }
  }

  var found = Map<Int, Anchor>()
  for name, story in layout.stories {
    for box in story.chain { found[box.number] = :box(name, box.page) }
  }

  for number, picture in layout.pictures { found[number] = :picture(picture.page) }
  found
}

fn boxes_elsewhere(layout: Layout) -> List<TextBox> {
  claim every name: Text {
    every number: Int {
      if box_at(layout, name, number) is some(box) and not layout.pages.has(box.page) {
        result.has(box)
      }
    }
  }

  claim if numbers_are_unique(layout) {
    every box in result {
      any name, _ in layout.stories { box_at(layout, name, box.number) == box }
    }
  }

  prove every _, story in layout.stories {
    every box in story.chain {
      uses_of(story.chain, box.number) > 1 or box_in(story.chain, box.number) == box
    }
  }

  layout.boxes().filter(box => not layout.pages.has(box.page))
}
