// The contents of a book, or of the pages that were lifted out of one.
import bytes { Bytes }
import ./styles { Styles }

pub type Capacity = Int where it >= 1

// Boxes and pictures are the book's objects, and share one series of numbers.
pub data TextBox { number: Int, page: Int, capacity: Capacity, style: Text }
pub data Picture { page: Int, file: Text }

// The text flows through the chain's boxes in order.
pub data Story { text: Text, chain: List<TextBox> = [] }

pub data Layout {
  pages: Map<Int, Text> = Map(),  // Each page's title, by its number in the book.
  styles: Styles = Map(),
  stories: Map<Text, Story> = Map(),
  pictures: Map<Int, Picture> = Map(),
  // A number is never used again, so it means the same object to every checkout.
  next_number: Int = 1,
}

pub Layout is Bytes

pub fn by_number(boxes: [TextBox]) -> Map<Int, TextBox> {
  claim every number: Int { result.get(number) == box_in(boxes, number) }

  Map.of(boxes, box => (box.number, box))
}

pub fn Layout.boxes(self) -> List<TextBox> {
  claim every box: TextBox {
    result.has(box) == any _, story in @stories { story.chain.has(box) }
  }

  var boxes = List<TextBox>()
  for _, story in @stories { boxes.extend(story.chain) }
  boxes
}

// Returns the styles of the boxes on these pages, and those of the boxes on other pages.
pub fn styles_in_use(stories: Map<Text, Story>, pages: Map<Int, Text>) -> (Set<Text>, Set<Text>) {
  claim every _, story in stories {
    every box in story.chain { pages.has(box.page) or result.1.has(box.style) }
  }

  var on_pages = Set<Text>(), elsewhere = Set<Text>()
  for _, story in stories {
    for box in story.chain {
      if pages.has(box.page) { on_pages.add(box.style) } else { elsewhere.add(box.style) }
    }
  }

  (on_pages, elsewhere)
}

// Gives each box the style that `style_of` returns for it.
pub fn with_box_styles(
  take stories: Map<Text, Story>,
  style_of: pure fn(TextBox) -> Text,
) -> Map<Text, Story> {
  spec before = old stories
  claim result.size == before.size
  claim every at in 0..result.size {
    result.key_at(at) == before.key_at(at)
      and result.value_at(at).text == before.value_at(at).text
      and result.value_at(at).chain.size == before.value_at(at).chain.size
      and every link, box in before.value_at(at).chain {
        result.value_at(at).chain[link] == TextBox { ..box, style: style_of(box) }
      }
  }

  for _, edit story in stories {
    story.chain = story.chain.map(box => TextBox { ..box, style: style_of(box) })
  }

  stories
}

// Nothing changes but the styles of boxes on `pages`.
pub spec fn keeps_other_boxes(
  before: Map<Text, Story>,
  after: Map<Text, Story>,
  pages: Map<Int, Text>,
) -> Bool {
  after.size == before.size and every at in 0..before.size {
    after.key_at(at) == before.key_at(at)
      and keeps_others(before.value_at(at), after.value_at(at), pages)
  }
}

pub spec fn keeps_others(before: Story, after: Story, pages: Map<Int, Text>) -> Bool {
  after.text == before.text
    and after.chain.size == before.chain.size
    and every at, box in before.chain { is_restyled(box, after.chain[at], pages) }
}

pub spec fn is_restyled(before: TextBox, after: TextBox, pages: Map<Int, Text>) -> Bool {
  after.number == before.number
    and after.page == before.page
    and after.capacity == before.capacity
    and (pages.has(before.page) or after.style == before.style)
}

pub proof fn texts_are_kept(before: Layout, after: Layout, pages: Map<Int, Text>) {
  require keeps_other_boxes(before.stories, after.stories, pages)

  claim every name: Text {
    after.stories.get(name)?.text == before.stories.get(name)?.text
  }
}

// How many of the chain's boxes have this number.
pub spec fn uses_of(chain: [TextBox], number: Int) -> Int {
  chain.count(box => box.number == number)
}

pub spec fn box_in(chain: [TextBox], number: Int) -> TextBox? {
  claim (result is none) == (uses_of(chain, number) == 0)
  claim if result is some(box) { box.number == number and chain.has(box) }

  last = chain.last() else return none
  if last.number == number { last } else { box_in(chain[..chain.size - 1], number) }
}

// The chain's boxes that aren't on these pages, in order.
pub spec fn boxes_off(chain: [TextBox], pages: Map<Int, Text>) -> [TextBox] {
  chain.filter(box => not pages.has(box.page))
}

// A story that isn't there has no boxes.
pub spec fn chain_of(stories: Map<Text, Story>, name: Text) -> [TextBox] {
  if stories.get(name) is some(story) { story.chain } else { [] }
}

pub spec fn box_at(layout: Layout, story: Text, number: Int) -> TextBox? {
  box_in(chain_of(layout.stories, story), number)
}

// Every object has a number that was given out, and that no other object has.
pub spec fn numbers_are_unique(layout: Layout) -> Bool {
  layout.next_number >= 1
    and (every number, _ in layout.pictures { 1 <= number < layout.next_number })
    and every name, story in layout.stories {
      every number: Int {
        if uses_of(story.chain, number) > 0 {
          uses_of(story.chain, number) == 1
            and 1 <= number < layout.next_number
            and not layout.pictures.has(number)
            and every other, elsewhere in layout.stories {
              other == name or uses_of(elsewhere.chain, number) == 0
            }
        }
      }
    }
}

// A box can be found by its number, unless another has that number too.
pub proof fn found_by_number(chain: [TextBox]) {
  claim every box in chain {
    uses_of(chain, box.number) > 1 or box_in(chain, box.number) == box
  }
}

// What a return relies on, of each layout that it's given.
pub spec fn holds_together(layout: Layout) -> Bool {
  numbers_are_unique(layout)
    and styles.parents_come_first(layout.styles)
    and (every _, picture in layout.pictures { layout.pages.has(picture.page) })
    and every _, story in layout.stories {
      every box in story.chain { layout.styles.has(box.style) }
    }
}

pub spec fn has_every_page(layout: Layout) -> Bool {
  every _, story in layout.stories {
    every box in story.chain { layout.pages.has(box.page) }
  }
}

// Says what's wrong with a layout that doesn't hold together. Only in lifted pages may a chain pass
// through a page that isn't there, so `is_whole_book` is false for those.
pub fn Layout.flaw(self, is_whole_book: Bool) -> Text? {
  claim if result is none { holds_together(self) }
  claim if result is none and is_whole_book { has_every_page(self) }

  if not styles.parents_come_first(@styles) { return "a style's parent is missing" }
  if is_whole_book and @pages.any((page, _) => not 1 <= page <= @pages.size) {
    return "a page is missing"
  }

  for _, story in @stories {
    invariant every name, done in @stories {
      _rest.has(name) or every box in done.chain {
        @styles.has(box.style) and (not is_whole_book or @pages.has(box.page))
      }
    }

    for at, box in story.chain {
      invariant every done in story.chain[..at] {
        @styles.has(done.style) and (not is_whole_book or @pages.has(done.page))
      }

      if not @styles.has(box.style) { return "box {box.number} has a missing style" }
      if is_whole_book and not @pages.has(box.page) {
        return "box {box.number} is on a missing page"
      }
    }
  }

  for number, picture in @pictures {
    if not @pages.has(picture.page) { return "picture {number} is on a missing page" }
  }

  @numbering_flaw()
}

fn Layout.numbering_flaw(self) -> Text? {
  claim if result is none { numbers_are_unique(self) }

  if @next_number < 1 or Size.of(@next_number) is none { return "its next number is impossible" }
  var seen = Set<Int>()
  for _, story in @stories {
    invariant every number in seen { 1 <= number < @next_number }
    invariant every done, earlier in @stories {
      every number: Int {
        if not _rest.has(done) and uses_of(earlier.chain, number) > 0 {
          uses_of(earlier.chain, number) == 1
            and seen.has(number)
            and every other, elsewhere in @stories {
              other == done or _rest.has(other) or uses_of(elsewhere.chain, number) == 0
            }
        }
      }
    }

    spec taken = seen
    for at, box in story.chain {
      invariant every number in seen { 1 <= number < @next_number }
      invariant every number in taken { seen.has(number) }
      invariant every number: Int {
        if uses_of(story.chain[..at], number) > 0 {
          uses_of(story.chain[..at], number) == 1 and seen.has(number) and not taken.has(number)
        }
      }

      if @number_flaw(box.number, seen) is some(flaw) { return flaw }
      seen.add(box.number)
    }
  }

  for number, _ in @pictures {
    if @number_flaw(number, seen) is some(flaw) { return flaw }
  }

  none
}

fn Layout.number_flaw(self, number: Int, seen: Set<Int>) -> Text? {
  if not 1 <= number < @next_number { return "the number {number} was never given out" }
  if seen.has(number) { "two objects have the number {number}" } else { none }
}
