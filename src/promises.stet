// The terms in which the claims say what a return, a refresh and a fold do. They call none of the
// code that does those. `base` is the pages as they were checked out, and `work` is what they've
// become at home. `before` and `after` are the book, unless a comment says otherwise.
import ./layout { Layout, Story, TextBox, box_at, box_in, boxes_off, chain_of, uses_of }
import ./styles { Property, Styles, inherited, looks_alike }

// Every page but these has the title, the pictures and the boxes that it had, and no others. Each
// box has its size, its style and its place in its chain, and the style looks as it did.
pub spec fn keeps_other_pages(before: Layout, after: Layout, pages: Map<Int, Text>) -> Bool {
  (every page: Int {
    pages.has(page) or after.pages.get(page) == before.pages.get(page)
  })
    and (every number, picture in before.pictures {
      pages.has(picture.page) or after.pictures.get(number) == picture
    })
    and (every number, picture in after.pictures {
      pages.has(picture.page) or before.pictures.get(number) == picture
    })
    and (every name: Text {
      boxes_off(chain_of(after.stories, name), pages)
        == boxes_off(chain_of(before.stories, name), pages)
    })
    and every _, story in before.stories {
      every box in story.chain {
        pages.has(box.page) or looks_alike(before.styles, after.styles, box.style)
      }
    }
}

// Every style is still there, and inherits from the style that it did.
pub spec fn keeps_parents(before: Styles, after: Styles) -> Bool {
  every name, style in before { after.has(name) and after[name].parent == style.parent }
}

// No writing is lost. A story has home's text if that changed, and otherwise the master's.
pub spec fn keeps_texts(
  base: Map<Text, Story>,
  master: Map<Text, Story>,
  home: Map<Text, Story>,
  merged: Map<Text, Story>,
) -> Bool {
  every name, theirs in master {
    if base.get(name) is some(was) {
      if home.get(name) is some(mine) {
        merged.get(name)?.text == if mine.text == was.text { theirs.text } else { mine.text }
      } else {
        theirs.text == was.text
      }
    } else {
      merged.get(name)?.text == theirs.text
    }
  }
}

// Each title, picture, story and box that either place added, changed or removed is that way in
// the book, and every other is as it was. Which style a box has isn't described.
pub spec fn keeps_work(base: Layout, before: Layout, home: Layout, after: Layout) -> Bool {
  after.next_number == home.next_number
    and (every page: Int {
      keeps_both(
        base.pages.get(page),
        before.pages.get(page),
        home.pages.get(page),
        after.pages.get(page),
      )
    })
    and (every number: Int {
      keeps_both(
        base.pictures.get(number),
        before.pictures.get(number),
        home.pictures.get(number),
        after.pictures.get(number),
      )
    })
    and (every name: Text {
      keeps_both(
        text_of(base, name),
        text_of(before, name),
        text_of(home, name),
        text_of(after, name),
      )
    })
    and every name: Text {
      every number: Int {
        keeps_both(
          frame_of(base, name, number),
          frame_of(before, name, number),
          frame_of(home, name, number),
          frame_of(after, name, number),
        )
      }
    }
}

pub spec fn keeps_both<T: Exact + Equal>(was: T, theirs: T, mine: T, now: T) -> Bool {
  if theirs == was and mine == was {
    now == was
  } else {
    (theirs == was or now == theirs) and (mine == was or now == mine)
  }
}

pub spec fn text_of(layout: Layout, story: Text) -> Text? { layout.stories.get(story)?.text }

// The page and the size of the story's box with this number.
pub spec fn frame_of(layout: Layout, story: Text, number: Int) -> (Int, Int)? {
  box = box_at(layout, story, number) else return none
  (box.page, box.capacity)
}

// Whatever both places changed, they changed alike, or in ways that can both be kept.
pub spec fn has_no_conflict(base: Layout, before: Layout, home: Layout) -> Bool {
  (every page, title in base.pages {
    agree(some(title), before.pages.get(page), home.pages.get(page))
  })
    and (every number, picture in base.pictures {
      agree(some(picture), before.pictures.get(number), home.pictures.get(number))
    })
    and every name, story in base.stories {
      stories_agree(story, before.stories.get(name), home.stories.get(name))
    }
}

pub spec fn agree<T: Exact + Equal>(was: T, theirs: T, mine: T) -> Bool {
  theirs == was or mine == was or theirs == mine
}

// A story's text and each of its boxes can change apart, unless one place removed or replaced it.
pub spec fn stories_agree(was: Story, master: Story?, home: Story?) -> Bool {
  (some(theirs), some(mine)) = (master, home) else return can_go(was, master else home)
  texts_agree(was, theirs, mine) and every box in was.chain {
    boxes_agree(box, box_in(theirs.chain, box.number), box_in(mine.chain, box.number))
  }
}

// Removing the story loses nothing that the other place did, which at most removed boxes from it.
pub spec fn can_go(was: Story, other: Story?) -> Bool {
  if other is some(kept) {
    kept.text == was.text and every box in kept.chain { was.chain.has(box) }
  }
}

// The texts may differ only if just one place changed it, and didn't replace a story to which the
// other added a box.
pub spec fn texts_agree(was: Story, theirs: Story, mine: Story) -> Bool {
  theirs.text == mine.text
    or (mine.text == was.text and (keeps_a_box(was, theirs) or not gains_a_box(was, mine)))
    or (theirs.text == was.text and (keeps_a_box(was, mine) or not gains_a_box(was, theirs)))
}

// If `story` has a new box, the book's text is the one that the box was added for, or one that the
// other place wrote for a box that was checked out.
pub spec fn takes_no_other_text(was: Story, story: Story, other: Story, in_book: Text?) -> Bool {
  if gains_a_box(was, story) { in_book == story.text or keeps_a_box(was, other) }
}

pub spec fn keeps_a_box(was: Story, now: Story) -> Bool {
  any box in now.chain { uses_of(was.chain, box.number) > 0 }
}

pub spec fn gains_a_box(was: Story, now: Story) -> Bool {
  any box in now.chain { uses_of(was.chain, box.number) == 0 }
}

// A box's size and its style can change apart too.
pub spec fn boxes_agree(was: TextBox, master: TextBox?, home: TextBox?) -> Bool {
  (some(theirs), some(mine)) = (master, home) else return agree(some(was), master, home)
  agree(was.capacity, theirs.capacity, mine.capacity) and agree(was.style, theirs.style, mine.style)
}

// `home` is `work` with each story and picture once, under the numbers and names that they're to
// have in the book. Its styles aren't described.
pub spec fn is_renumbered(base: Layout, before: Layout, work: Layout, home: Layout) -> Bool {
  identical(home.pages, work.pages)
    and home.next_number == number_in_book(base, before, work.next_number)
    and home.pictures.size == work.pictures.size
    and (every at in 0..work.pictures.size {
      home.pictures.key_at(at) == number_in_book(base, before, work.pictures.key_at(at))
        and home.pictures.value_at(at) == work.pictures.value_at(at)
    })
    and home.stories.size == work.stories.size
    and every at in 0..work.stories.size {
      is_name_in_book(base, before, work.stories.key_at(at), home.stories.key_at(at))
        and is_same_story(base, before, work.stories.value_at(at), home.stories.value_at(at))
    }
}

// What was added at home follows every number that the book has given out.
pub spec fn number_in_book(base: Layout, before: Layout, number: Int) -> Int {
  if number < base.next_number { number } else { before.next_number + (number - base.next_number) }
}

// A story keeps its name, unless it's new and the book has one of that name.
pub spec fn is_name_in_book(base: Layout, before: Layout, name: Text, new_name: Text) -> Bool {
  if base.stories.has(name) or not before.stories.has(name) {
    new_name == name
  } else {
    not base.stories.has(new_name) and not before.stories.has(new_name)
  }
}

pub spec fn is_same_story(base: Layout, before: Layout, story: Story, moved: Story) -> Bool {
  moved.text == story.text
    and moved.chain.size == story.chain.size
    and every at, box in story.chain { is_same_box(base, before, box, moved.chain[at]) }
}

pub spec fn is_same_box(base: Layout, before: Layout, box: TextBox, moved: TextBox) -> Bool {
  moved.number == number_in_book(base, before, box.number)
    and moved.page == box.page
    and moved.capacity == box.capacity
    and moved.style == box.style
}

// Both places gave one box a style that's new since the checkout. Even under one name, those may be
// two styles.
pub spec fn both_chose_new_style(base: Layout, before: Layout, work: Layout) -> Bool {
  any name, story in base.stories {
    any box in story.chain {
      box_at(before, name, box.number) is some(theirs)
        and box_at(work, name, box.number) is some(mine)
        and not base.styles.has(theirs.style)
        and not base.styles.has(mine.style)
    }
  }
}

// `base` is these pages as the book has them now: their titles and pictures, every style, and the
// whole of each story that has a box on them. Any other story that it has is as in the book too.
pub spec fn is_lifted_from(base: Layout, book: Layout, pages: Map<Int, Text>) -> Bool {
  identical(base.styles, book.styles)
    and base.next_number == book.next_number
    and (every page: Int {
      base.pages.get(page) == if pages.has(page) { book.pages.get(page) } else { none }
    })
    and (every number, picture in base.pictures { book.pictures.get(number) == picture })
    and (every number, picture in book.pictures {
      base.pictures.has(number) == pages.has(picture.page)
    })
    and (every name, story in base.stories { book.stories.get(name) == story })
    and every name, story in book.stories {
      if any box in story.chain { pages.has(box.page) } { base.stories.has(name) }
    }
}

// If the story was checked out and both places still have it, the refreshed pages in `after` have
// the text of each place that changed it, and otherwise the old one.
pub spec fn keeps_writing(
  base: Layout,
  before: Layout,
  work: Layout,
  after: Layout,
  name: Text,
) -> Bool {
  if base.stories.has(name) and before.stories.has(name) and work.stories.has(name) {
    keeps_both(
      text_of(base, name),
      text_of(before, name),
      text_of(work, name),
      text_of(after, name),
    )
  }
}

// The layouts are the same, apart from their styles and which of them each box has.
pub spec fn same_but_styles(before: Layout, after: Layout) -> Bool {
  identical(after.pages, before.pages)
    and identical(after.pictures, before.pictures)
    and after.next_number == before.next_number
    and after.stories.size == before.stories.size
    and every at in 0..before.stories.size {
      after.stories.key_at(at) == before.stories.key_at(at)
        and same_frames(before.stories.value_at(at), after.stories.value_at(at))
    }
}

pub spec fn same_frames(before: Story, after: Story) -> Bool {
  after.text == before.text
    and after.chain.size == before.chain.size
    and every at, box in before.chain {
      after.chain[at].number == box.number
        and after.chain[at].page == box.page
        and after.chain[at].capacity == box.capacity
    }
}

// Every box is where it was, in a story with the same text, and has the same font, size and so on.
pub spec fn prints_alike(before: Layout, after: Layout) -> Bool {
  same_but_styles(before, after) and every at in 0..before.stories.size {
    every link, box in before.stories.value_at(at).chain {
      after.stories.value_at(at).chain.get(link) is some(now)
        and same_look(before.styles, box.style, after.styles, now.style)
    }
  }
}

pub spec fn same_look(before: Styles, old_name: Text, after: Styles, name: Text) -> Bool {
  every property: Property {
    every levels: Int {
      inherited(after, name, property, levels) == inherited(before, old_name, property, levels)
    }
  }
}
