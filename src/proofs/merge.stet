// Why merging the parts of a layout keeps the promises about the whole.
part of merge

proof fn chains_line_up(base: Layout, master: Layout, home: Layout) {
  require holds_together(master), fits_beside(base, master, home)

  claim every name: Text {
    chains.can_reconnect(
      chain_of(base.stories, name),
      chain_of(master.stories, name),
      chain_of(home.stories, name),
    )
  }
}

spec fn titles_are_merged(
  base: Map<Int, Text>,
  master: Map<Int, Text>,
  home: Map<Int, Text>,
  merged: Map<Int, Text>,
) -> Bool {
  every page: Int {
    merged.get(page)
      == if home.has(page) and home.get(page) != base.get(page) {
        home.get(page)
      } else {
        master.get(page)
      }
  }
}

spec fn pictures_are_merged(
  base: Map<Int, Picture>,
  master: Map<Int, Picture>,
  home: Map<Int, Picture>,
  merged: Map<Int, Picture>,
) -> Bool {
  every number: Int {
    merged.get(number)
      == if home.get(number) == base.get(number) { master.get(number) } else { home.get(number) }
  }
}

spec fn story_is_merged(base: Story?, master: Story?, home: Story?, merged: Story?) -> Bool {
  was = base else return merged == (home else master)
  (some(theirs), some(mine)) = (master, home) else return merged is none
  merged is some(now)
    and now.text == (if mine.text == was.text { theirs.text } else { mine.text })
    and chains.is_reconnected(was.chain, theirs.chain, mine.chain, now.chain)
}

// What `fit` knows once it has found no conflict, and has merged all but the styles.
spec fn is_merged(base: Layout, master: Layout, home: Layout, merged: Layout) -> Bool {
  holds_together(base)
    and holds_together(master)
    and is_later_state(base, master)
    and fits_beside(base, master, home)
    and has_no_conflict(base, master, home)
    and merged.next_number == home.next_number
    and titles_are_merged(base.pages, master.pages, home.pages, merged.pages)
    and pictures_are_merged(base.pictures, master.pictures, home.pictures, merged.pictures)
    and every name: Text {
      story_is_merged(
        base.stories.get(name),
        master.stories.get(name),
        home.stories.get(name),
        merged.stories.get(name),
      )
    }
}

// Apart from the styles, and which of them the boxes on `pages` use, the layouts are the same.
spec fn differs_in_style(merged: Layout, book: Layout, pages: Map<Int, Text>) -> Bool {
  identical(book.pages, merged.pages)
    and identical(book.pictures, merged.pictures)
    and book.next_number == merged.next_number
    and keeps_other_boxes(merged.stories, book.stories, pages)
}

proof fn other_pages_are_kept(
  base: Layout,
  master: Layout,
  home: Layout,
  merged: Layout,
  book: Layout,
) {
  require is_merged(base, master, home, merged), differs_in_style(merged, book, base.pages)
  require every name, _ in master.styles {
    merged.styles.has(name) and looks_alike(master.styles, merged.styles, name)
  }

  require every _, story in merged.stories {
    every box in story.chain {
      if not base.pages.has(box.page) and merged.styles.has(box.style) {
        looks_alike(merged.styles, book.styles, box.style)
      }
    }
  }

  claim keeps_other_pages(master, book, base.pages)

  prove every name: Text {
    boxes_off(chain_of(merged.stories, name), base.pages)
      == boxes_off(chain_of(master.stories, name), base.pages)
  } by {
    other_boxes_are_kept(base, master, home, merged, name)
  }

  prove every name: Text {
    boxes_off(chain_of(book.stories, name), base.pages)
      == boxes_off(chain_of(master.stories, name), base.pages)
  } by {
    story_is_restyled(merged, book, base.pages, name)
    chain_is_restyled(chain_of(merged.stories, name), chain_of(book.stories, name), base.pages, 0)
  }

  prove every name, story in master.stories {
    every box in story.chain {
      base.pages.has(box.page) or looks_alike(master.styles, book.styles, box.style)
    }
  } by {
    if not base.pages.has(box.page) {
      prove boxes_off(chain_of(master.stories, name), base.pages).has(box)
      prove chain_of(merged.stories, name).has(box)
      prove looks_alike(master.styles, merged.styles, box.style)
      prove looks_alike(merged.styles, book.styles, box.style)
    }
  }
}

// Reconnecting a story's chain leaves its boxes on other pages alone.
proof fn other_boxes_are_kept(
  base: Layout,
  master: Layout,
  home: Layout,
  merged: Layout,
  name: Text,
) {
  require is_merged(base, master, home, merged)

  claim boxes_off(chain_of(merged.stories, name), base.pages)
    == boxes_off(chain_of(master.stories, name), base.pages)

  was = chain_of(base.stories, name)
  theirs = chain_of(master.stories, name)
  mine = chain_of(home.stories, name)
  prove story_is_merged(
    base.stories.get(name),
    master.stories.get(name),
    home.stories.get(name),
    merged.stories.get(name),
  )
  prove every number: Int {
    is_allowed_at_home(base, box_in(was, number), box_in(mine, number))
  }

  if base.stories.has(name) and home.stories.has(name) {
    prove chains.only_changes(base.pages, was, theirs, mine)
  } else if base.stories.get(name) is some(story) {
    // A story that was removed at home had no box on another page, and the master added none.
    found_by_number(was)
    prove every box in was { base.pages.has(box.page) }
    prove stories_agree(story, master.stories.get(name), none)
    prove boxes_off(theirs, base.pages).size == 0
  } else {
    found_by_number(mine)
    prove every box in mine { base.pages.has(box.page) }
    prove boxes_off(mine, base.pages).size == 0
  }
}

proof fn story_is_restyled(merged: Layout, book: Layout, pages: Map<Int, Text>, name: Text) {
  require keeps_other_boxes(merged.stories, book.stories, pages)

  claim book.stories.get(name)?.text == merged.stories.get(name)?.text
  claim chain_of(book.stories, name).size == chain_of(merged.stories, name).size
  claim every at, box in chain_of(merged.stories, name) {
    is_restyled(box, chain_of(book.stories, name)[at], pages)
  }
}

proof fn chain_is_restyled(
  before: [TextBox],
  after: [TextBox],
  pages: Map<Int, Text>,
  number: Int,
) {
  require after.size == before.size
  require every at, box in before { is_restyled(box, after[at], pages) }

  claim boxes_off(after, pages) == boxes_off(before, pages)
  claim uses_of(after, number) == uses_of(before, number)
  claim if box_in(before, number) is some(box) {
    box_in(after, number) is some(now) and is_restyled(box, now, pages)
  }

  if before.size > 0 {
    last = before.size - 1
    chain_is_restyled(before[..last], after[..last], pages, number)
  }
}

proof fn work_is_kept(base: Layout, master: Layout, home: Layout, merged: Layout, book: Layout) {
  require is_merged(base, master, home, merged), differs_in_style(merged, book, base.pages)

  claim keeps_work(base, master, home, book)

  prove every name: Text {
    keeps_both(text_of(base, name), text_of(master, name), text_of(home, name), text_of(book, name))
  }

  prove every name: Text {
    every number: Int {
      keeps_both(
        frame_of(base, name, number),
        frame_of(master, name, number),
        frame_of(home, name, number),
        frame_of(book, name, number),
      )
    }
  } by {
    box_is_kept(base, master, home, merged, book, name, number)
  }
}

// What `is_merged` says about one story.
proof fn story_facts(base: Layout, master: Layout, home: Layout, merged: Layout, name: Text) {
  require is_merged(base, master, home, merged)

  claim story_is_merged(
    base.stories.get(name),
    master.stories.get(name),
    home.stories.get(name),
    merged.stories.get(name),
  )
  claim if base.stories.get(name) is some(was) {
    stories_agree(was, master.stories.get(name), home.stories.get(name))
  } else {
    not (master.stories.has(name) and home.stories.has(name))
  }
}

proof fn box_is_kept(
  base: Layout,
  master: Layout,
  home: Layout,
  merged: Layout,
  book: Layout,
  name: Text,
  number: Int,
) {
  require is_merged(base, master, home, merged), differs_in_style(merged, book, base.pages)

  claim keeps_both(
    frame_of(base, name, number),
    frame_of(master, name, number),
    frame_of(home, name, number),
    frame_of(book, name, number),
  )
  claim uses_of(chain_of(book.stories, name), number) <= 1

  // A box of the book is the master's, or has a number that the master never gave out.
  claim box_at(book, name, number) is none
    or box_at(master, name, number) is not none
    or (box_at(home, name, number) is not none and number >= master.next_number)

  story_facts(base, master, home, merged, name)
  story_is_restyled(merged, book, base.pages, name)
  chain_is_restyled(
    chain_of(merged.stories, name),
    chain_of(book.stories, name),
    base.pages,
    number,
  )
  was = box_at(base, name, number)
  theirs = box_at(master, name, number)
  mine = box_at(home, name, number)
  prove frame_of(book, name, number) == frame_of(merged, name, number)
  prove is_allowed_at_home(base, was, mine)
  prove mine is none or was is not none or number >= master.next_number
  prove theirs is none or number < master.next_number
  prove uses_of(chain_of(master.stories, name), number) <= 1
  prove uses_of(chain_of(home.stories, name), number) <= 1
  if was is some(box) {
    prove number < base.next_number
    prove theirs is none or theirs?.page == box.page
    prove mine is none or mine?.page == box.page
    prove boxes_agree(box, theirs, mine)
  }

  prove box_at(merged, name, number) == chains.merged_box(
    chain_of(base.stories, name),
    chain_of(master.stories, name),
    chain_of(home.stories, name),
    number,
  )
}

proof fn numbers_stay_unique(
  base: Layout,
  master: Layout,
  home: Layout,
  merged: Layout,
  book: Layout,
) {
  require is_merged(base, master, home, merged), differs_in_style(merged, book, base.pages)

  claim numbers_are_unique(book)

  prove every name: Text {
    every number: Int {
      uses_of(chain_of(book.stories, name), number) <= 1
        and (box_at(book, name, number) is none
          or box_at(master, name, number) is not none
          or (box_at(home, name, number) is not none and number >= master.next_number))
    }
  } by {
    box_is_kept(base, master, home, merged, book, name, number)
  }

  prove every number, _ in book.pictures {
    master.pictures.has(number) or (home.pictures.has(number) and number >= master.next_number)
  }

  numbers_from_either(master, home, book)
}

// The master's objects have numbers below its next one, and home's new objects have the rest.
proof fn numbers_from_either(master: Layout, home: Layout, book: Layout) {
  require numbers_are_unique(master), numbers_are_unique(home)
  require book.next_number == home.next_number >= master.next_number
  require every name: Text {
    every number: Int {
      uses_of(chain_of(book.stories, name), number) <= 1
        and (box_at(book, name, number) is none
          or box_at(master, name, number) is not none
          or (box_at(home, name, number) is not none and number >= master.next_number))
    }
  }

  require every number, _ in book.pictures {
    master.pictures.has(number) or (home.pictures.has(number) and number >= master.next_number)
  }

  claim numbers_are_unique(book)

  prove every name, story in book.stories {
    every number: Int {
      if uses_of(story.chain, number) > 0 {
        uses_of(story.chain, number) == 1
          and 1 <= number < book.next_number
          and not book.pictures.has(number)
      }
    }
  } by {
    prove uses_of(story.chain, number) == 0 or box_at(book, name, number) is not none
  }
}

// The order of a book's maps doesn't matter.
pub proof fn equal_books_keep_work(base: Layout, master: Layout, home: Layout, book: Layout) {
  require book == master, keeps_work(base, master, home, book)

  claim keeps_work(base, master, home, master)

  prove every page: Int { book.pages.get(page) == master.pages.get(page) }
  prove every number: Int { book.pictures.get(number) == master.pictures.get(number) }
  prove every name: Text { book.stories.get(name) == master.stories.get(name) }
  prove every name: Text { text_of(book, name) == text_of(master, name) }
  prove every name: Text {
    every number: Int {
      frame_of(book, name, number) == frame_of(master, name, number)
    }
  }
}

proof fn parents_are_kept(master: Styles, merged: Styles, after: Styles, added: Styles) {
  require keeps_parents(master, merged), only_moves(added, merged, after)
  require every name, _ in added { not master.has(name) }

  claim keeps_parents(master, after)
}
