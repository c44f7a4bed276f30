// Why the renumbered pages can be merged with the book number by number, and name by name.
part of renumber

pub proof fn renumbered_fits(base: Layout, master: Layout, work: Layout, home: Layout) {
  require is_home_work(base, work), master.next_number >= base.next_number
  require is_renumbered(base, master, work, home)

  claim fits_beside(base, master, home)

  prove every name: Text {
    every number: Int {
      is_allowed_at_home(base, box_at(base, name, number), box_at(home, name, number))
        and if box_at(home, name, number) is not none {
          uses_of(chain_of(home.stories, name), number) == 1
            and 1 <= number < home.next_number
            and (number < base.next_number or number >= master.next_number)
            and not home.pictures.has(number)
        }
    }
  } by {
    box_fits(base, master, work, home, name, number)
  }

  prove every name, story in home.stories {
    every number: Int {
      every other, elsewhere in home.stories {
        other == name or uses_of(story.chain, number) == 0 or uses_of(elsewhere.chain, number) == 0
      }
    }
  } by {
    one_owner(base, master, work, home, name, other, number)
  }

  prove numbers_are_unique(home)
}

// A story that was checked out is under its own name.
pub proof fn same_name(base: Layout, master: Layout, work: Layout, home: Layout, name: Text) {
  require is_renumbered(base, master, work, home)

  claim if base.stories.has(name) { home.stories.has(name) == work.stories.has(name) }
  claim if base.stories.has(name) and work.stories.get(name) is some(story) {
    home.stories.get(name) is some(moved) and is_same_story(base, master, story, moved)
  }
}

spec fn number_at_home(base: Layout, master: Layout, number: Int) -> Int {
  if number < base.next_number { number } else { number - master.next_number + base.next_number }
}

// Looking a box up by its new number finds what its old number found.
pub proof fn same_boxes(
  base: Layout,
  master: Layout,
  chain: [TextBox],
  moved: [TextBox],
  number: Int,
) {
  require master.next_number >= base.next_number, moved.size == chain.size
  require every at, box in chain { is_same_box(base, master, box, moved[at]) }

  spec is_masters = base.next_number <= number < master.next_number
  spec old_number = number_at_home(base, master, number)
  claim uses_of(moved, number) == if is_masters { 0 } else { uses_of(chain, old_number) }
  claim if box_in(moved, number) is some(now) {
    box_in(chain, old_number) is some(box) and is_same_box(base, master, box, now)
  }

  if chain.size > 0 {
    last = chain.size - 1
    same_boxes(base, master, chain[..last], moved[..last], number)
  }
}

proof fn box_fits(
  base: Layout,
  master: Layout,
  work: Layout,
  home: Layout,
  name: Text,
  number: Int,
) {
  require is_home_work(base, work), master.next_number >= base.next_number
  require is_renumbered(base, master, work, home)

  claim is_allowed_at_home(base, box_at(base, name, number), box_at(home, name, number))
  claim if box_at(home, name, number) is not none {
    uses_of(chain_of(home.stories, name), number) == 1
      and 1 <= number < home.next_number
      and (number < base.next_number or number >= master.next_number)
      and not home.pictures.has(number)
  }

  same_name(base, master, work, home, name)
  old_number = number_at_home(base, master, number)
  if box_at(base, name, number) is some(was) {
    prove number < base.next_number
    prove is_allowed_at_home(base, was, box_at(work, name, number))
  }

  if home.stories.position(name) is some(at) {
    old_name = work.stories.key_at(at)
    prove is_name_in_book(base, master, old_name, name)
    prove is_same_story(base, master, work.stories.value_at(at), home.stories.value_at(at))
    same_boxes(
      base,
      master,
      work.stories.value_at(at).chain,
      home.stories.value_at(at).chain,
      number,
    )
    if box_at(home, name, number) is some(now) {
      prove box_at(work, old_name, old_number) is some(box) and is_same_box(base, master, box, now)
      prove is_allowed_at_home(
        base,
        box_at(base, old_name, old_number),
        box_at(work, old_name, old_number),
      )
      prove uses_of(work.stories.value_at(at).chain, old_number) == 1
      prove 1 <= old_number < work.next_number and not work.pictures.has(old_number)
      if home.pictures.position(number) is some(picture_at) {
        prove work.pictures.key_at(picture_at) == old_number
      }
    }
  }
}

// Two stories can't share a new number, since they'd have shared the old one.
proof fn one_owner(
  base: Layout,
  master: Layout,
  work: Layout,
  home: Layout,
  name: Text,
  other: Text,
  number: Int,
) {
  require numbers_are_unique(work), master.next_number >= base.next_number
  require is_renumbered(base, master, work, home)

  claim other == name or box_at(home, name, number) is none or box_at(home, other, number) is none

  if home.stories.position(name) is some(first) and home.stories.position(other) is some(second) {
    same_boxes(
      base,
      master,
      work.stories.value_at(first).chain,
      home.stories.value_at(first).chain,
      number,
    )
    same_boxes(
      base,
      master,
      work.stories.value_at(second).chain,
      home.stories.value_at(second).chain,
      number,
    )
  }
}

// What was checked out isn't renumbered, so it agrees with the master just as it did.
pub proof fn adds_no_conflict(base: Layout, master: Layout, work: Layout, home: Layout) {
  require holds_together(base), master.next_number >= base.next_number
  require is_renumbered(base, master, work, home)
  require has_no_conflict(base, master, work)

  claim has_no_conflict(base, master, home)

  prove every number, _ in base.pictures {
    home.pictures.get(number) == work.pictures.get(number)
  } by {
    prove number < base.next_number
    if work.pictures.position(number) is some(at) { prove home.pictures.key_at(at) == number }
    if home.pictures.position(number) is some(at) { prove work.pictures.key_at(at) == number }
  }

  prove every name, story in base.stories {
    stories_agree(story, master.stories.get(name), home.stories.get(name))
  } by {
    same_name(base, master, work, home, name)
    if work.stories.get(name) is some(mine) and home.stories.get(name) is some(moved) {
      prove every box in story.chain { box.number < base.next_number }

      story_still_agrees(base, master, story, master.stories.get(name), mine, moved)
    }
  }
}

// Nor does renumbering hide a conflict between a story's two texts.
pub proof fn hides_no_conflict(base: Layout, master: Layout, work: Layout, home: Layout) {
  require holds_together(base), master.next_number >= base.next_number
  require is_renumbered(base, master, work, home)

  claim every name, was in base.stories {
    if master.stories.get(name) is some(theirs) and work.stories.get(name) is some(mine) {
      home.stories.get(name) is some(moved)
        and moved.text == mine.text
        and texts_agree(was, theirs, moved) == texts_agree(was, theirs, mine)
    }
  }
}

proof fn story_still_agrees(
  base: Layout,
  master: Layout,
  was: Story,
  theirs: Story?,
  mine: Story,
  moved: Story,
) {
  require master.next_number >= base.next_number, is_same_story(base, master, mine, moved)
  require every box in was.chain { box.number < base.next_number }
  require stories_agree(was, theirs, mine)

  claim stories_agree(was, theirs, moved)

  if theirs is some(story) {
    prove every box in was.chain {
      boxes_agree(box, box_in(story.chain, box.number), box_in(moved.chain, box.number))
    } by {
      same_boxes(base, master, mine.chain, moved.chain, box.number)
    }
  }
}
