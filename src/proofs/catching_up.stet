// Why another name for one of home's new styles doesn't get pages refused.
part of catching_up

// The layouts differ only in styles, and each box that had one of these still has it.
pub spec fn keeps_old_styles(styles: Styles, before: Layout, after: Layout) -> Bool {
  same_but_styles(before, after) and every at in 0..before.stories.size {
    keeps_box_styles(styles, before.stories.value_at(at).chain, after.stories.value_at(at).chain)
  }
}

pub spec fn keeps_box_styles(styles: Styles, before: [TextBox], after: [TextBox]) -> Bool {
  after.size == before.size and every at, box in before { keeps_box_style(styles, box, after[at]) }
}

pub spec fn keeps_box_style(styles: Styles, before: TextBox, after: TextBox) -> Bool {
  after.number == before.number
    and after.page == before.page
    and after.capacity == before.capacity
    and (after.style == before.style or not styles.has(before.style))
}

pub proof fn renaming_is_harmless(checkout: Checkout, master: Layout, renamed: Checkout) {
  spec base = checkout.base
  spec work = checkout.work

  require holds_together(base)
  require keeps_old_styles(base.styles, base, renamed.base)
  require keeps_old_styles(base.styles, work, renamed.work)
  require every name: Text {
    if base.styles.has(name) or renamed.base.styles.has(name) { master.styles.has(name) }
  }

  claim every name: Text { renamed.base.stories.get(name) == base.stories.get(name) } by {
    if base.stories.get(name) is some(story) {
      prove renamed.base.stories[name].chain == story.chain
    }
  }

  claim is_later_state(renamed.base, master) == is_later_state(base, master)
  claim if has_no_conflict(base, master, work) and not both_chose_new_style(base, master, work) {
    has_no_conflict(renamed.base, master, renamed.work)
  } by {
    prove every name, was in base.stories {
      stories_agree(was, master.stories.get(name), renamed.work.stories.get(name))
    } by {
      if work.stories.get(name) is some(mine) and renamed.work.stories.get(name) is some(moved) {
        story_still_agrees(base.styles, was, master.stories.get(name), mine, moved)
      }
    }
  }
}

proof fn story_still_agrees(
  old_styles: Styles,
  was: Story,
  theirs: Story?,
  mine: Story,
  moved: Story,
) {
  require moved.text == mine.text, keeps_box_styles(old_styles, mine.chain, moved.chain)
  require every box in was.chain { old_styles.has(box.style) }
  require stories_agree(was, theirs, mine)
  require if theirs is some(story) {
    every box in was.chain {
      if box_in(story.chain, box.number) is some(first)
          and box_in(mine.chain, box.number) is some(second) {
        old_styles.has(first.style) or old_styles.has(second.style)
      }
    }
  }

  claim stories_agree(was, theirs, moved)

  if theirs is some(story) {
    prove every box in was.chain {
      boxes_agree(box, box_in(story.chain, box.number), box_in(moved.chain, box.number))
    } by {
      same_box(old_styles, mine.chain, moved.chain, box.number)
    }
  }
}

// A number finds the same box as it did.
proof fn same_box(old_styles: Styles, chain: [TextBox], moved: [TextBox], number: Int) {
  require keeps_box_styles(old_styles, chain, moved)

  claim if box_in(chain, number) is some(box) {
    box_in(moved, number) is some(now) and keeps_box_style(old_styles, box, now)
  } else {
    box_in(moved, number) is none
  }

  if chain.size > 0 {
    last = chain.size - 1
    same_box(old_styles, chain[..last], moved[..last], number)
  }
}
