// Checks a checkout's pages out again, and does home's work again on them.
import ./catching_up { CaughtUp }
import ./checkout { Checkout, is_later_state, lift }
import ./choices { Choices, subject_of }
import ./conflicts { Conflict }
import ./layout { Layout, found_by_number, holds_together, texts_are_kept }
import ./merge
import ./new_boxes
import ./promises {
  agree, both_chose_new_style, has_no_conflict, is_lifted_from, keeps_writing, stories_agree,
  text_of,
}
import ./renumber
import ./restyle
import ./settle

// `notes` tells the user of each conflict that was settled, and each new number and name.
pub data Refreshed { checkout: Checkout, notes: List<Text> }

pub fn redo(master: Layout, take caught_up: CaughtUp, choices: Choices) -> Refreshed {
  proved require holds_together(master), is_later_state(caught_up.checkout.base, master)

  spec given = old caught_up.checkout
  claim if succeeds {
    result.checkout.id == given.id
      and result.checkout.book_id == given.book_id
      and result.checkout.folds == given.folds
      and is_lifted_from(result.checkout.base, master, given.base.pages)
  }

  claim every name: Text {
    if succeeds and not choices.has(:story(name)) {
      keeps_writing(given.base, master, given.work, result.checkout.work, name)
    }
  }

  checkout = take caught_up.checkout
  var at_home = take caught_up.at_home
  var settled = copy checkout
  first_found = find_conflicts(master, checkout)
  old_numbers = settle.add_again(edit settled, edit at_home, master, first_found, choices)

  // Like any new box, one that was added again conflicts with a story that the master replaced.
  found = find_conflicts(master, settled)
  settle.apply(edit settled, master, found, choices)
  if settled.flaw() is some(flaw) { panic("settling spoiled the checkout: {flaw}") }

  Checkout { base, work, .. } = settled
  prove every name, was in checkout.base.stories {
    if not choices.has(:story(name)) {
      text_of(base, name) == was.text
        and text_of(work, name) == text_of(checkout.work, name)
        and if text_of(master, name) is some(theirs) and text_of(work, name) is some(mine) {
          agree(was.text, theirs, mine)
        }
    }
  }

  renumbered = renumber.for_return(base, master, work, old_numbers)
  home = renumbered.home
  proof renumber.renumbered_fits(base, master, work, home)
  var book = merge.combine(base, master, home)
  spec merged = book
  new_boxes.follow_pages(edit book.stories, base, master, at_home)
  restyled = restyle.keep_pending(edit book, base.pages, at_home)

  proof texts_are_kept(merged, book, base.pages)
  prove every name, was in base.stories {
    if text_of(master, name) is some(theirs) and text_of(work, name) is some(mine) {
      text_of(book, name) == if mine == was.text { theirs } else { mine }
    }
  }

  pages = checkout.base.pages
  held = Set.of(base.stories.keys() + home.stories.keys())
  Refreshed {
    checkout: Checkout {
      ..checkout,
      base: lift_again(master, pages, held),
      work: lift_again(book, pages, held),
      disputed: restyled.pending,
      copies: restyled.copies,
    },
    notes: found.map(conflict => describe(conflict, choices))
      + at_home.notes_on_names()
      + renumbered.notes
      + restyled.notes,
  }
}

fn lift_again(book: Layout, pages: Map<Int, Text>, held: Set<Text>) -> Layout {
  claim is_lifted_from(result, book, pages)
  claim every name in held { text_of(result, name) == text_of(book, name) }

  lift(book, pages.keys(), held)
}

fn find_conflicts(master: Layout, checkout: Checkout) -> List<Conflict> {
  proved require master.next_number >= checkout.base.next_number

  claim every name, was in checkout.base.stories {
    if text_of(master, name) is some(theirs) and text_of(checkout.work, name) is some(mine) {
      agree(was.text, theirs, mine) or result.has(:story(name, theirs, mine))
    }
  }

  renumbered = renumber.for_return(checkout.base, master, checkout.work)
  conflicts.find(checkout.base, master, renumbered.home)
}

fn describe(conflict: Conflict, choices: Choices) -> Text {
  "{conflict.text()}\n  kept:   {choices[subject_of(conflict)].name}"
}

// The book hasn't changed since these pages left it, so nothing done at home can conflict.
pub proof fn has_nothing_to_settle(
  book: Layout,
  pages: Map<Int, Text>,
  base: Layout,
  work: Layout,
) {
  require holds_together(book), holds_together(base), is_lifted_from(base, book, pages)

  claim is_later_state(base, book)
  claim has_no_conflict(base, book, work)
  claim not both_chose_new_style(base, book, work)

  prove every name, story in base.stories {
    stories_agree(story, book.stories.get(name), work.stories.get(name))
  } by {
    found_by_number(story.chain)
  }
}
