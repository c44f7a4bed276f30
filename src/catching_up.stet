// Gets a checkout ready to merge with the book, whose styles may have been copied or folded since.
part proofs/catching_up

import ./checkout { Checkout, is_home_work, is_later_state }
import ./folding { Fold }
import ./home_styles { HomeStyles }
import ./layout { Layout, Story, TextBox, box_in, by_number, holds_together, with_box_styles }
import ./matching
import ./promises {
  both_chose_new_style, boxes_agree, has_no_conflict, same_but_styles, stories_agree,
}
import ./styles { Sources, Styles, name_in, with_new_styles }

// A checkout whose styles' names mean what they do in the book, and what home did to those styles.
pub data CaughtUp { checkout: Checkout, at_home: HomeStyles }

// Gives the checkout the book's names for its styles. Then a box that was only moved by a fold
// hasn't changed, and a new style isn't taken for one of the master's. Returns none if the book
// never had a style that was checked out.
pub fn catch_up(
  master: Layout,
  sources: Sources,
  folds: List<Fold>,
  checkout: Checkout,
) -> CaughtUp? {
  claim if result is some(it) {
    it.checkout.id == checkout.id
      and it.checkout.book_id == checkout.book_id
      and it.checkout.folds == folds
      and same_but_styles(checkout.base, it.checkout.base)
      and same_but_styles(checkout.work, it.checkout.work)
  }

  claim if result is some(it) and is_home_work(checkout.base, checkout.work) {
    is_home_work(it.checkout.base, it.checkout.work)
  }

  claim if result is some(it) {
    every name, _ in it.at_home.added { not master.styles.has(name) }
  }

  claim if result is some(it) {
    every name, _ in it.checkout.base.styles { master.styles.has(name) }
  }

  // Untouched pages stay untouched.
  claim if result is some(it) and checkout.work == checkout.base {
    it.checkout.work == it.checkout.base and it.at_home.work == it.at_home.base
  }

  // With no fold since the checkout, its pages are left just as they are, unless one of home's new
  // styles has a name that the master has too.
  spec has_name_clash = any name, _ in checkout.work.styles {
    not checkout.base.styles.has(name) and master.styles.has(name)
  }

  claim if checkout.folds == folds and not has_name_clash and result is some(it) {
    identical(it.checkout, checkout)
  }

  // Even then, a box with a checked-out style keeps it, and edited pages stay edited.
  claim if checkout.folds == folds and result is some(it) {
    keeps_old_styles(checkout.base.styles, checkout.base, it.checkout.base)
      and keeps_old_styles(checkout.base.styles, checkout.work, it.checkout.work)
      and (it.checkout.work != it.checkout.base or checkout.work == checkout.base)
  }

  // With no fold, pages are turned away just if the book lacks one of their styles.
  claim if checkout.folds == folds {
    (result is none) == any name, _ in checkout.base.styles { not master.styles.has(name) }
  }

  matches = try matching.find(master.styles, sources, folds, checkout)
  at_home = HomeStyles.new(master, checkout, matches)

  // Most checkouts have the book's names already.
  if checkout.folds == folds and at_home.names_in_book.all((name, in_book) => name == in_book) {
    return CaughtUp { checkout, at_home }
  }

  unfolded = unfolded_boxes(master, at_home.base_boxes, matches.folded_at_home)
  all_styles = with_new_styles(master.styles, at_home.added)
  renamed = Checkout {
    ..checkout,
    base: with_book_names(checkout.base, master.styles, at_home, unfolded),
    work: with_book_names(checkout.work, all_styles, at_home, unfolded),
    folds,
    copies: at_home.copies,
  }

  prove if checkout.work == checkout.base { renamed.work == renamed.base } by {
    prove every name, _ in at_home.added { master.styles.has(name) }
    prove every name: Text {
      renamed.work.stories.get(name) == renamed.base.stories.get(name)
    } by {
      if checkout.base.stories.has(name) {
        prove checkout.work.stories[name] == checkout.base.stories[name]
        prove renamed.work.stories[name].chain == renamed.base.stories[name].chain
      }
    }
  }

  prove if checkout.folds == folds { renamed.work.styles != renamed.base.styles } by {
    prove any name, _ in at_home.added {
      renamed.work.styles.has(name) and not master.styles.has(name)
    }
  }

  if renamed.flaw() is some(flaw) { panic("renaming its styles spoiled the checkout: {flaw}") }
  CaughtUp { checkout: renamed, at_home }
}

// Returns the checked-out boxes that a backup still has in a style which the checkout lost to a
// fold: that style, by the box's number.
fn unfolded_boxes(
  book: Layout,
  checked_out: [TextBox],
  folded_at_home: Set<Text>,
) -> Map<Int, Text> {
  if folded_at_home.is_empty() { return Map() }
  unfolded = by_number(book.boxes().filter(box => folded_at_home.has(box.style)))
  Map.of_pairs(checked_out.filter_map(box => (box.number, try unfolded.get(box.number)?.style)))
}

// Returns the pages with the book's `styles`, and each box in the one that stands for its own.
fn with_book_names(
  pages: Layout,
  take styles: Styles,
  home: HomeStyles,
  unfolded: Map<Int, Text>,
) -> Layout {
  claim same_but_styles(pages, result) and identical(result.styles, old styles)
  claim every name, story in pages.stories {
    every at, box in story.chain {
      result.stories[name].chain[at] == TextBox { ..box, style: style_in_book(box, home, unfolded) }
    }
  }

  stories = with_box_styles(pages.stories, box => style_in_book(box, home, unfolded))
  Layout { ..pages, styles, stories }
}

// A box keeps the style that a backup still has it in, unless home chose another.
fn style_in_book(box: TextBox, home: HomeStyles, unfolded: Map<Int, Text>) -> Text {
  if unfolded.get(box.number) is some(style) and home.counterparts[style].has(box.style) {
    style
  } else {
    name_in(home.names_in_book, box.style)
  }
}
