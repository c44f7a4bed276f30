// Gets a checkout ready to merge with the book, whose styles may have been copied or folded since.
import ./checkout { Checkout, is_home_work }
import ./folding { Fold }
import ./home_styles { HomeStyles }
import ./layout { Layout, TextBox, by_number, with_box_styles }
import ./matching
import ./promises { same_but_styles }
import ./styles { Sources, Styles, name_in, with_new_styles }

// A checkout that's ready to merge, and a note for each style that had to be renamed for that.
pub data CaughtUp { checkout: Checkout, at_home: HomeStyles, notes: List<Text> = [] }

// If the checkout and the book haven't been through the same folds, gives it the book's styles and
// their names, so that a box which was only moved by a fold hasn't changed. Home's changes to
// styles are in `at_home`. Returns none if the book never had a style that was checked out.
pub fn catch_up(
  master: Layout,
  sources: Sources,
  folds: List<Fold>,
  checkout: Checkout,
) -> CaughtUp? {
  claim if result is some(it) {
    it.checkout.id == checkout.id
      and it.checkout.book_id == checkout.book_id
      and it.checkout.folds == folds
      and same_but_styles(checkout.base, it.checkout.base)
      and same_but_styles(checkout.work, it.checkout.work)
  }

  claim if result is some(it) and is_home_work(checkout.base, checkout.work) {
    is_home_work(it.checkout.base, it.checkout.work)
  }

  claim if result is some(it) {
    every name, _ in it.at_home.added { not master.styles.has(name) }
  }

  // Untouched pages stay untouched.
  claim if result is some(it) and checkout.work == checkout.base {
    it.checkout.work == it.checkout.base and it.at_home.work == it.at_home.base
  }

  // With no fold since the checkout, its pages are left just as they are.
  claim if checkout.folds == folds {
    if result is some(it) {
      identical(it.checkout.base, checkout.base) and identical(it.checkout.work, checkout.work)
    } else {
      any name, _ in checkout.base.styles { not master.styles.has(name) }
    }
  }

  matches = try matching.find(master.styles, sources, folds, checkout)
  at_home = HomeStyles.new(master, checkout, matches)
  if checkout.folds == folds { return CaughtUp { checkout, at_home } }

  unfolded = unfolded_boxes(master, at_home.base_boxes, matches.folded_at_home)
  renamed = Checkout {
    ..checkout,
    base: with_book_names(checkout.base, master.styles, at_home, unfolded),
    work: with_book_names(
      checkout.work,
      with_new_styles(master.styles, at_home.added),
      at_home,
      unfolded,
    ),
    folds,
    copies: at_home.copies,
  }

  if renamed.flaw() is some(flaw) { panic("renaming its styles spoiled the checkout: {flaw}") }
  notes = at_home.notes_on_names()
  CaughtUp { checkout: renamed, at_home, notes }
}

// Returns the checked-out boxes that a backup still has in a style which the checkout lost to a
// fold: that style, by the box's number.
fn unfolded_boxes(
  book: Layout,
  checked_out: [TextBox],
  folded_at_home: Set<Text>,
) -> Map<Int, Text> {
  unfolded = by_number(book.boxes().filter(box => folded_at_home.has(box.style)))
  Map.of_pairs(checked_out.filter_map(box => (box.number, try unfolded.get(box.number)?.style)))
}

// Returns the pages with the book's `styles`, and each box in the one that stands for its own.
fn with_book_names(
  pages: Layout,
  take styles: Styles,
  home: HomeStyles,
  unfolded: Map<Int, Text>,
) -> Layout {
  stories = with_box_styles(pages.stories, box => style_in_book(box, home, unfolded))
  Layout { ..pages, styles, stories }
}

// A box keeps the style that a backup still has it in, unless home chose another.
fn style_in_book(box: TextBox, home: HomeStyles, unfolded: Map<Int, Text>) -> Text {
  if unfolded.get(box.number) is some(style) and home.counterparts[style].has(box.style) {
    style
  } else {
    name_in(home.names_in_book, box.style)
  }
}
