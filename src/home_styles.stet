// What home did to the styles, and which of the book's styles that concerns.
import ./checkout { Checkout, Disputed, is_home_work }
import ./folding { Fold }
import ./layout {
  Layout, Moves, TextBox, by_number, is_renamed, styles_in_use, with_styles_renamed,
}
import ./matching { Counterparts }
import ./promises { same_but_styles }
import ./renumber { new_number }
import ./styles { Names, Sources, Styles, name_in, with_ancestors, with_new_styles }

// Styles have their names in the checkout here, unless a comment says otherwise.
pub data HomeStyles {
  base: Styles,
  work: Styles,
  disputed: Disputed,
  base_boxes: List<TextBox>,
  // The style that each box last had at home, by its number in the book.
  box_styles: Map<Int, Text>,
  names_in_book: Names,
  counterparts: Counterparts,
  // The book's styles that home's changes will be made to.
  changing: Set<Text>,
  // The styles that the book is to gain, by their names there.
  added: Set<Text>,
  // Those of them that a refresh made, and their sources' names in the book.
  copies: Sources,
}

// A checkout that's ready to merge, and a note for each style that had to be renamed for that.
pub data CaughtUp { checkout: Checkout, at_home: HomeStyles, notes: List<Text> = [] }

// If the checkout and the book haven't been through the same folds, gives it the book's styles and
// their names, so that a box which was only moved by a fold hasn't changed. Home's changes to
// styles are in `at_home`. Returns none if the book never had a style that was checked out.
pub fn catch_up(
  master: Layout,
  sources: Sources,
  folds: List<Fold>,
  checkout: Checkout,
) -> CaughtUp? {
  claim if result is some(it) {
    it.checkout.id == checkout.id
      and it.checkout.book_id == checkout.book_id
      and it.checkout.folds == folds
      and same_but_styles(checkout.base, it.checkout.base)
      and same_but_styles(checkout.work, it.checkout.work)
  }

  claim if result is some(it) and is_home_work(checkout.base, checkout.work) {
    is_home_work(it.checkout.base, it.checkout.work)
  }

  claim if result is some(it) {
    every name in it.at_home.added { not master.styles.has(name) }
  }

  // Untouched pages stay untouched.
  claim if result is some(it) and checkout.work == checkout.base {
    it.checkout.work == it.checkout.base and it.at_home.work == it.at_home.base
  }

  // With no fold since the checkout, its pages are left just as they are.
  claim if checkout.folds == folds {
    if result is some(it) {
      identical(it.checkout.base, checkout.base) and identical(it.checkout.work, checkout.work)
    } else {
      any name, _ in checkout.base.styles { not master.styles.has(name) }
    }
  }

  Checkout { base, work, .. } = checkout
  matches = try matching.find(master.styles, sources, folds, checkout)
  names = matches.names_in_book
  var notes = List<Text>()
  (at_home, styles) = describe(master, checkout, names, matches.counterparts, edit notes)
  if checkout.folds == folds { return CaughtUp { checkout, at_home } }

  moves = moves_to_undo(master, matches.folded_at_home, at_home)
  renamed = Checkout {
    ..checkout,
    base: Layout {
      ..base,
      styles: master.styles,
      stories: with_styles_renamed(base.stories, names, moves),
    },
    work: Layout {
      ..work,
      styles: with_new_styles(master.styles, styles),
      stories: with_styles_renamed(work.stories, at_home.names_in_book, moves),
    },
    folds,
    copies: at_home.copies,
  }

  prove if work == base { renamed.work == renamed.base } by {
    prove every name: Text { name_in(at_home.names_in_book, name) == name_in(names, name) }
    prove every name, _ in styles { master.styles.has(name) }
    prove every name: Text {
      renamed.work.stories.get(name) == renamed.base.stories.get(name)
    } by {
      if base.stories.get(name) is some(story) {
        prove is_renamed(story, renamed.base.stories[name], names, moves)
        prove is_renamed(story, renamed.work.stories[name], at_home.names_in_book, moves)
        prove renamed.work.stories[name].chain == renamed.base.stories[name].chain
      }
    }
  }

  if renamed.flaw() is some(flaw) { panic("renaming its styles spoiled the checkout: {flaw}") }
  CaughtUp { checkout: renamed, at_home, notes }
}

// Returns the style that each box still has in a backup, if it's one of those in `unfolded`, which
// were folded later.
fn moves_to_undo(backup: Layout, unfolded: Set<Text>, home: HomeStyles) -> Moves {
  in_backup = by_number(backup.boxes())
  var moves = Moves()
  for box in home.base_boxes {
    style = in_backup.get(box.number)?.style else continue
    if not unfolded.has(style) { continue }
    for counterpart in home.counterparts[style] { moves[(box.number, counterpart)] = style }
  }

  moves
}

// Also returns home's styles under the names that they're to have in the book.
fn describe(
  master: Layout,
  checkout: Checkout,
  old_names: Names,
  take counterparts: Counterparts,
  edit notes: List<Text>,
) -> (HomeStyles, Styles) {
  claim identical(result.0.base, checkout.base.styles)
    and identical(result.0.work, checkout.work.styles)
  claim every name: Text {
    result.0.names_in_book.has(name) == checkout.work.styles.has(name)
  }

  claim every name, now in result.0.names_in_book {
    now == name_in(old_names, name) or not checkout.base.styles.has(name)
  }

  claim every name in result.0.added { not master.styles.has(name) }
  claim every name, _ in result.1 {
    any _, now in result.0.names_in_book { now == name }
  }

  Checkout { base, work, disputed, .. } = checkout

  // A box that home doesn't know goes by the first, which had better be one that its neighbors use.
  in_use = with_ancestors(work.styles, styles_in_use(work.stories, base.pages).0)
  for _, edit names in counterparts { names.sort_by(name => not in_use.has(name)) }
  changing = Set.of(
    counterparts
      .filter((_, names) => {
        names.any(name => work.styles[name].settings != base.styles[name].settings)
      })
      .keys()
  )
  (styles, names_in_book) =
    renumber.rename_styles(base.styles, master.styles, work.styles, changing, edit notes, old_names)
  for name, in_book in names_in_book {
    if not base.styles.has(name) { counterparts.get_or_insert(in_book, []).push(name) }
  }

  added = Set.of(names_in_book.values().filter(name => not master.styles.has(name)))
  copies = checkout.copies.map((name, source) => (names_in_book[name], names_in_book[source]))
  base_boxes = base.boxes()
  box_styles = Map.of(base_boxes + work.boxes(), box => {
    (new_number(box.number, base.next_number, master.next_number), box.style)
  })

  at_home = HomeStyles {
    base: base.styles,
    work: work.styles,
    disputed,
    base_boxes,
    box_styles,
    names_in_book,
    counterparts,
    changing,
    added,
    copies: Map.of_pairs(copies).filter((name, _) => added.has(name)),
  }

  (at_home, styles)
}

// One of the book's styles, with the changes that home made to one of its counterparts. So a style
// that a fold joined has several versions. One that home doesn't know has one, with no counterpart.
pub data Version { style: Text, counterpart: Text? = none }

pub fn HomeStyles.versions(self, style: Text) -> List<Version> {
  names = @counterparts.get(style) else return [Version { style }]
  names.map(name => Version { style, counterpart: name })
}

// Returns the version of the book's style for a box or a child that had `at_home` in the checkout.
pub fn HomeStyles.version(self, style: Text, at_home: Text?) -> Version {
  names = @counterparts.get(style) else return Version { style }
  counterpart = if at_home is some(name) and names.has(name) { name } else { names[0] }
  Version { style, counterpart }
}

// Returns the version that one of the book's boxes is to have.
pub fn HomeStyles.version_for(self, box: TextBox) -> Version {
  @version(box.style, @box_styles.get(box.number))
}

// Returns the version of its parent in the book that this version inherits from.
pub fn HomeStyles.parent_of(self, version: Version, book: Styles) -> Version? {
  parent_at_home: Text? = if version.counterpart is some(name) { @work[name].parent } else { none }
  book[version.style].parent.map(parent => @version(parent, parent_at_home))
}

// For each style that inherits from a given one, the versions of that one which it inherited from
// at home. There can be several if a fold joined the heir too.
pub type Heirs = Set<List<Version>>

// Returns the heirs of each of the book's styles, leaving out those that only one place has.
pub fn HomeStyles.heirs(self, book: Styles) -> Map<Text, Heirs> {
  var heirs = Map.of(book.keys(), name => (name, Heirs()))
  for _, name in reverse book.keys() {
    parent = book[name].parent else continue
    var below = copy heirs[name]
    if @counterparts.has(name) and not @added.has(name) { below.add(@versions(name)) }
    for versions in below {
      heirs[parent].add(versions.filter_map(version => @parent_of(version, book)))
    }
  }

  heirs
}
