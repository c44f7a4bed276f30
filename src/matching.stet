// Matches the styles that were checked out with the book's, across the copies and folds between
// them. The book is usually ahead of the checkout, but a backup may have missed some of its folds.
import ./checkout { Checkout }
import ./folding { Fold }
import ./styles { Names, Sources, Styles, name_in }

// A style's counterparts are the checkout's styles that it stands for: any that it is, or has since
// been copied from, or that were folded into it. In a backup, one may also be the style that it was
// later folded into. The keys are names in the book.
pub type Counterparts = Map<Text, List<Text>>

pub data Matches {
  // What the book calls each style that was checked out.
  names_in_book: Names,
  counterparts: Counterparts,
  // The styles that a backup still has, and that the checkout lost to a fold.
  folded_at_home: Set<Text>,
}

// Returns none if the book never had a style that was checked out.
pub fn find(book: Styles, sources: Sources, folds: List<Fold>, checkout: Checkout) -> Matches? {
  claim if result is some(it) {
    every name, _ in checkout.base.styles { book.has(name_in(it.names_in_book, name)) }
  }

  // With no fold between them, each style is the book's of that name.
  claim if checkout.folds == folds {
    if result is some(it) {
      it.folded_at_home.is_empty() and every name, now in it.names_in_book { now == name }
    } else {
      any name, _ in checkout.base.styles { not book.has(name) }
    }
  }

  checked_out = checkout.base.styles
  shared = count_shared(folds, checkout.folds)
  only_in_book = folds[shared..]
  only_at_home = checkout.folds[shared..]
  if reuses_a_name(checked_out, only_at_home) { return none }

  names_in_book = names_after(checked_out, only_in_book)
  if names_in_book.any((_, name) => not book.has(name)) { return none }

  // Only copies are ever folded, so follow each one that the book had when the histories parted.
  copies_then = only_in_book.first()?.sources else sources
  names_at_home = names_after(copies_then, only_at_home)
    .filter((name, into) => name != into and checked_out.has(into))

  Matches {
    names_in_book,
    counterparts: find_counterparts(checked_out, names_at_home, only_in_book, sources),
    folded_at_home: Set.of(names_after(names_at_home, only_in_book).values()),
  }
}

// Returns how many folds both histories begin with.
fn count_shared(first: List<Fold>, second: List<Fold>) -> Size {
  claim if first == second { result == first.size }

  var count: Size = 0
  while count < first.size and second.get(count) == first[count] { count += 1 }
  count
}

// Whether one of the styles has a name that these folds freed. A backup from before them has
// another style of that name.
fn reuses_a_name(styles: Styles, folds: [Fold]) -> Bool {
  folds.any(fold => fold.into.any((name, _) => styles.has(name)))
}

// Returns what each of these styles is called after the folds.
fn names_after<T>(styles: Map<Text, T>, folds: [Fold]) -> Names {
  claim every name: Text { result.has(name) == styles.has(name) }
  claim if folds.is_empty() {
    every name, now in result { now == name }
  }

  var names = Map.of(styles.keys(), name => (name, name))
  for fold in folds {
    for _, edit name in names { name = name_in(fold.into, name) }
  }

  names
}

// Goes through the book's copies and folds in order, from where its history and the checkout's
// parted. `names_at_home` has what the checkout calls the styles that it has lost since.
fn find_counterparts(
  checked_out: Styles,
  names_at_home: Names,
  folds: [Fold],
  sources: Sources,
) -> Counterparts {
  var counterparts: Counterparts = Map.of(checked_out.keys(), name => (name, [name]))
  for name, at_home in names_at_home { counterparts[name] = [at_home] }
  for fold in folds {
    add_copies(edit counterparts, fold.sources)
    for name, into in fold.into {
      for counterpart in copy (counterparts.get(name) else continue) {
        counterparts.get_or_insert(into, []).push_unique(counterpart)
      }
    }

    counterparts.retain((name, _) => not fold.into.has(name))
  }

  add_copies(edit counterparts, sources)
  counterparts
}

// A copy that's been made since the checkout stands for whatever its source does.
fn add_copies(edit counterparts: Counterparts, sources: Sources) {
  for name, source in sources {
    if not counterparts.has(name) and counterparts.get(source) is some(names) {
      counterparts[name] = names
    }
  }
}
