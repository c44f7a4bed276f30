// The master book, and which checkouts it will take back.
import uuid { Uuid }
import ./catching_up { CaughtUp }
import ./checkout { Checkout, is_home_work, is_later_state }
import ./checksum
import ./choices { Choices }
import ./folding { Fold }
import ./layout { Layout, has_every_page, holds_together, numbers_are_unique }
import ./merge { Conflicts }
import ./promises {
  both_chose_new_style, has_no_conflict, is_lifted_from, is_renumbered, keeps_other_pages,
  keeps_parents, keeps_texts, keeps_work, keeps_writing, prints_alike, takes_no_other_text, text_of,
  texts_agree,
}
import ./refresh { Refreshed }
import ./styles { Names, Sources }

pub data Master {
  book_id: Uuid,
  layout: Layout,
  // The checksum of each checkout that has changed the book, by its id. Without this, a second
  // return would add its new boxes again.
  returned: Map<Uuid, u32> = Map(),
  style_sources: Sources = Map(),
  folds: List<Fold> = [],
}

pub type Returned = changed(notes: List<Text>) | unchanged | repeated

// The last two are for a checkout that has already changed the book. A second return is refused
// only if its pages differ from those that came back, while a refresh is refused either way.
pub table Refusal | reason: Str {
  other_book      | "these pages are from another book"
  older_copy      | "this master is an older or separate copy of the one that these pages came from"
  edited_repeat   | "these pages were returned before, and edited since. Check them out again"
  late_refresh    | "these pages have already changed the book. Check them out again"
}

// Says what's wrong with a master that doesn't hold together.
pub fn Master.flaw(self) -> Text? {
  claim if result is none { holds_together(@layout) and has_every_page(@layout) }

  if @style_sources.any((name, _) => not @layout.styles.has(name)) {
    return "a copied style is missing"
  }

  @layout.flaw(is_whole_book: true)
}

pub fn Master.take_back(edit self, checkout: Checkout) -> Returned {
  // Both were checked as they were read.
  proved require holds_together(@layout), is_home_work(checkout.base, checkout.work)

  spec before = old @layout

  // `base` and `work` are the checkout's, with the names that their styles have in the book.
  spec renamed = catching_up.catch_up(before, old @style_sources, old @folds, checkout)
  spec base = if renamed is some(it) { it.checkout.base } else { checkout.base }
  spec work = if renamed is some(it) { it.checkout.work } else { checkout.work }
  spec is_known = renamed is not none and is_later_state(base, before)

  // The pages are from this book, and haven't changed it yet.
  spec is_expected =
    checkout.book_id == old @book_id and is_known and not (old @returned).has(checkout.id)

  // Untouched pages change nothing, and nor does a return that's refused or repeated.
  claim if fails or checkout.work == checkout.base or not is_expected { identical(self, old self) }

  // The answer is true. Pages from another book, or a later copy of it, are refused, and only pages
  // that have changed the book are said to have been returned before.
  claim if checkout.book_id != old @book_id or not is_known { fails Refusal(_) }
  claim if succeeds { (result is :repeated) == (old @returned).has(checkout.id) }
  claim if succeeds { (result is :changed(_)) == (@layout != before) }

  // It's still the same book, so other checkouts can come back to it.
  claim @book_id == old @book_id

  // Pages with no conflict are accepted.
  claim if is_expected and has_no_conflict(base, before, work) { succeeds }

  // With no fold since the checkout, the same goes for the pages just as they are at home.
  spec has_same_history = checkout.book_id == old @book_id and checkout.folds == old @folds
  claim if has_same_history { is_known == is_later_state(checkout.base, before) }
  claim if has_same_history
      and is_expected
      and has_no_conflict(checkout.base, before, checkout.work)
      and not both_chose_new_style(checkout.base, before, checkout.work) {
    succeeds
  }

  // A story with a different new text in each place refuses the return, which gives both texts.
  claim every name, was in base.stories {
    if is_expected
        and before.stories.get(name) is some(theirs)
        and work.stories.get(name) is some(mine) {
      if theirs.text != was.text and mine.text != was.text and theirs.text != mine.text {
        fails Conflicts(refusal) and refusal.found.has(:story(name, theirs.text, mine.text))
      }
    }
  }

  // So does a box that one place added to a story that the other replaced with another text.
  claim every name, was in base.stories {
    if is_expected
        and before.stories.get(name) is some(theirs)
        and work.stories.get(name) is some(mine) {
      texts_agree(was, theirs, mine)
        or (fails Conflicts(refusal) and refusal.found.has(:story(name, theirs.text, mine.text)))
    }
  }

  // A box that either place added never takes the text of an unrelated story.
  claim every name, was in base.stories {
    if succeeds
        and is_expected
        and before.stories.get(name) is some(theirs)
        and work.stories.get(name) is some(mine) {
      takes_no_other_text(was, mine, theirs, text_of(@layout, name))
        and takes_no_other_text(was, theirs, mine, text_of(@layout, name))
    }
  }

  // Whatever was done at home, the pages that stayed are as they were.
  claim keeps_other_pages(before, @layout, base.pages)

  // No style gets another parent, even if no page uses it yet.
  claim keeps_parents(before.styles, @layout.styles)

  // No writing is lost. A story has home's text if that changed, and otherwise the master's.
  claim if succeeds and is_expected {
    keeps_texts(base.stories, before.stories, work.stories, @layout.stories)
  }

  // What was added at home arrives once, under a number or a name of its own, and what either place
  // changed or removed stays that way.
  claim numbers_are_unique(@layout)
  claim if succeeds and is_expected and work != base {
    any home: Layout {
      is_renumbered(base, before, work, home) and keeps_work(base, before, home, @layout)
    }
  }

  // Pages that change the book are remembered for good, so they can't change it again.
  claim identical(self, old self) or @returned.has(checkout.id)
  claim every id, _ in old @returned { @returned.has(id) }

  proof if checkout.folds == @folds and renamed is some(it) {
    catching_up.renaming_is_harmless(checkout, before, it.checkout)
  }

  caught_up = @admit(checkout)

  if @returned.get(checkout.id) is some(earlier) {
    if not checksum.matches(earlier, checkout.work) { fail Refusal.edited_repeat }
    return :repeated
  }

  pages = caught_up.checkout
  merged = merge.fit(@layout, @style_sources, pages.base, pages.work, caught_up.at_home)
  if merged.book == @layout {
    prove every home: Layout {
      if keeps_work(base, before, home, merged.book) { keeps_work(base, before, home, before) }
    } by {
      merge.equal_books_keep_work(base, before, home, merged.book)
    }

    return :unchanged
  }

  @layout = merged.book
  @style_sources = merged.sources
  @returned[checkout.id] = checksum.of(checkout.work)
  :changed(merged.notes)
}

pub fn Master.refresh(self, checkout: Checkout, choices: Choices) -> Refreshed {
  // Both were checked as they were read.
  proved require holds_together(@layout), is_home_work(checkout.base, checkout.work)

  // Only pages from this book that haven't changed it can be refreshed.
  spec renamed = catching_up.catch_up(@layout, @style_sources, @folds, checkout)
  claim if checkout.book_id != @book_id
      or not (renamed is some(it) and is_later_state(it.checkout.base, @layout))
      or @returned.has(checkout.id) {
    fails Refusal(_)
  }

  // It's still the same checkout, so it can only change the book once.
  claim if succeeds {
    result.checkout.id == checkout.id
      and result.checkout.book_id == @book_id
      and result.checkout.folds == @folds
  }

  claim if succeeds {
    is_lifted_from(result.checkout.base, @layout, checkout.base.pages)
  }

  // No writing is lost from a story that wasn't given a choice.
  claim every name: Text {
    if succeeds and not choices.has(:story(name)) {
      keeps_writing(checkout.base, @layout, checkout.work, result.checkout.work, name)
    }
  }

  caught_up = @admit(checkout)
  if @returned.has(checkout.id) { fail Refusal.late_refresh }
  refresh.redo(@layout, caught_up, choices)
}

// States a rule about two commands: a return straight after a successful refresh is accepted. Each
// `flaw` is the check that a file gets as it's read or saved.
pub fn is_accepted_after_refresh(
  take master: Master,
  checkout: Checkout,
  choices: Choices,
) -> Bool {
  claim result

  if master.flaw() is not none or checkout.flaw() is not none { return true }
  fresh = (master.refresh(checkout, choices).checkout) catch _ { return true }
  if fresh.flaw() is not none { return true }
  proof refresh.has_nothing_to_settle(master.layout, checkout.base.pages, fresh.base, fresh.work)
  _ = master.take_back(fresh) catch _ { return false }
  true
}

// Returns what each folded style was folded into, in order.
pub fn Master.fold(edit self) -> Names {
  // It was checked as it was read.
  proved require holds_together(@layout)

  // No box's text or look changes, and it's the same book to every checkout.
  claim prints_alike(old @layout, @layout)
  claim @book_id == old @book_id and identical(@returned, old @returned)
  claim if result.is_empty() { identical(self, old self) }

  folded = folding.fold(@layout, @style_sources)
  if not folded.into.is_empty() {
    @folds.push(Fold { sources: @style_sources, into: folded.into })
    @layout = folded.book
    @style_sources = folded.sources
  }

  folded.into
}

// States a rule about two commands: straight after a fold, there's nothing to fold.
pub fn has_nothing_to_fold_again(take master: Master) -> Bool {
  claim result

  if master.flaw() is not none { return true }
  _ = master.fold()
  master.flaw() is not none or master.fold().is_empty()
}

// Refuses pages that aren't from this book, or from an earlier state of it.
fn Master.admit(self, checkout: Checkout) -> CaughtUp {
  if checkout.book_id != @book_id { fail Refusal.other_book }
  caught_up =
    catching_up.catch_up(@layout, @style_sources, @folds, checkout) else fail Refusal.older_copy
  if not caught_up.checkout.could_be_from(@layout) { fail Refusal.older_copy }
  caught_up
}
