// Brings home's style changes to the returned pages, and to no others.
//
// A style that no other page depends on is changed where it is. Any other is copied, and the
// returned pages move to the copy. The styles that they inherit through are copied with it, since
// none of the master's ever gets another parent.
import ./checkout { Disputed }
import ./home_styles { HomeStyles, Version }
import ./layout { Layout, Story, keeps_other_boxes, styles_in_use }
import ./renumber { spare_name }
import ./style_notes
import ./style_wishes { Dispute, Wish, Wishes, all_disputes, find_wishes }
import ./styles { Sources, Style, Styles, looks_alike, untouched_look_alike, with_ancestors }

pub data Restyled {
  // The copies that the master doesn't have yet, including those that an earlier refresh made.
  copies: Sources,
  // The disputes that no copy has settled. Only a refresh leaves any, for the return to report.
  pending: Disputed,
  notes: List<Text>,
}

// Makes home's changes for a return. `book` already has the returned boxes and home's new styles.
pub fn reconcile(edit book: Layout, pages: Map<Int, Text>, home: HomeStyles) -> Restyled {
  // A box on a page that stayed is left alone, and its text looks as it did.
  claim keeps_other_boxes(old book.stories, book.stories, pages)
  claim every _, story in old book.stories {
    every box in story.chain {
      if not pages.has(box.page) and (old book.styles).has(box.style) {
        looks_alike(old book.styles, book.styles, box.style)
      }
    }
  }

  claim only_moves(home.added, old book.styles, book.styles)

  wishes = find_wishes(book, pages, home)
  (_, staying) = styles_in_use(book.stories, pages)
  needed_elsewhere = with_ancestors(book.styles, staying)
  disputed = Set.of(all_disputes(wishes).map(dispute => dispute.version.style))

  spec before = book.styles
  restyled = carry_out(edit book, pages, home, wishes, protected: disputed.union(needed_elsewhere))
  proof untouched_look_alike(before, book.styles, needed_elsewhere)
  restyled
}

// Makes home's changes for a refresh, to each style that a return would change or copy, and copies
// one only to keep its versions apart. That alters other pages too, so `book` is only fit to have
// the pages lifted out of it again.
pub fn keep_pending(edit book: Layout, pages: Map<Int, Text>, home: HomeStyles) -> Restyled {
  claim keeps_other_boxes(old book.stories, book.stories, pages)

  wishes = find_wishes(book, pages, home)
  carry_out(edit book, pages, home, wishes, protected: Set())
}

// Grants the wishes, and moves the boxes on `pages` to any copies that this takes.
fn carry_out(
  edit book: Layout,
  pages: Map<Int, Text>,
  home: HomeStyles,
  wishes: Wishes,
  protected: Set<Text>,
) -> Restyled {
  outcome = grant(book.styles, wishes, protected, home.added)
  book.styles = outcome.styles
  move_to_copies(edit book.stories, pages, home, outcome.copies)

  made: Sources = Map.of_pairs(outcome.copies.map((version, name) => (name, version.style)))
  var copies = copy home.copies
  for name, source in made { copies[name] = source }

  // A copy settles its version's disputes, since both values are then kept.
  var settled = List<Dispute>(), pending = Disputed()
  for dispute in all_disputes(wishes) {
    if outcome.copies.has(dispute.version) {
      settled.push(dispute)
    } else {
      pending.add((dispute.version.style, dispute.property))
    }
  }

  notes = style_notes.for_disputes(settled) + style_notes.for_copies(book, pages, made)
  Restyled { copies, pending, notes }
}

fn move_to_copies(
  edit stories: Map<Text, Story>,
  pages: Map<Int, Text>,
  home: HomeStyles,
  copies: Map<Version, Text>,
) {
  claim keeps_other_boxes(old stories, stories, pages)

  for _, edit story in stories {
    for edit box in story.chain {
      if pages.has(box.page) and copies.get(home.version_for(box)) is some(name) {
        box.style = name
      }
    }
  }
}

// Every style is still there, and only those in `added` may have another parent.
pub spec fn only_moves(added: Styles, before: Styles, after: Styles) -> Bool {
  every name, style in before {
    after.has(name) and (added.has(name) or after[name].parent == style.parent)
  }
}

// `copies` has the name of the copy for each version that needed one.
data Outcome { styles: Styles, copies: Map<Version, Text> }

// Changes or copies each style that's wished to differ, or whose parent was copied. Those in
// `protected` are left as they are, and only those in `added` can move to a parent's copy.
fn grant(before: Styles, wishes: Wishes, protected: Set<Text>, added: Styles) -> Outcome {
  claim every name, style in before {
    if protected.has(name) {
      result.styles.has(name) and identical(result.styles[name], style)
    }
  }

  claim only_moves(added, before, result.styles)

  var taken = Set.of(before.keys())
  var after = Styles(), copies = Map<Version, Text>()
  for name, style in before {
    invariant every other, _ in before { taken.has(other) }
    invariant every other, was in before {
      if protected.has(other) and not _rest.has(other) {
        after.has(other) and identical(after[other], was)
      }
    }

    invariant every other, was in before {
      _rest.has(other)
        or (after.has(other) and (added.has(other) or after[other].parent == was.parent))
    }

    asked = wishes[name]
    wished = asked.map(wish => Style {
      parent: wish.parent.map(parent => copies.get(parent) else parent.style),
      settings: wish.settings,
    })

    kept: Style = if protected.has(name) {
      style
    } else {
      in_place(style, asked, wished, added.has(name))
    }

    after[name] = kept

    // A copy comes straight after its source, and so before any child that moves to it.
    spec so_far = after
    for copy_name, copied in name_copies(name, wished.filter(it => it != kept), edit taken) {
      invariant every other, _ in before { identical(after.get(other), so_far.get(other)) }

      after[copy_name] = copied
      for at, wish in asked {
        if wished[at] == copied { copies[wish.version] = copy_name }
      }
    }
  }

  Outcome { styles: after, copies }
}

// Returns what the style itself becomes, where `wished` has what each wish would make of it. One
// version can have it, and one that's unchanged comes first.
fn in_place(style: Style, asked: [Wish], wished: [Style], can_move: Bool) -> Style {
  if wished.has(style) { return style }
  for at, wish in asked {
    if not wish.would_spread and (can_move or wished[at].parent == style.parent) {
      return wished[at]
    }
  }

  style
}

// Gives a free name to each of these copies of `source`. Those that are alike become one.
fn name_copies(source: Text, copies: [Style], edit taken: Set<Text>) -> Styles {
  claim every name in old taken { taken.has(name) and not result.has(name) }

  var named = Styles()
  for style in copies {
    if named.any((_, earlier) => earlier == style) { continue }
    name = spare_name(source, taken)
    taken.add(name)
    named[name] = style
  }

  named
}
