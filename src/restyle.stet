// Brings home's style changes to the returned pages, and to no others.
//
// A style that no other page depends on is changed where it is. Any other is copied, and the
// returned pages move to the copy. The styles that they inherit through are copied with it, since
// none of the master's ever gets another parent.
import ./checkout { Disputed }
import ./home_styles { HomeStyles, Version }
import ./layout { Layout, Story, keeps_other_boxes, styles_in_use }
import ./renumber { spare_name }
import ./style_notes
import ./style_wishes { Dispute, Wishes, all_disputes, find_wishes }
import ./styles { Sources, Style, Styles, looks_alike, untouched_look_alike, with_ancestors }

// `copies` has the name of the copy for each version that needed one.
data Outcome { styles: Styles, copies: Map<Version, Text> }

pub data Restyled {
  // The copies that the master doesn't have yet, including those that an earlier refresh made.
  copies: Sources,
  // The disputes that no copy has settled. Only a refresh leaves any, for the return to report.
  pending: Disputed,
  notes: List<Text>,
}

// Makes home's changes for a return. `book` already has the returned boxes and home's new styles.
pub fn reconcile(edit book: Layout, pages: Map<Int, Text>, home: HomeStyles) -> Restyled {
  // A box on a page that stayed is left alone, and its text looks as it did.
  claim keeps_other_boxes(old book.stories, book.stories, pages)
  claim every _, story in old book.stories {
    every box in story.chain {
      if not pages.has(box.page) and (old book.styles).has(box.style) {
        looks_alike(old book.styles, book.styles, box.style)
      }
    }
  }

  claim only_moves(home.added, old book.styles, book.styles)

  wishes = find_wishes(book, pages, home)
  (_, staying) = styles_in_use(book.stories, pages)
  needed_elsewhere = with_ancestors(book.styles, staying)
  disputed = Set.of(all_disputes(wishes).map(dispute => dispute.version.style))

  spec before = book.styles
  restyled = carry_out(edit book, pages, home, wishes, protected: disputed.union(needed_elsewhere))
  proof untouched_look_alike(before, book.styles, needed_elsewhere)
  restyled
}

// Makes home's changes for a refresh, to each style that a return would change or copy, and copies
// one only to keep its versions apart. That alters other pages too, so `book` is only fit to have
// the pages lifted out of it again.
pub fn keep_pending(edit book: Layout, pages: Map<Int, Text>, home: HomeStyles) -> Restyled {
  claim keeps_other_boxes(old book.stories, book.stories, pages)

  wishes = find_wishes(book, pages, home)
  carry_out(edit book, pages, home, wishes, protected: Set())
}

// Grants the wishes, and moves the boxes on `pages` to any copies that this takes.
fn carry_out(
  edit book: Layout,
  pages: Map<Int, Text>,
  home: HomeStyles,
  wishes: Wishes,
  protected: Set<Text>,
) -> Restyled {
  outcome = grant(book.styles, wishes, protected, home.added)
  book.styles = outcome.styles
  move_to_copies(edit book.stories, pages, home, outcome.copies)

  made: Sources = Map.of_pairs(outcome.copies.map((version, name) => (name, version.style)))
  var copies = copy home.copies
  for name, source in made { copies[name] = source }

  // A copy settles its version's disputes, since both values are then kept.
  var settled = List<Dispute>(), pending = Disputed()
  for dispute in all_disputes(wishes) {
    if outcome.copies.has(dispute.version) {
      settled.push(dispute)
    } else {
      pending.add((dispute.version.style, dispute.property))
    }
  }

  notes = style_notes.for_disputes(settled) + style_notes.for_copies(book, pages, made)
  Restyled { copies, pending, notes }
}

fn move_to_copies(
  edit stories: Map<Text, Story>,
  pages: Map<Int, Text>,
  home: HomeStyles,
  copies: Map<Version, Text>,
) {
  claim keeps_other_boxes(old stories, stories, pages)

  for _, edit story in stories {
    for edit box in story.chain {
      if pages.has(box.page) and copies.get(home.version_for(box)) is some(name) {
        box.style = name
      }
    }
  }
}

// Every style is still there, and only those in `added` may have another parent.
pub spec fn only_moves(added: Set<Text>, before: Styles, after: Styles) -> Bool {
  every name, style in before {
    after.has(name) and (added.has(name) or after[name].parent == style.parent)
  }
}

// Changes or copies each style that's wished to differ, or whose parent was copied. Those in
// `protected` are left as they are, and only those in `added` can move to a parent's copy.
fn grant(before: Styles, wishes: Wishes, protected: Set<Text>, added: Set<Text>) -> Outcome {
  claim every name, style in before {
    if protected.has(name) {
      result.styles.has(name) and identical(result.styles[name], style)
    }
  }

  claim only_moves(added, before, result.styles)

  var taken = Set.of(before.keys())
  var after = Styles(), copies = Map<Version, Text>()
  for name, style in before {
    invariant every other, _ in before { taken.has(other) }
    invariant every other, was in before {
      if protected.has(other) and not _rest.has(other) {
        after.has(other) and identical(after[other], was)
      }
    }

    invariant every other, was in before {
      _rest.has(other)
        or (after.has(other) and (added.has(other) or after[other].parent == was.parent))
    }

    after[name] = style
    asked = wishes[name]
    changed = asked.map(wish => Style {
      parent: wish.parent.map(parent => copies.get(parent) else parent.style),
      settings: wish.settings,
    })

    // One version can have the style itself, and one that's unchanged comes first.
    if not protected.has(name) and not changed.has(style) {
      for at, wish in asked {
        if not wish.would_spread and (changed[at].parent == style.parent or added.has(name)) {
          after[name] = changed[at]
          break
        }
      }
    }

    var made = List<Text>()
    spec so_far = after
    for at, wish in asked {
      invariant every other, _ in before {
        taken.has(other) and not made.has(other) and identical(after.get(other), so_far.get(other))
      }

      if changed[at] == after[name] { continue }

      // The copy comes straight after its source, and so before any child that moves to it.
      copy_name: Text =
        made.first_where(it => after[it] == changed[at]) else spare_name(name, taken)
      taken.add(copy_name)
      made.push_unique(copy_name)
      after[copy_name] = changed[at]
      copies[wish.version] = copy_name
    }
  }

  Outcome { styles: after, copies }
}
