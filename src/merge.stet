// Fits pages that were edited at home back into the book.
part proofs/merge

import ./chains
import ./checkout { is_allowed_at_home, is_home_work, is_later_state }
import ./conflicts { Conflict }
import ./home_styles { HomeStyles }
import ./layout {
  Layout, Picture, Story, TextBox, box_at, box_in, boxes_off, chain_of, found_by_number,
  holds_together, is_restyled, keeps_other_boxes, numbers_are_unique, uses_of,
}
import ./new_boxes
import ./promises {
  boxes_agree, frame_of, has_no_conflict, is_renumbered, keeps_both, keeps_other_pages,
  keeps_parents, keeps_texts, keeps_work, stories_agree, text_of, texts_agree,
}
import ./renumber { fits_beside }
import ./restyle { only_moves }
import ./side_effects
import ./styles { Sources, Styles, looks_alike, with_new_styles }
import ./three_way { pick }

// `notes` tells the user what had to be renumbered, renamed or copied.
pub data Merged { book: Layout, sources: Sources, notes: List<Text> }

pub data Conflicts { found: List<Conflict> }

// `base` is the pages as they were checked out, and `work` is what they've become at home.
pub fn fit(
  master: Layout,
  take sources: Sources,
  base: Layout,
  work: Layout,
  at_home: HomeStyles,
) -> Merged {
  proved require holds_together(master), is_home_work(base, work), is_later_state(base, master)
  proved require every name, _ in at_home.added { not master.styles.has(name) }

  // Untouched pages change nothing, whatever has happened to the master.
  claim if work == base and at_home.work == at_home.base {
    succeeds and identical(result.book, master)
  }

  claim if has_no_conflict(base, master, work) { succeeds }

  // A story whose two texts don't agree refuses the return, which gives both.
  claim every name, was in base.stories {
    if master.stories.get(name) is some(theirs) and work.stories.get(name) is some(mine) {
      if not texts_agree(was, theirs, mine) {
        fails Conflicts(refusal) and refusal.found.has(:story(name, theirs.text, mine.text))
      }
    }
  }

  // No writing is lost. A story has home's text if that changed, and otherwise the master's.
  claim if succeeds {
    keeps_texts(base.stories, master.stories, work.stories, result.book.stories)
  }

  claim if succeeds { keeps_other_pages(master, result.book, base.pages) }
  claim if succeeds { keeps_parents(master.styles, result.book.styles) }

  claim if succeeds { numbers_are_unique(result.book) }
  claim if succeeds and work != base {
    any home: Layout {
      is_renumbered(base, master, work, home) and keeps_work(base, master, home, result.book)
    }
  }

  if work == base and at_home.work == at_home.base {
    return Merged { book: master, sources, notes: [] }
  }

  renumbered = renumber.for_return(base, master, work)
  home = renumbered.home
  proof renumber.renumbered_fits(base, master, work, home)
  proof renumber.hides_no_conflict(base, master, work, home)
  proof if has_no_conflict(base, master, work) {
    renumber.adds_no_conflict(base, master, work, home)
  }

  found = conflicts.find(base, master, home)
  if not found.is_empty() { fail Conflicts { found } }

  var book = combine(base, master, home)
  spec merged = book
  new_boxes.follow_pages(edit book.stories, base, master, at_home)
  restyled = restyle.reconcile(edit book, base.pages, at_home)
  for name, source in restyled.copies { sources[name] = source }
  proof parents_are_kept(master.styles, merged.styles, book.styles, at_home.added)
  proof other_pages_are_kept(base, master, home, merged, book)
  proof work_is_kept(base, master, home, merged, book)
  proof numbers_stay_unique(base, master, home, merged, book)
  notes = at_home.notes_on_names()
    + renumbered.notes
    + restyled.notes
    + side_effects.find(master, home, at_home, book)
  Merged { book, sources, notes }
}

// Returns the book with all of home's work but its changes to styles. `home` is renumbered. If
// there is a conflict, a removal in a story wins, and otherwise home does.
pub fn combine(base: Layout, master: Layout, home: Layout) -> Layout {
  proved require holds_together(master), fits_beside(base, master, home)

  proof chains_line_up(base, master, home)
  Layout {
    pages: merge_titles(base.pages, master.pages, home.pages),
    styles: with_new_styles(master.styles, home.styles),
    stories: merge_stories(base.stories, master.stories, home.stories),
    pictures: merge_pictures(base.pictures, master.pictures, home.pictures),
    next_number: home.next_number,
  }
}

fn merge_titles(
  base: Map<Int, Text>,
  master: Map<Int, Text>,
  home: Map<Int, Text>,
) -> Map<Int, Text> {
  claim titles_are_merged(base, master, home, result)

  var merged = copy master
  for page, title in home {
    if base.get(page) != title { merged[page] = title }
  }

  merged
}

fn merge_pictures(
  base: Map<Int, Picture>,
  master: Map<Int, Picture>,
  home: Map<Int, Picture>,
) -> Map<Int, Picture> {
  claim pictures_are_merged(base, master, home, result)

  var merged = master.filter((number, _) => home.has(number) or not base.has(number))
  for number, picture in home {
    invariant every other: Int {
      merged.get(other)
        == if _rest.has(other) or home.get(other) == base.get(other) {
          master.get(other)
        } else {
          home.get(other)
        }
    }

    if base.get(number) != picture { merged[number] = picture }
  }

  merged
}

fn merge_stories(
  base: Map<Text, Story>,
  master: Map<Text, Story>,
  home: Map<Text, Story>,
) -> Map<Text, Story> {
  proved require every name: Text {
    chains.can_reconnect(chain_of(base, name), chain_of(master, name), chain_of(home, name))
  }

  claim every name: Text {
    story_is_merged(base.get(name), master.get(name), home.get(name), result.get(name))
  }

  var merged = master.filter((name, _) => home.has(name) or not base.has(name))
  for name, mine in home {
    invariant every other: Text {
      if _rest.has(other) {
        merged.get(other) == master.get(other)
      } else {
        story_is_merged(base.get(other), master.get(other), home.get(other), merged.get(other))
      }
    }

    was = base.get(name) else {
      merged[name] = mine
      continue
    }

    theirs = master.get(name) else continue
    merged[name] = Story {
      text: pick(was.text, theirs.text, mine.text),
      chain: chains.reconnect(was.chain, theirs.chain, mine.chain),
    }
  }

  merged
}
