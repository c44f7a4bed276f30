// Checks a checkout's pages out again, and does home's work again on them.
import ./checkout { Checkout, is_home_work, is_later_state, lift }
import ./conflicts { Conflict }
import ./layout { Layout, holds_together }
import ./merge
import ./renumber
import ./restyle { Sources }

// `notes` tells the user of each new number and name.
pub data Refreshed { checkout: Checkout, notes: List<Text> }

pub data Unsettled { found: List<Conflict> }

pub fn redo(master: Layout, sources: Sources, checkout: Checkout) -> Refreshed {
  proved require holds_together(master), is_home_work(checkout.base, checkout.work)
  proved require is_later_state(checkout.base, master)

  Checkout { base, work, .. } = checkout
  changing_styles = restyle.changed_at_home(base.styles, work.styles, sources)
  renumbered = renumber.for_return(base, master, work, changing_styles)
  home = renumbered.home
  found = conflicts.find(base, master, home)
  if not found.is_empty() { fail Unsettled { found } }

  proof renumber.renumbered_fits(base, master, work, home)
  var book = merge.combine(base, master, home)
  restyle.follow_pages(edit book.stories, base, master, sources)
  disputed = restyle.keep_pending(edit book, sources, base, home.styles, checkout.disputed)

  pages = base.pages.keys()
  held = Set.of(base.stories.keys() + home.stories.keys())
  Refreshed {
    checkout: Checkout {
      ..checkout,
      base: lift(master, pages, held),
      work: lift(book, pages, held),
      disputed,
    },
    notes: renumbered.notes,
  }
}
