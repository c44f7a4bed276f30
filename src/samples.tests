// A small book, and helpers, that many tests share.
import uuid { Uuid }
import ./catching_up { CaughtUp }
import ./checkout { Checkout }
import ./choices { Choices, Side, subject_of }
import ./conflicts { Conflict }
import ./edit_syntax
import ./edits
import ./layout { Layout }
import ./master { Master }
import ./refresh { Refreshed }
import ./settle { Unsettled }

// The story `season` runs through boxes 2, 3 and 4, on pages 1, 2 and 3. Only page 2 uses
// `caption`.
pub const sample_script = """
  add-style body font=Georgia size=10
  add-style heading from body size=24 weight=bold
  add-style caption from body size=8
  add-page 1 Welcome
  add-page 2 Soccer
  add-page 3 Results
  add-story hello "Hello, Tigers"
  add-story season "We won the cup in the rain."
  add-story team "The team"
  add-box hello 1 20 heading
  add-box season 1 7 body
  add-box season 2 11 body
  add-box season 3 12 body
  add-box team 2 10 caption
  add-picture 2 team.jpg
  add-picture 3 cup.jpg
  """

pub fn edited(take layout: Layout, script: Str) -> Layout {
  edit_syntax.each_edit(script, change => edits.apply(edit layout, change))
  layout
}

pub fn sample() -> Layout { edited(Layout {}, sample_script) }

pub fn master_of(take layout: Layout) -> Master { Master { book_id: uuid.nil, layout } }

// Checks these pages out of the book, and makes a script's edits to them. Each student's checkout
// has an id of its own.
pub fn taken_home(book: Layout, student: Int, pages: [Int], script: Str) -> Checkout {
  checkout = Checkout.new(Uuid { high: 0, low: u64(student) }, uuid.nil, book, pages)
  Checkout { ..checkout, work: edited(checkout.work, script) }
}

pub fn chain_numbers(layout: Layout, story: Str) -> List<Int> {
  layout.stories[story].chain.map(box => box.number)
}

// Gets a checkout ready to merge with a book that has had no copies and no folds.
pub fn caught_up(book: Layout, checkout: Checkout) -> CaughtUp {
  catching_up.catch_up(book, Map(), [], checkout) else panic("the book has its styles")
}

// Refreshes the checkout until that succeeds. After each refusal, `choose` gets the conflicts that
// are left, and returns more choices. Any other failure is passed on.
pub fn refresh_choosing(
  master: Master,
  checkout: Checkout,
  choose: fn([Conflict]) -> Choices,
) -> Refreshed {
  var chosen = Choices()
  loop {
    return master.refresh(checkout, chosen) catch Unsettled(unsettled) {
      for subject, side in choose(unsettled.found) { chosen[subject] = side }
      continue
    }
  }
}

// Returns a choice for every one of the conflicts.
pub fn choices_for(found: [Conflict], side: fn() -> Side) -> Choices {
  Map.of(found, conflict => (subject_of(conflict), side()))
}
