import ./edits { BadEdit }
import ./listing
import ./samples { chain_numbers, edited, sample }

fn page_two() -> Checkout { Checkout.new(uuid.nil, uuid.nil, sample(), [2]) }

test "a checkout has its pages' stories and pictures, and no others" {
  work = page_two().work
  expect work.pages.keys() == [2] and work.pictures.keys() == [6]
  expect work.stories.keys() == ["season", "team"] and chain_numbers(work, "season") == [2, 3, 4]
}

test "a page looks at home as it does in the book" {
  page = each(1, 2, 3)
  expect listing.pages(lift(sample(), [page]), [page]) == listing.pages(sample(), [page])
}

test "what stayed in the master can't be edited at home" {
  script = each("resize-box 2 5", "restyle-box 2 heading", "remove-box 2", "remove-story season")
  expect edited(page_two().work, script) fails BadEdit {
    message: "line 1: box 2 is on page 1, which stayed in the master",
  }
}

fn flaw_after(damage: fn(edit Layout)) -> Text? {
  var checkout = page_two()
  damage(edit checkout.work)
  checkout.flaw()
}

test "a checkout that no edits could have made is noticed" {
  expect page_two().flaw() is none
  expect flaw_after(work => work.pictures[6].page = 1) == "picture 6 is on a missing page"
  expect flaw_after(work => work.pages[1] = "One") == "its pages aren't those that were taken"
  expect flaw_after(work => work.next_number = 7) == "its numbers went backward"
  expect flaw_after(work => work.stories["season"].chain[0].capacity = 1)
    == "it changes a box that stayed"
  expect flaw_after(work => work.stories["team"].chain[0].number = 1) == "it moves an object"
  expect flaw_after(work => work.styles.retain((name, _) => name != "heading"))
    == "it has lost a style"
  expect flaw_after(work => work.styles["caption"].parent = none) == "it changes a style's parent"
}

test "pages can't be from an earlier state of the book, or one that went its own way" {
  (addition, other) = each(
    ("add-page 4 Four", ""),
    ("add-style new", ""),
    ("add-picture 1 a", ""),
    ("add-box season 2 1 body", "add-box season 3 1 body"),
  )
  book = edited(sample(), addition)
  checkout = Checkout.new(uuid.nil, uuid.nil, book, book.pages.keys())
  expect checkout.could_be_from(book) and checkout.could_be_from(edited(book, "remove-box 3"))
  expect not checkout.could_be_from(edited(sample(), other))
}
