// A choice of pages, such as 2-3,7.
import ./layout { Layout }
import ./script { word }

pub data BadPages { message: Text }

// Returns the pages in order, once each. All of them have to be in the layout.
pub fn parse(text: Str, layout: Layout) -> List<Int> {
  var pages = Set<Int>()
  for part in text.split(',') {
    (first, last) = range(part)
      else fail BadPages { message: "expected pages such as 2-3,7, not {word(text)}" }
    for page in first..=last {
      if not layout.pages.has(page) { fail BadPages { message: "page {page} isn't in this file" } }
      pages.add(page)
    }
  }

  pages.keys().sorted()
}

fn range(text: Str) -> (Int, Int)? {
  (start, end) = text.cut('-')
  first = try start.parse_digits(10)
  last = try (end else start).parse_digits(10)
  if first <= last { (first, last) } else { none }
}

// Returns a phrase such as "page 2" or "pages 2-3,7".
pub fn describe(pages: [Int]) -> Text {
  var runs = List<(Int, Int)>()
  for page in pages.sorted() {
    if edit runs.last() is some(run) and run.1 == page - 1 {
      run.1 = page
    } else {
      runs.push((page, page))
    }
  }

  list = runs.map(((first, last)) => if first == last { "{first}" } else { "{first}-{last}" })
  match pages.size {
    0 => "no pages"
    1 => "page {pages[0]}"
    else => "pages {list.join(",")}"
  }
}
