import uuid
import ./choices { Side }
import ./listing
import ./samples { choices_for, master_of, refresh_choosing, sample, taken_home }

fn sample_master() -> Document { :master(master_of(sample())) }

test "a master reads back as it was written" {
  expect decode(encode(sample_master())) == sample_master()
}

test "any changed or missing byte is noticed" {
  file = encode(sample_master())
  for at in 0..file.size {
    expected: BadFile = if at < signature.size { :not_a_yearbook } else { :damaged }
    var changed = copy file
    changed[at] ^= 1
    expect decode(changed) fails expected
    expect decode(file[..at]) fails expected
  }
}

test "a layout that doesn't hold together is neither written nor read" {
  var document = sample_master()
  document.layout().next_number = 7
  expect encode(document) fails :inconsistent(_)
  expect decode(with_header(bytes.encode(document))) fails :inconsistent(_)
  expect decode(with_header("something else")) fails :unknown_format
}

test "a master can't remember a copy of a style that it doesn't have" {
  style_sources: Map<Text, Text> = Map.of_pairs([("body-2", "body")])
  expect encode(:master(Master {
    book_id: uuid.nil,
    layout: sample(),
    style_sources,
  })) fails :inconsistent("a copied style is missing")
}

// Returns each document that can be made by changing one byte of this one, and mending the
// checksum.
fn mutants(document: Document) -> List<Document> {
  body = bytes.encode(document)
  var found = List<Document>()
  for at in 0..body.size {
    for flipped in [u8(1), 2, 0x80] {
      var changed = copy body
      changed[at] ^= flipped
      found.push(decode(with_header(changed)) catch _ { continue })
    }
  }

  found
}

fn expect_savable_refresh(master: Master, checkout: Checkout) {
  for side in [Side.master, Side.home] {
    refreshed = refresh_choosing(
      master,
      checkout,
      found => choices_for(found, () => side),
    ) catch _ {
      continue
    }

    expect encode(:checkout(refreshed.checkout)) succeeds
  }
}

test "any files that pass the checks can be shown, refreshed and returned, and the result can be saved" {
  script = "set-style body size=7\nadd-style a from body\nadd-box team 2 1 a"
  home = taken_home(sample(), 0, [2], script)
  pairs = mutants(sample_master()).map(book => (book, Document.checkout(home)))
    + mutants(:checkout(home)).map(pages => (sample_master(), pages))
  expect pairs.size > 100

  for (book, pages) in pairs {
    expect not (listing.whole(book.layout()) + listing.whole(pages.layout())).is_empty()
    (:master(saved), :checkout(checkout)) = (book, pages) else continue
    expect_savable_refresh(saved, checkout)
    var master = copy saved
    _ = master.take_back(checkout) catch _ { continue }
    expect encode(:master(master)) succeeds
  }
}
