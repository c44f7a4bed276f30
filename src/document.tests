import uuid
import ./samples { sample }

fn sample_master() -> Document { :master(Master { book_id: uuid.nil, layout: sample() }) }

test "a master reads back as it was written" {
  expect decode(encode(sample_master())) == sample_master()
}

test "any changed or missing byte is noticed" {
  file = encode(sample_master())
  for at in 0..file.size {
    expected: BadFile = if at < signature.size { :not_a_yearbook } else { :damaged }
    var changed = copy file
    changed[at] ^= 1
    expect decode(changed) fails expected
    expect decode(file[..at]) fails expected
  }
}

test "a layout that doesn't hold together is neither written nor read" {
  var document = sample_master()
  document.layout().next_number = 7
  expect encode(document) fails :inconsistent(_)
  expect decode(with_header(bytes.encode(document))) fails :inconsistent(_)
  expect decode(with_header("something else")) fails :unknown_format
}

test "a master can't remember a copy of a style that it doesn't have" {
  style_sources: Map<Text, Text> = Map.of_pairs([("body-2", "body")])
  expect encode(:master(Master {
    book_id: uuid.nil,
    layout: sample(),
    style_sources,
  })) fails :inconsistent("a copied style is missing")
}
