import ./layout { Capacity }

fn story_of(text: Str, capacities: [Capacity]) -> Story {
  Story {
    text,
    chain: capacities.map(capacity => TextBox { number: 1, page: 1, capacity, style: "body" }),
  }
}

test "each box is filled before the next" {
  expect pieces(story_of("Go Tigers", [4, 3, 9, 2])) == ["Go T", "ige", "rs", ""]
}

test "a story overflows by what its boxes can't hold" {
  expect overflow(story_of("Go Tigers", [4, 5])) == 0
  expect overflow(story_of("Go Tigers", [4, 4])) == 1
  expect overflow(story_of("Go Tigers", [])) == 9
  expect overflow(story_of("Go Tigers", [Int.max_value(), Int.max_value()])) == 0
}

test "an accented letter or a flag is one character" {
  story = story_of("Zoe\u{308}🇨🇦!", [3, 1])
  expect pieces(story) == ["Zoe\u{308}", "🇨🇦"] and overflow(story) == 1
}

test "the pieces and the overflow make up the text" (text: Text, capacities: List<Capacity>) {
  story = story_of(text, capacities)
  rest = text.strip_prefix(pieces(story).join("")) else panic("the pieces aren't its start")
  expect unicode.grapheme_count(rest) == overflow(story)
}

// Some of these join with their neighbors, into one character.
table Fragment | text: Str {
  letter       | "e"
  accent       | "\u{308}"
  half_flag    | "🇨"
  joiner       | "\u{200d}"
  emoji        | "👩"
  carriage     | "\r"
  line_feed    | "\n"
}

type SmallCapacity = Int where 1 <= it <= 3

test "a box shows as many whole characters as fit" (
  fragments: List<Fragment>,
  capacities: List<SmallCapacity>,
) {
  text = fragments.map(fragment => fragment.text).join("")
  story = story_of(text, capacities.map(capacity => Capacity(capacity)))
  var rest = copy text
  for at, piece in pieces(story) {
    expect piece == unicode.first_graphemes(rest, capacities[at])
    rest = "{rest[piece.size..]}"
  }

  expect overflow(story) == unicode.grapheme_count(rest)
}
