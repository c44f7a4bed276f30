// Gives the boxes, pictures and stories that were added at home numbers and names that the master
// hasn't used meanwhile. Home's styles already have theirs, from `catch_up`.
part proofs/renumber

import ./checkout { is_allowed_at_home, is_home_work }
import ./layout {
  Layout, Picture, Story, TextBox, box_at, box_in, chain_of, holds_together, numbers_are_unique,
  uses_of,
}
import ./promises {
  boxes_agree, has_no_conflict, is_name_in_book, is_renumbered, is_same_box, is_same_story,
  number_in_book, stories_agree, texts_agree,
}
import ./script { word }

// `notes` tells the user of each new number and name.
pub data Renumbered { home: Layout, notes: List<Text> }

// Both places carried on from the checkout's next number, so home's new objects move up past the
// master's.
pub fn new_number(number: Int, base_next: Int, master_next: Int) -> Int {
  if number < base_next { number } else { number - base_next + master_next }
}

// A number or a story's name means the same thing in `home` as in the master, or only one has it.
pub spec fn fits_beside(base: Layout, master: Layout, home: Layout) -> Bool {
  numbers_are_unique(home)
    and home.next_number >= master.next_number
    and (every page: Int { home.pages.has(page) == base.pages.has(page) })
    and (every name, _ in home.stories { base.stories.has(name) or not master.stories.has(name) })
    and (every number, picture in home.pictures {
      base.pages.has(picture.page) and (base.pictures.has(number) or number >= master.next_number)
    })
    and every name: Text {
      every number: Int {
        is_allowed_at_home(base, box_at(base, name, number), box_at(home, name, number))
          and (box_at(home, name, number) is none
            or number < base.next_number
            or number >= master.next_number)
      }
    }
}

// The notes call an object that a refresh added again by its number in `old_numbers`.
pub fn for_return(
  base: Layout,
  master: Layout,
  home: Layout,
  old_numbers: Map<Int, Int> = Map(),
) -> Renumbered {
  proved require master.next_number >= base.next_number

  claim is_renumbered(base, master, home, result.home)

  // A story that was checked out keeps its name and its text.
  claim every name, _ in base.stories {
    result.home.stories.get(name)?.text == home.stories.get(name)?.text
  }

  // No new story has the name of one in the master.
  claim every name, _ in master.stories {
    base.stories.has(name) or not result.home.stories.has(name)
  }

  var notes = List<Text>()
  stories = move_stories(base, master, home.stories, old_numbers, edit notes)
  pictures = move_pictures(base, master, home.pictures, old_numbers, edit notes)
  next_number = new_number(home.next_number, base.next_number, master.next_number)
  moved = Layout { pages: home.pages, styles: home.styles, stories, pictures, next_number }
  Renumbered { home: moved, notes }
}

fn move_stories(
  base: Layout,
  master: Layout,
  home: Map<Text, Story>,
  old_numbers: Map<Int, Int>,
  edit notes: List<Text>,
) -> Map<Text, Story> {
  claim result.size == home.size
  claim every at in 0..home.size {
    is_name_in_book(base, master, home.key_at(at), result.key_at(at))
      and is_same_story(base, master, home.value_at(at), result.value_at(at))
  }

  var taken = Set.of(base.stories.keys() + master.stories.keys() + home.keys())
  var fitted = Map<Text, Story>()
  for at in 0..home.size {
    invariant fitted.size == at
    invariant every other: Text {
      if base.stories.has(other)
          or master.stories.has(other)
          or home.has(other)
          or fitted.has(other) {
        taken.has(other)
      }
    }

    invariant every later in at..home.size { not fitted.has(home.key_at(later)) }
    invariant every done in 0..at {
      is_name_in_book(base, master, home.key_at(done), fitted.key_at(done))
        and is_same_story(base, master, home.value_at(done), fitted.value_at(done))
    }

    name = home.key_at(at)
    is_taken = not base.stories.has(name) and master.stories.has(name)
    new_name: Text = if is_taken { spare_name(name, taken) } else { name }
    if is_taken { notes.push(note_on_name("story", name, new_name)) }
    taken.add(new_name)
    fitted[new_name] = move_boxes(base, master, home.value_at(at), old_numbers, edit notes)
  }

  fitted
}

fn move_boxes(
  base: Layout,
  master: Layout,
  story: Story,
  old_numbers: Map<Int, Int>,
  edit notes: List<Text>,
) -> Story {
  claim is_same_story(base, master, story, result)

  chain = story.chain.map(box => {
    number = new_number(box.number, base.next_number, master.next_number)
    known_as = old_numbers.get(box.number) else box.number
    if number != known_as { notes.push("box {known_as} is now box {number}") }
    TextBox { ..box, number }
  })

  Story { text: story.text, chain }
}

fn move_pictures(
  base: Layout,
  master: Layout,
  home: Map<Int, Picture>,
  old_numbers: Map<Int, Int>,
  edit notes: List<Text>,
) -> Map<Int, Picture> {
  proved require master.next_number >= base.next_number

  claim result.size == home.size
  claim every at in 0..home.size {
    result.key_at(at) == number_in_book(base, master, home.key_at(at))
      and result.value_at(at) == home.value_at(at)
  }

  var fitted = Map<Int, Picture>()
  for at in 0..home.size {
    invariant fitted.size == at
    invariant every done in 0..at {
      fitted.key_at(done) == number_in_book(base, master, home.key_at(done))
        and fitted.value_at(done) == home.value_at(done)
    }

    number = new_number(home.key_at(at), base.next_number, master.next_number)
    known_as = old_numbers.get(home.key_at(at)) else home.key_at(at)
    if number != known_as { notes.push("picture {known_as} is now picture {number}") }
    fitted[number] = home.value_at(at)
  }

  fitted
}

// Returns the first of NAME-2, NAME-3 and so on that isn't taken. Two different names never get the
// same result, since a name is its result up to the last dash.
pub fn spare_name(name: Str, taken: Set<Text>) -> Text {
  claim not taken.has(result)

  var suffix = 2
  loop {
    candidate = "{name}-{suffix}"
    if not taken.has(candidate) { return candidate }
    suffix += 1
  }
}

pub fn note_on_name(kind: Str, name: Str, new_name: Str) -> Text {
  "the new {kind} {word(name)} is now {word(new_name)}, since the master has one of that name"
}
