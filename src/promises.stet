// The terms in which `Master.take_back` says what a return does. They call none of the code that
// merges. `base` is the pages as they were checked out, `work` is what they've become at home, and
// `before` and `after` are the book.
import ./layout { Layout, Story, TextBox }

// `home` is `work` with each story and picture once, under the numbers and names that they're to
// have in the book. Its styles aren't described.
pub spec fn is_renumbered(base: Layout, before: Layout, work: Layout, home: Layout) -> Bool {
  identical(home.pages, work.pages)
    and home.next_number == number_in_book(base, before, work.next_number)
    and home.pictures.size == work.pictures.size
    and (every at in 0..work.pictures.size {
      home.pictures.key_at(at) == number_in_book(base, before, work.pictures.key_at(at))
        and home.pictures.value_at(at) == work.pictures.value_at(at)
    })
    and home.stories.size == work.stories.size
    and every at in 0..work.stories.size {
      is_name_in_book(base, before, work.stories.key_at(at), home.stories.key_at(at))
        and is_same_story(base, before, work.stories.value_at(at), home.stories.value_at(at))
    }
}

// What was added at home follows every number that the book has given out.
pub spec fn number_in_book(base: Layout, before: Layout, number: Int) -> Int {
  if number < base.next_number { number } else { before.next_number + (number - base.next_number) }
}

// A story keeps its name, unless it's new and the book has one of that name.
pub spec fn is_name_in_book(base: Layout, before: Layout, name: Text, new_name: Text) -> Bool {
  if base.stories.has(name) or not before.stories.has(name) {
    new_name == name
  } else {
    not base.stories.has(new_name) and not before.stories.has(new_name)
  }
}

pub spec fn is_same_story(base: Layout, before: Layout, story: Story, moved: Story) -> Bool {
  moved.text == story.text
    and moved.chain.size == story.chain.size
    and every at, box in story.chain { is_same_box(base, before, box, moved.chain[at]) }
}

pub spec fn is_same_box(base: Layout, before: Layout, box: TextBox, moved: TextBox) -> Bool {
  moved.number == number_in_book(base, before, box.number)
    and moved.page == box.page
    and moved.capacity == box.capacity
    and (moved.style == box.style or not base.styles.has(box.style))
}
