// The changes that were made both in the master and at home, and that can't both be kept.
import ./layout { Layout, Picture, Story, TextBox, box_in }
import ./promises { boxes_agree, can_go, has_no_conflict, texts_agree }
import ./script { quote, word }
import ./three_way { clashes }

// Each case has the master's version and then home's. One that was removed is none.
pub type Conflict =
  | story(name: Text, master: Text?, home: Text?)
  | box(number: Int, master: TextBox?, home: TextBox?)
  | picture(number: Int, master: Picture?, home: Picture?)
  | title(page: Int, master: Text?, home: Text?)

pub fn find(base: Layout, master: Layout, home: Layout) -> List<Conflict> {
  claim result.is_empty() == has_no_conflict(base, master, home)
  claim every name, was in base.stories {
    if master.stories.get(name) is some(theirs) and home.stories.get(name) is some(mine) {
      texts_agree(was, theirs, mine) or result.has(:story(name, theirs.text, mine.text))
    }
  }

  var found = in_stories(base.stories, master.stories, home.stories)
  for name, story in base.stories {
    if master.stories.get(name) is some(theirs) and home.stories.get(name) is some(mine) {
      found.append(in_chain(story, theirs, mine))
    }
  }

  for number, picture in base.pictures {
    theirs = master.pictures.get(number)
    mine = home.pictures.get(number)
    if clashes(some(picture), theirs, mine) { found.push(:picture(number, theirs, mine)) }
  }

  for page, title in base.pages {
    theirs = master.pages.get(page)
    mine = home.pages.get(page)
    if clashes(some(title), theirs, mine) { found.push(:title(page, theirs, mine)) }
  }

  found
}

fn in_stories(
  base: Map<Text, Story>,
  master: Map<Text, Story>,
  home: Map<Text, Story>,
) -> List<Conflict> {
  claim every name, was in base {
    if master.get(name) is some(theirs) and home.get(name) is some(mine) {
      texts_agree(was, theirs, mine) or result.has(:story(name, theirs.text, mine.text))
    }
  }

  claim result.is_empty() == every name, was in base {
    if master.get(name) is some(theirs) and home.get(name) is some(mine) {
      texts_agree(was, theirs, mine)
    } else {
      can_go(was, master.get(name) else home.get(name))
    }
  }

  var found = List<Conflict>()
  for name, story in base {
    theirs = master.get(name)
    mine = home.get(name)
    if story_clashes(story, theirs, mine) { found.push(:story(name, theirs?.text, mine?.text)) }
  }

  found
}

fn story_clashes(base: Story, master: read Story?, home: read Story?) -> Bool {
  match (master, home) {
    (some(theirs), some(mine)) => texts_clash(base, theirs, mine)
    (some(kept), none) | (none, some(kept)) => has_new_work(base, kept)
    (none, none) => false
  }
}

// Whether removing the story would lose a new text, or a box that was added or changed.
fn has_new_work(base: Story, story: Story) -> Bool {
  claim result == not can_go(base, story)

  old_boxes = Set.of(base.chain)
  story.text != base.text or not story.chain.all(box => old_boxes.has(box))
}

// A story that was replaced only shares its name with the old one, so a box that the other place
// added to the old one mustn't join it.
fn texts_clash(base: Story, master: Story, home: Story) -> Bool {
  claim result == not texts_agree(base, master, home)

  if master.text == home.text { return false }
  old_boxes = layout.by_number(base.chain)
  clashes(base.text, master.text, home.text)
    or (is_replaced(base.text, old_boxes, master) and has_new_box(old_boxes, home))
    or (is_replaced(base.text, old_boxes, home) and has_new_box(old_boxes, master))
}

fn is_replaced(old_text: Str, old_boxes: Map<Int, TextBox>, story: Story) -> Bool {
  story.text != old_text and not story.chain.any(box => old_boxes.has(box.number))
}

fn has_new_box(old_boxes: Map<Int, TextBox>, story: Story) -> Bool {
  story.chain.any(box => not old_boxes.has(box.number))
}

fn in_chain(base: Story, master: Story, home: Story) -> List<Conflict> {
  claim result.is_empty() == every box in base.chain {
    boxes_agree(box, box_in(master.chain, box.number), box_in(home.chain, box.number))
  }

  master_boxes = layout.by_number(master.chain)
  home_boxes = layout.by_number(home.chain)
  base.chain.filter_map(box => {
    theirs = master_boxes.get(box.number)
    mine = home_boxes.get(box.number)
    if box_clashes(box, theirs, mine) { Conflict.box(box.number, theirs, mine) } else { none }
  })
}

fn box_clashes(base: TextBox, master: read TextBox?, home: read TextBox?) -> Bool {
  match (master, home) {
    (some(theirs), some(mine)) => {
      clashes(base.capacity, theirs.capacity, mine.capacity)
        or clashes(base.style, theirs.style, mine.style)
    }
    (some(kept), none) | (none, some(kept)) => kept != base
    (none, none) => false
  }
}

// Says what changed, and shows both versions in full.
pub fn Conflict.text(self) -> Text {
  match self {
    :story(name, master, home) => both("story {word(name)}", master.map(quote), home.map(quote))
    :box(number, master, home) => both("box {number}", master.map(box_text), home.map(box_text))
    :picture(number, master, home) => {
      both("picture {number}", master.map(file_text), home.map(file_text))
    }
    :title(page, master, home) => both("page {page}'s title", master.map(quote), home.map(quote))
  }
}

fn both(subject: Str, master: Str?, home: Str?) -> Text {
  """
    conflict: {subject} changed in both places
      master: {master else "removed"}
      home:   {home else "removed"}
    """
}

fn box_text(box: TextBox) -> Text {
  "{box.capacity.with_noun("character", "characters")}, style {word(box.style)}"
}

fn file_text(picture: Picture) -> Text { quote(picture.file) }
