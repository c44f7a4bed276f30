// Keeps a box that was added at home in the same style as the boxes that it was added beside.
import ./home_styles { HomeStyles }
import ./layout { Layout, Story, by_number, keeps_other_boxes }

// Gives each box that was added at home the copy of its style that its page has moved to since the
// checkout, if there is one. `stories` already has the returned boxes.
pub fn follow_pages(
  edit stories: Map<Text, Story>,
  base: Layout,
  master: Layout,
  home: HomeStyles,
) {
  claim keeps_other_boxes(old stories, stories, base.pages)

  copies = copies_on_pages(master, home)
  for _, edit story in stories {
    for edit box in story.chain {
      is_from_home = box.number >= master.next_number and base.pages.has(box.page)
      if is_from_home and copies.get((box.page, home.box_styles[box.number])) is some(name) {
        box.style = name
      }
    }
  }
}

// By page and style, the copy that the master has given to every box there that had the style at
// the checkout, apart from those that it removed.
fn copies_on_pages(master: Layout, home: HomeStyles) -> Map<(Int, Text), Text> {
  in_master = by_number(master.boxes())
  var given = Map<(Int, Text), Set<Text>>()
  for box in home.base_boxes {
    now = in_master.get(box.number) else continue
    given.get_or_insert((box.page, box.style), Set()).add(now.style)
  }

  var copies = Map<(Int, Text), Text>()
  for (page, style), names in given {
    [name] = names.keys() else continue
    if home.version(name, style).counterpart == style { copies[(page, style)] = name }
  }

  copies
}
