// Reconnects a story's chain after boxes were added, changed and removed in both places.
import ./layout { TextBox, by_number }
import ./three_way { pick }

// No edit reorders a chain, so the boxes that both places still have are in the same order in both.
// The new boxes are fitted in between those. Home's new boxes have to be renumbered first.
pub fn reconnect(base: [TextBox], master: [TextBox], home: [TextBox]) -> List<TextBox> {
  in_base = by_number(base)
  in_master = by_number(master)
  in_home = by_number(home)

  // Home's runs of new boxes, by the number of the box that each leads into.
  var runs = Map<Int, List<TextBox>>(), home_run = List<TextBox>()
  for box in home {
    if in_master.has(box.number) {
      runs[box.number] = replace(edit home_run, [])
    } else if not in_base.has(box.number) {
      home_run.push(box)
    }
  }

  var chain = List<TextBox>(), master_run = List<TextBox>()
  for box in master {
    if in_home.get(box.number) is some(mine) {
      chain.append(interleave(master_run, runs[box.number]))
      master_run.clear()
      chain.push(merge_box(in_base[box.number], box, mine))
    } else if not in_base.has(box.number) {
      master_run.push(box)
    }
  }

  chain + interleave(master_run, home_run)
}

// Where both places added boxes at the same point, the earlier page goes first, so that the story
// reads forward whoever returns first. Each run keeps its own order.
fn interleave(master: [TextBox], home: [TextBox]) -> List<TextBox> {
  var merged = List<TextBox>(), next: Size = 0
  for box in master {
    while next < home.size and home[next].page < box.page {
      merged.push(home[next])
      next += 1
    }

    merged.push(box)
  }

  merged + home[next..]
}

fn merge_box(base: TextBox, master: TextBox, home: TextBox) -> TextBox {
  TextBox {
    ..master,
    capacity: pick(base.capacity, master.capacity, home.capacity),
    style: pick(base.style, master.style, home.style),
  }
}
