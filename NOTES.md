# Notes

## Rules that must always hold
1. Returning untouched pages leaves the book's contents exactly as they were.
2. A style changed at home never alters a page that stayed in the master.
3. If the same story changed in both places, the return is refused, both texts are shown, and the
   master stays as it was.
4. Nobody's work is lost or doubled: a return that's accepted keeps what was done at home and what
   was done in the master, once each.
5. Every character of a story is in one of its boxes, in order, or is reported as overflow.
6. A saved file is always whole: no two objects share a number, and no box names a missing style or
   page. A crash leaves the old file or the new one.
7. A box that one place added never joins a story that the other place replaced, unless both have
   the same text.
8. A refresh never changes the master, and drops nobody's work except what a choice gave up.
9. With no conflict, refreshing and then returning gives every page the same content and look as
   returning alone would.
10. A return straight after a successful refresh is accepted.
11. Folding changes no box's text or look.
12. Straight after a fold, there's nothing to fold.
13. Pages that were checked out before a fold can still be returned and refreshed.
14. A return never changes the parent of a style that the master has.
15. Home's change to one of the styles that a fold joined never reaches a style that inherited only
    from another of them at home. A child that the fold joined too counts as having inherited from
    both parents, and is no reason for a copy.
16. Pages taken straight after a fold, and returned to an unedited backup from just before it, look
    as they did at home.

## Other rules
These add to SPEC.md and README.md.

### Files and edits
- `build` and `checkout` never replace a file.
- A character is what a reader would count as one, such as a letter with its accent. Spaces and line
  breaks count.
- A picture is only a file's name. That file is never opened or copied.
- No edit removes a style, changes its parent, or moves a box or a picture to another page.
- Removing a box keeps the story's text, even if no box is left. Removing a story removes its boxes.
- A story's boxes on other pages can't be changed at home, so such a story can't be removed there.
- On a terminal, `story` shows a mark in place of each control code other than a tab or a line
  break. A pipe or a file gets the text as it is.

### Returns
- Boxes and pictures that were added at home are renumbered to follow the master's. No number is
  used twice.
- A new story or style whose name the master already has becomes NAME-2, or the next that's free. A
  style that both places added alike is shared, unless the master's is a copy that home's changes
  have to be made to.
- The very same change in both places is no conflict. A story's text, its boxes, and each box's size
  and style can change apart, so two students can each add a box to one story.
- Removing something conflicts with any change to it in the other place, and removing a story with
  a box of it that was added, resized or restyled there. If the other place did nothing to the story
  but remove some or all of its boxes, there's no conflict, and the story is gone.
- A second return of a checkout, or of a copy from before or after its refresh, is a repeat if
  `show` and `story` print the same for both files, whatever order the styles and stories are listed
  in. A checkout that an earlier version took back has to match exactly.

### Styles in a return
- Changes to different properties of a style are combined, so the master's apply to the returned
  pages too.
- A style changed at home is copied if a page that stayed uses it or inherits from it. The copy is
  made even if no returned box uses it, and the return says so. A style that no rule copies is
  changed in the master.
- One of the master's styles that inherits from a copied one is copied too, if the returned pages
  use it, or home changed it or added a style under it. A style that home added moves to the copy.
- If another return has moved the pages to a copy of a style since the checkout, home's changes to
  that style are made to the copy too, by the same rules.
- A box added at home follows its page to such a copy, but one that was only restyled doesn't. Look
  at the boxes on its page that had its style at the checkout and are still in the master. If
  there's at least one, and the master gives them all the same copy of that style, made since the
  checkout, the new box takes it, with no line of its own in the report. A copy of a copy counts.

### Refreshes
- Changes combine as in a return, and home's additions get the numbers and names that a return would
  give.
- A malformed or repeated choice is reported before any refusal.
- A refreshed checkout also holds any story that it had and neither place removed.
- A story that home removed and `master` keeps has all of the master's boxes, and is held only if
  one is on the pages. A box that's kept that way is placed among home's new boxes as if the master
  had added it.
- Boxes and pictures that the master removed and `home` keeps are numbered after home's other
  additions, in the order of their old numbers. A story comes back with only its boxes on the
  checkout's pages.
- When `home` keeps a box of a story that the master replaced, the story needs a choice too.
- `home` can't remove a story that now has a box on another page.
- `both` measures stretches in whole characters. A tab or a no-break space between them isn't
  enough.
- Home's style changes are made to the checkout's styles, and to the copies that its pages have
  moved to. A property that both places changed keeps home's value there, and the return reports it
  and keeps both, unless the two agree by then or home has taken the master's.
- A refresh copies a style only to keep apart what a fold joined and home made different, along with
  the heirs that a return would copy. It reports those copies and their conflicts as a return would.
  They then count as added at home, but stay in their families.

### Folds
- `fold` compares settings as they're written, so size 10 isn't size 10.0.
- A copy that was made under the very first saved format counts as added, whatever its name, and
  isn't folded into its original.
- A folded style's name is free again. A later style of that name is another style, even to a
  checkout that has the old one.
- To a checkout from before a fold, a folded style is the one that it was folded into, and a copy
  that was folded still counts as a copy.
- Where home's changes make joined styles differ again, each version gets its own copy. Rule 15
  takes a copy even for an heir that's unused, or that sets the changed property itself, unless home
  changed both styles alike.
- If only the master gave a joined style to a box or a child, that gets home's changes to the style
  that remains. But if the pages at home use only folded ones, it goes by the first of those.
- A backup from before a fold takes pages from after it, unless they know of a style that has reused
  a folded name. There, a style that was folded later gets home's changes to the one that it was
  folded into. A box that still has it hasn't changed, and keeps it unless home chose another.
