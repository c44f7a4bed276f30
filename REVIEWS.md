# Reviews

## 2027-01-07, of commit 186cdc2

**Tried,** on the built program:
- About 2,500 random sessions of edits, checkouts, refreshes, returns and folds, comparing a return
  with and without a refresh or a fold before it, and 1,600 more that also restored backups. None
  crashed, or broke rule 2, 9, 10 or 11 of NOTES.md.
- Cut, empty and wrong files, links, pipes, 90 commands at once, text that looks like an option,
  emoji, the largest numbers, and files that three earlier versions saved.
- Folding 1,196 copies, and then refreshing and returning 600 pages: each took under 0.1 s.

### Bugs

Each starts from `yearbook build examples/tigers.txt book`.

**1. Home's change to a folded style spreads to styles that never inherited from it.**

    yearbook edit book add-style credit from caption
    yearbook edit book restyle-box 4 caption
    yearbook checkout book 2 ann
    yearbook edit ann set-style caption size=7
    yearbook return book ann                        # makes caption-2
    yearbook edit book restyle-box 4 body
    yearbook edit book set-style caption size=7
    yearbook checkout book 2 bo
    yearbook edit bo set-style caption-2 color=red
    yearbook checkout book 3 cy
    yearbook edit cy restyle-box 4 credit
    yearbook fold book                              # caption-2 into caption
    yearbook return book bo
    yearbook return book cy
    yearbook show book 3

- Right: box 4 has no color, as happens without the fold, or if Cy returns first. `credit` wasn't
  red in anybody's file, and NOTES.md says that such changes "reach the boxes and styles that had it
  at home", and that "where that makes them differ again, each version gets its own copy".
- Seen: Bo's return prints only `returned page 2`, and turns `caption` and `credit` red. So box 4 is
  red, on a page that Bo never had. Cy's return says that the master's styles alter page 3.

A refresh does it too, even when other pages use the style that remains:

    yearbook checkout book 2 ann
    yearbook edit ann set-style body size=12
    yearbook return book ann                        # makes body-2
    yearbook edit book set-style body size=12
    yearbook checkout book 2 bo
    yearbook edit bo set-style body-2 color=red
    yearbook fold book                              # body-2 into body
    yearbook refresh book bo
    yearbook edit bo restyle-box 5 heading
    yearbook return book bo
    yearbook show book 2

`heading` inherited from `body`, not `body-2`, so box 5 should have no color. The refresh prints
only `refreshed page 2`, and box 5 comes back red.

**2. A backup from before two copies were folded gives a page the wrong style's changes.**

    yearbook checkout book 2 ann
    yearbook edit ann set-style body font=Futura
    yearbook return book ann                        # makes body-2
    yearbook checkout book 3 bo
    yearbook edit bo set-style body font=Futura
    yearbook return book bo                         # makes body-3
    cp book backup
    yearbook fold book                              # body-2 into body-3
    yearbook checkout book 2 cy
    yearbook edit cy set-style body-3 color=red
    yearbook edit cy set-style body size=30
    yearbook return backup cy
    yearbook show backup 2

- Right: page 2 is red and box 3 has size 10, as at home, where the page uses `body-3` and not
  `body`. NOTES.md says that a backup from before a fold takes pages from after it, and that an
  accepted return keeps home's work (rule 4). Nobody edited the backup. Where a copy was folded into
  its original, the red does arrive.
- Seen: the return is accepted, nothing on page 2 is red, and box 3 has size 30. It says that no box
  uses home's `body-3`, and that "styles that changed in the master alter the look of page 2". A
  `refresh` from that backup also takes the red off the page, and says nothing of it.

**3. A repeated return is refused as "edited since", though nothing was edited.** Nothing is lost.

    yearbook checkout book 1 ann
    yearbook edit ann set-style heading color=red
    cp ann spare
    yearbook refresh book ann                       # the master hasn't changed
    yearbook return book ann
    yearbook return book spare

- Right: `already returned page 1, so nothing was done`, and exit 0, as with `align=left` in place
  of `color=red`. `show` prints the same for both files, and NOTES.md refuses the second only if
  they don't "hold just the same".
- Seen: `these pages were returned before, and edited since. Check them out again`, and exit 1, in
  either order. The student is led to think that some work is missing from the book.

### For the owner to decide

README.md or NOTES.md allows each of these. Each was tried, and could hurt a user.

- **A refresh's copy misses the master's later changes.** Home has pages 2-3 and makes `body-2` red.
  After a fold and a refresh, the editor sets `body`'s font to Didot. Page 2 comes back in Georgia,
  with no line about it. Without the refresh, it comes back in Didot.
- **A fold can hide a conflict.** Home moves box 4 from `body` to `body-2` and makes that red, and
  the master removes the box. The return is refused before a fold. After one, it's accepted, and the
  box is gone.
- **A fold can change how a later return looks.** If only the master gave `body-2` to a box on a
  checked-out page, home's change to `body-2` reaches that box without a fold, and may not with one.
- **An added style can be folded.** A student adds `body-2` by hand, just like the copy that another
  return makes. The two are shared, and `fold` later removes it, though the ticket says that an
  added style starts its own family.
- **Copies made under the first saved format are never folded.** With two alike, `fold` prints
  `nothing to fold`, though the ticket says that saved masters can be folded.
- **A story's name that's reused with the old text takes home's writing.** The editor removes
  `team`, and adds a new `team` on page 3 with the same text, as a placeholder might have. Home's
  text for the old one lands on page 3, and the return calls it a reflow.
- **An old backup stops being refused once as much has been added to it.** Home's page has picture
  7, and the backup has since gained another picture 7. The return is accepted, and home's picture
  is missing from the page, with no warning.

## 2027-01-07, a second review, of commit a35c0b2

**No new bug was found.** The code hasn't changed since the review above, so its three remain.

**Tried,** on the built program, where that review didn't look:
- 5,500 random sessions whose refreshes made about 12,000 choices, in any order. Each refresh could
  be settled, kept the order of chains, and showed the pages as the return then left them.
  Refreshing again changed nothing, except at times the order in which styles are listed.
- 2,900 styles folded in those sessions, and 2,000 tries of `both` with accents, flags and line
  breaks. All agreed with models written from the tickets.
- 7,000 sessions in which the book goes on changing after a refresh, each compared with the same
  return unrefreshed. 37 differed. The 14 that were traced all follow from a refreshed checkout
  counting as checked out just now.
- File modes, very long and non-UTF-8 file names, closed streams, a save that's too large for the
  system's limit, one file given as both master and checkout, and `story` on a terminal.
- A 24 MB story, 300,000 flags in a row, 3,000 levels of styles, and a chain whose 30,000 boxes were
  all replaced. The slowest command took about a second.

Not tried: files that the user may not read or write, since everything ran as root.

### For the owner to decide

No rule plainly forbids these. Each was seen, starting from examples/tigers.txt, and could hurt a
user.

- **`master` can keep a box in a story that home replaced, with no warning.** Home has pages 2-3,
  removes `team`, and adds a new `team`, "Chess team takes state", with a box of 30 on page 3. The
  editor does `resize-box 5 10`. A refresh asks only about box 5. After `box 5 master` and a return,
  the soccer page reads "Chess team" and page 3 " takes state". Rule 7 guards against that harm only
  for added boxes. With the places swapped, the story needs a choice too.
- **No choice keeps both a story and its replacement.** Home has page 2 and sets `team` to "The
  soccer team". The editor replaces `team` with that chess story on page 3. `story team home` writes
  the soccer text over the chess story on page 3, and page 2 loses its box without a word. Adding
  `box 5 home` is refused, as naming no conflict.
- **A return can change a style's parent, and doesn't say so.** Ann has page 2, makes `body` red and
  returns. The report names only `body-2`, but `caption` now inherits from that. Bo gave `caption`
  to box 4 on page 3. It comes back red, and misses the editor's later `set-style body font=Didot`.
- **Boxes added on either side of a removed box can swap places.** On page 2, home adds a box
  `before 3` and removes box 3, and the editor adds one `after 3`. They count as added at the same
  point, so the text runs through the editor's box first.
- **A repeated return can undo the editor's change.** Both places title page 2 "Football", so the
  return "changed nothing". The editor changes it back to "Soccer". Returning the same file again
  prints `returned page 2`, and the title is "Football".
- **A return that changes nothing visible can use up the checkout.** Home adds a picture, removes
  it and returns. Any later work in that file can be neither returned nor refreshed.
- **`show FILE PAGES` doesn't report overflow.** With `season` 15 characters too long,
  `show book 1-3` stops at "What" and says nothing, while `show book` reports it.
- **Two kinds of script are misread without a word.** `add-picture 2 "photos\team photo.jpg"` stores
  a tab, which `show` prints just as it was typed. A script whose lines end in a carriage return
  alone, and which starts with a comment, is all comment: `apply` makes no edit and exits with 0.
