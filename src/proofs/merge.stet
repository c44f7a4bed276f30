// Why merging the parts of a layout keeps the promises about the whole.
part of merge

proof fn chains_line_up(base: Layout, master: Layout, home: Layout) {
  require holds_together(master), fits_beside(base, master, home)

  claim every name: Text {
    chains.can_reconnect(
      chain_of(base.stories, name),
      chain_of(master.stories, name),
      chain_of(home.stories, name),
    )
  } by {
    prove every number: Int {
      box_at(master, name, number) is none
        or box_at(home, name, number) is none
        or box_at(base, name, number) is not none
    }

    prove every number: Int { uses_of(chain_of(master.stories, name), number) <= 1 }
    prove every number: Int { uses_of(chain_of(home.stories, name), number) <= 1 }
  }
}
