// How one value is merged, given what it was at the checkout and what it's become in each place.

// Two changes to the very same value don't clash.
pub fn clashes<T: Equal>(base: T, master: T, home: T) -> Bool {
  master != base and home != base and master != home
}

// Returns the side that changed, or home's if both did.
pub fn pick<T: Equal + Copy>(base: T, master: T, home: T) -> T {
  if home == base { master } else { home }
}
