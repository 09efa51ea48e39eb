// What stays of a closing phrase when Take back withdraws its ending. The notes that have been
// heard are left in the melody for the birds to sing, though she never chose them.
pub data Leftovers {
  // The caption warns when a note that starts at one of these ticks will clash. They're listed for
  // good, even once she has adopted them.
  starts: List<Int> = [],
  // Take back passes over the notes from this tick on, until she adopts them.
  unadopted_from: Int? = none,
}

// `heard` has the starts of the notes that stay from a phrase that began at `phrase_start`.
pub fn Leftovers.add(edit self, phrase_start: Int, take heard: List<Int>) {
  @starts.append(heard)
  @unadopted_from = @unadopted_from else phrase_start
}

// She makes the notes her own by playing a key, or by turning an ending down.
pub fn Leftovers.adopt(edit self) { @unadopted_from = none }
