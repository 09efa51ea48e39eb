// Her round, as it's written in the browser's storage. keeping.stet decides when.
import json { Json }
import ./leftovers { Leftovers }
import ./link
import ./performance { Performance }

// `round` is written as it is in a link, and is empty if there's none. The last two fields are one
// `Leftovers`, under the names that earlier versions of the page stored.
pub data Kept {
  round: Text = "",
  now: Size = 0,
  is_replay: Bool = false,
  withdrawn_from: Int? = none,
  leftovers: List<Int>? = none,
}

Kept is Json

pub const nothing = Kept {}

// Returns none for a friend's round or the bare example, which are never kept.
pub fn Kept.of(performance: Performance) -> Kept? {
  if not performance.is_her_own { return none }
  Kept {
    round: link.to_text(performance.round),
    now: performance.now,
    is_replay: performance.is_replay,
    withdrawn_from: performance.leftovers.unadopted_from,
    leftovers: performance.leftovers.starts,
  }
}

pub fn Kept.performance(self) -> Performance? {
  round = try link.from_text(@round)

  // An older version of the page kept no list of leftovers.
  starts = @leftovers else round.starts_from(@withdrawn_from else Int.max_value())
  leftovers = Leftovers { starts, unadopted_from: @withdrawn_from }
  Performance.left_at(round, @now, @is_replay, leftovers)
}

// Whether two copies have the same setup, notes and ending, however far each had got. Nothing would
// be lost by writing one over the other.
pub fn Kept.has_same_music(self, other: Kept) -> Bool { @round == other.round }
