// Searches for a closing phrase. It first tries every way of placing the few notes that will be in
// the last chord, for every length of phrase, and then fills the beats between those with a tune.
// A beat can always be left as a rest, and a rest is in no clash, so it's the first stage that
// decides if there's an ending, and if there's a smooth one.
//
// A claim's 240 is a beat, in ticks. melody.stet says why claims write such numbers out.
import ./beats { beat_of }
import ./ending { Ending, is_home_chord, longest_phrase }
import ./pitch { Key, Step, degree, highest_key, is_in_home_chord, lowest_key }
import ./round { Round }
import ./setup { Voice }
import ./taste { Backdrop, Cost, chord_cost }

const polishing_passes = 3

// A phrase that's being written, and the notes of the last chord that are settled so far.
data Draft { phrase: List<Key?>, chord: List<Step> }

// The round mustn't have any notes later than the tick `now`.
pub fn find_ending(round: Round, now: Size) -> Ending? {
  claim if result is some(ending) { now < ending.first_beat * 240 <= now + 300 }

  first_beat = beat_of(now) + 1
  backdrop = Backdrop(round, first_beat)

  var best: (Cost, List<Key?>)? = none
  for length in 1..=longest_phrase {
    for draft in drafts(round, Ending { first_beat, phrase: List.filled(length, none) }) {
      var cost = backdrop.cost(draft.phrase) else continue
      cost.taste += chord_cost(draft.chord)
      if best is some((lowest, _)) and lowest <= cost { continue }
      best = (cost, draft.phrase)
    }
  }

  (_, phrase) = try best
  Ending { first_beat, phrase: filled_in(backdrop, phrase) }
}

// Returns every way to reach the home chord by putting notes in a phrase that's all rests.
fn drafts(round: Round, blank: Ending) -> List<Draft> {
  var found: List<Draft> = [Draft { phrase: blank.phrase, chord: [] }]
  for voice in Voice.all {
    position = blank.phrase.size - 1 - round.setup.beats_behind(voice)
    if position >= 0 {
      found = found.flat_map(draft => choices(round, draft, voice, position))
    } else {
      // This voice won't have reached the phrase, so it has to end on a note that's been played.
      step = blank.landing(round.part(voice)) else return []
      for edit draft in found { draft.chord.push(step) }
    }
  }

  found.filter(draft => is_home_chord(draft.chord))
}

// Returns a draft for each key at `position` that the voice would sing as do, mi or sol.
fn choices(round: Round, draft: Draft, voice: Voice, position: Int) -> List<Draft> {
  var found = List<Draft>()
  for key in lowest_key..=highest_key {
    step = round.setup.transform(voice).apply(key)
    if not is_in_home_chord(step) { continue }
    var next = draft
    next.phrase[position] = key
    next.chord.push(step)
    found.push(next)
  }

  found
}

fn filled_in(backdrop: Backdrop, outline: [Key?]) -> List<Key?> {
  var phrase: List<Key?> = outline
  for _ in 0..polishing_passes {
    // Going backward lets the approach to the last note have the first choice.
    for position in reverse 0..outline.size {
      if outline[position] is none { improve(backdrop, edit phrase, position) }
    }
  }

  // Keeping clear of clashes can leave only awkward keys, but even those make more of a tune.
  for position in reverse 0..outline.size {
    if phrase[position] is none { improve(backdrop, edit phrase, position, takes_any: true) }
  }

  phrase
}

// Changes one beat of the phrase to whichever key sounds best there, and never adds a clash. With
// `takes_any`, that key needn't sound better than what's there.
fn improve(backdrop: Backdrop, edit phrase: List<Key?>, position: Int, takes_any: Bool = false) {
  var best = phrase[position]
  var lowest = backdrop.cost(phrase) else panic("a phrase is never left with a harsh key")
  if takes_any { lowest.taste = Int.max_value() }
  for key in lowest_key..=highest_key {
    phrase[position] = key
    if backdrop.cost(phrase) is some(cost) and cost < lowest {
      best = key
      lowest = cost
    }
  }

  phrase[position] = best
}
