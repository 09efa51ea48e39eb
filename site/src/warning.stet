// Foresees whether the birds would clash with each other over a key, once they come to sing it.
import ./beats { is_due }
import ./canon { sung }
import ./harmony { blend, key_color, steps_due }
import ./melody { Melody }
import ./pitch { Key }
import ./setup { Setup, Voice }

// The copy of a key that `ahead` sings would clash with `behind`, this long after it's played.
pub data Warning { ahead: Voice, behind: Voice, in_beats: Int }

// The soonest to clash come first, and then Martin comes before Finch.
const pairs_of_birds: List<(Voice, Voice)> = [(:jay, :martin), (:jay, :finch), (:martin, :finch)]

// Returns the first clash between two birds that would come of playing `key` on `beat`.
pub fn key_warning(setup: Setup, melody: Melody, key: Key, beat: Int) -> Warning? {
  // No key is warned without a clash, which comes when the warning says.
  claim if result is some(warning) {
    0 < Int(warning.ahead) < Int(warning.behind)
      and warning.in_beats == Int(warning.ahead) * setup.gap
      and any press in melody.presses {
        note = sung(setup, press, warning.behind)
        is_due(note, beat + warning.in_beats)
          and blend(setup.scale, setup.transform(warning.ahead).apply(key), note.step) == :harsh
      }
  }

  // No clash is missed, and none comes before the one that's given.
  claim every ahead: Voice {
    every behind: Voice {
      every press in melody.presses {
        note = sung(setup, press, behind)
        if 0 < Int(ahead) < Int(behind)
            and is_due(note, beat + Int(ahead) * setup.gap)
            and blend(setup.scale, setup.transform(ahead).apply(key), note.step) == :harsh {
          result is some(warning)
            and (Int(warning.ahead), Int(warning.behind)) <= (Int(ahead), Int(behind))
        }
      }
    }
  }

  for (ahead, behind) in pairs_of_birds {
    in_beats = setup.beats_behind(ahead)
    step = setup.transform(ahead).apply(key)
    others = steps_due(setup, melody, behind, beat + in_beats)
    if others.any(other => blend(setup.scale, step, other) == :harsh) {
      return Warning { ahead, behind, in_beats }
    }
  }

  // The loop has added up the furthest beat that the claim asks about, so that fits in an Int.
  prove beat + 2 * setup.gap <= Int.max_value()
  none
}

// Whenever two voices clash, one of the player's notes is due on a beat for which its key is harsh
// or warned. So if she keeps off those keys, no two voices ever clash.
pub proof fn no_clash_comes_unannounced(
  setup: Setup,
  melody: Melody,
  ahead: Voice,
  behind: Voice,
  beat: Int,
) {
  require Int(ahead) < Int(behind)

  spec played = beat - Int(ahead) * setup.gap
  claim every later in melody.presses {
    every earlier in melody.presses {
      (one, other) = (sung(setup, later, ahead), sung(setup, earlier, behind))
      if is_due(one, beat)
          and is_due(other, beat)
          and blend(setup.scale, one.step, other.step) == :harsh {
        is_due(sung(setup, later, :player), played)
          and (key_color(setup, melody, later.key, played) == :harsh
            or key_warning(setup, melody, later.key, played) is not none)
      }
    }
  }
}
