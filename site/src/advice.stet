// What each key shows the player for a beat, and when she had better rest.
import ./harmony { Color, key_color }
import ./pitch { Key, highest_key, lowest_key }
import ./round { Round }
import ./warning { Warning, key_warning }

pub data Advice { color: Color? = none, warning: Warning? = none }

fn advice_for(round: Round, key: Key, beat: Int) -> Advice {
  // The page plays an ending itself, so the keys then have no advice to give.
  if round.ending is not none { return Advice {} }
  color = key_color(round.setup, round.melody, key, beat)
  if color == :harsh { return Advice { color } }
  Advice { color, warning: key_warning(round.setup, round.melody, key, beat) }
}

// Returns the advice for every key, from the lowest.
pub fn for_each_key(round: Round, beat: Int) -> List<Advice> {
  List.filled_by(highest_key - lowest_key + 1, place => advice_for(round, lowest_key + place, beat))
}

pub fn should_rest(keys: [Advice]) -> Bool {
  keys.all(advice => advice.color == :harsh or advice.warning is not none)
}
