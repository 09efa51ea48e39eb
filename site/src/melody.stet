// What the player has played. Her timing is kept as she played it, and isn't snapped to the beat.
import ./pitch { Key, Step }

// Time is counted in ticks, so that it doesn't depend on the tempo. A tick is a few milliseconds.
//
// Claims write times as plain numbers: 240 for a beat, 60 for a quarter of one, 180 for three
// quarters, and 210 for a beat less a breath. If they used the code's constants, a slip in one
// would change a claim along with its code, and the proof would still pass.
pub const ticks_per_beat = 240

// The silence that the page leaves after a note of its own, so that a repeated note can be heard.
pub const breath = ticks_per_beat / 8

// A key that was down from the tick `start` until just before `end`.
pub data Press { key: Key, start: Int, end: Int } where 0 <= start < end

// Like any voice, the player sings one note at a time.
pub type Melody { pub readonly presses: List<Press> }
  claim every later in 0..@presses.size {
    every earlier in 0..later { @presses[earlier].end <= @presses[later].start }
  }

pub fn Melody.new() -> Melody { Melody { presses: [] } }

// Returns the tick at which the last note ends.
pub fn Melody.end(self) -> Int { @presses.last()?.end else 0 }

// Whether `kept` is exactly what `played` has before the tick `at`.
pub spec fn is_past_of(kept: [Press], played: [Press], at: Int) -> Bool {
  kept.size <= played.size and every i, press in played {
    if press.start < at {
      kept.get(i) is some(same)
        and (same.key, same.start, same.end) == (press.key, press.start, min(press.end, at))
    } else {
      i >= kept.size
    }
  }
}

// Forgets everything from the tick `at` on.
pub fn Melody.cut(edit self, at: Int) {
  claim every press in @presses { press.end <= at }
  claim every i, press in old @presses {
    if press.start < at {
      @presses.get(i) == Press { ..press, end: min(press.end, at) }
    } else {
      i >= @presses.size
    }
  }

  claim @presses.size <= old @presses.size

  while @presses.last() is some(last) and last.start >= at { _ = @presses.pop() }
  if @presses.size > 0 and @end() > at { @presses[@presses.size - 1].end = at }
}

// Makes `press` the last note. It takes over from whatever was sounding or still to come.
pub fn Melody.play(edit self, press: Press) {
  claim @presses.last() == press
  claim every i, earlier in old @presses {
    if earlier.start < press.start {
      @presses.get(i) == Press { ..earlier, end: min(earlier.end, press.start) }
    }
  }

  // No other note appears.
  claim every i in 0..@presses.size - 1 {
    (old @presses).get(i) is some(earlier) and earlier.start < press.start
  }

  @cut(press.start)
  @presses.push(press)
}

pub spec fn without(presses: [Press], position: Int) -> [Press] {
  presses[..position] + presses[position + 1..]
}

// Leaves a rest in place of one note.
pub fn Melody.remove(edit self, position: Int) {
  require 0 <= position < @presses.size
  claim @presses == without(old @presses, position)

  _ = @presses.remove(position)
}
