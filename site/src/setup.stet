// What the player chooses: the tempo, the scale, and when and how each follower sings.
import json { Json }
import ./melody { ticks_per_beat }
import ./pitch { Key, Scale, Step, middle_key }

pub const slowest_tempo = 40
pub const fastest_tempo = 160
pub const widest_gap = 8

// In beats a minute.
pub type Tempo = Int where slowest_tempo <= it <= fastest_tempo

// How many beats each voice enters after the one before.
pub type Gap = Int where 1 <= it <= widest_gap

pub table Voice | label: Str | place: Int {
  player        | "You"      | 0
  jay           | "Jay"      | 1
  martin        | "Martin"   | 2
  finch         | "Finch"    | 3
}

pub const followers: List<Voice> = [:jay, :martin, :finch]

pub table Shift | label: Str         | steps: Int {
  octave_up     | "An octave higher" | 7
  fifth_up      | "A fifth higher"   | 4
  fourth_up     | "A fourth higher"  | 3
  third_up      | "A third higher"   | 2
  same          | "The same pitch"   | 0
  third_down    | "A third lower"    | -2
  fourth_down   | "A fourth lower"   | -3
  fifth_down    | "A fifth lower"    | -4
  octave_down   | "An octave lower"  | -7
}

Shift is Json

pub data Transform { shift: Shift = :same, is_upside_down: Bool = false }
Transform is Json

// Upside down is a mirror at mi, which swaps do with sol and so leaves the home chord whole.
// The shift comes after the mirror, so that "higher" always means higher.
pub fn Transform.apply(self, key: Key) -> Step {
  mirrored = if @is_upside_down { 2 * middle_key - key } else { key }
  mirrored + @shift.steps
}

// The claims about a follower's part take a shift's size from the table. An interval's name counts
// the notes at both of its ends, so a third is two steps.
pub proof fn each_shift_is_its_interval(shift: Shift) {
  claim (shift.steps > 0) == (shift is :third_up | :fourth_up | :fifth_up | :octave_up)
  claim shift.steps.abs() + 1 == match shift {
    :same => 1
    :third_up | :third_down => 3
    :fourth_up | :fourth_down => 4
    :fifth_up | :fifth_down => 5
    :octave_up | :octave_down => 8
  }
}

pub data Setup {
  tempo: Tempo = 80,
  gap: Gap = 4,
  scale: Scale = :major,
  jay: Transform = Transform {},
  martin: Transform = Transform { shift: :octave_down },
  finch: Transform = Transform { shift: :octave_up },
}

Setup is Json

pub fn Setup.beats_behind(self, voice: Voice) -> Int { voice.place * @gap }

pub fn Setup.transform(self, voice: Voice) -> Transform {
  spec as_played = Transform { shift: :same, is_upside_down: false }
  claim result == [as_played, @jay, @martin, @finch][Int(voice)]

  match voice {
    :player => Transform {}
    :jay => @jay
    :martin => @martin
    :finch => @finch
  }
}

fn Setup.with_transform(self, voice: Voice, transform: Transform) -> Setup {
  // A choice for one bird changes that bird, and nothing else.
  claim (result.tempo, result.gap, result.scale) == (@tempo, @gap, @scale)
  claim every bird in followers {
    result.transform(bird) == if bird == voice { transform } else { @transform(bird) }
  }

  match voice {
    :player => self
    :jay => Setup { ..self, jay: transform }
    :martin => Setup { ..self, martin: transform }
    :finch => Setup { ..self, finch: transform }
  }
}

// What one of the page's controls can ask for.
pub type Choice =
  | tempo(Tempo)
  | gap(Gap)
  | scale(Scale)
  | shift(Voice, Shift)
  | upside_down(Voice, Bool)

pub fn Setup.with_choice(self, choice: Choice) -> Setup {
  match choice {
    :tempo(tempo) => Setup { ..self, tempo }
    :gap(gap) => Setup { ..self, gap }
    :scale(scale) => Setup { ..self, scale }
    :shift(bird, shift) => @with_transform(bird, Transform { ..@transform(bird), shift })
    :upside_down(bird, is_upside_down) =>
      @with_transform(bird, Transform { ..@transform(bird), is_upside_down })
  }
}

pub fn Setup.seconds(self, ticks: Int) -> F64 { F64(ticks) * 60.0 / F64(@tempo * ticks_per_beat) }

pub fn Setup.ticks(self, seconds: F64) -> Int {
  (seconds / @seconds(1)).round().to_int() else panic("a clock's time is finite")
}
