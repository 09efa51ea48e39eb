// Compares a Performance with a plain model of a round: a tape, which each voice reads at its own
// distance behind. The model is written from README.md, and calls none of the page's rules.
import random
import ./cues { Cue }
import ./ending { Ending }
import ./performance { Performance, Sound }
import ./pitch { Key }
import ./round { Round }
import ./setup { Setup, Voice }
import ./tunes { Gesture, ragged_tune }

// What a voice does during one tick.
type Mark = rest | begin(Int) | hold(Int)

data Tape { setup: Setup, marks: List<Mark> = [], last_beat: Int? = none }

// Records a note, in place of all that was on the tape from its start on.
fn Tape.record(edit self, key: Key, start: Int, end: Int) {
  @marks.truncate(start)
  @marks.grow_by(start - @marks.size, :rest)
  @marks.push(:begin(key))
  @marks.grow_by(end - @marks.size, :hold(key))
}

// Wipes the last note that begins before the tick `until`, if there is one.
fn Tape.wipe_last(edit self, until: Int) -> Bool {
  start =
    @marks[..min(until, @marks.size)].find_last_where(mark => mark is :begin(_)) else return false
  @marks[start] = :rest
  for tick in start + 1..@marks.size {
    if @marks[tick] is not :hold(_) { break }
    @marks[tick] = :rest
  }

  true
}

// Whether the last notes that the voices begin in time are due on `beat`, and are do, mi and sol.
fn Tape.comes_home(self, beat: Int) -> Bool {
  bare = Tape { ..self, last_beat: none }
  var chord = Set<Int>()
  for place in 0..4 {
    var tick = beat * 240 + 59
    while tick >= 0 and bare.sung_by(place, tick) is not :begin(_) { tick -= 1 }
    :begin(step) = bare.sung_by(place, tick) else return false
    if tick < beat * 240 - 60 and bare.sung_by(place, beat * 240 + 60) != :hold(step) {
      return false
    }

    chord.add(step.floor_mod(7))
  }

  chord == Set.of([0, 2, 4])
}

fn Tape.end_with(edit self, ending: Ending) {
  for position, choice in ending.phrase {
    beat = ending.first_beat + position
    if choice is some(key) { @record(key, beat * 240, beat * 240 + 210) }
    @last_beat = beat
  }
}

fn Tape.read(self, tick: Int, delay: Int) -> Mark {
  mark = @marks.get(tick - delay) else :rest
  last_beat = @last_beat else return mark
  if tick >= (last_beat + 3) * 240 { return :rest }

  // The voice stays on the last note that it begins by a quarter of the way into the last beat.
  for at in reverse 0..last_beat * 240 + 60 - delay {
    if @marks.get(at) is some(:begin(key)) {
      return if tick - delay > at { :hold(key) } else { mark }
    }
  }

  panic("every voice has a note in the last chord")
}

fn Tape.sung_by(self, place: Int, tick: Int) -> Mark {
  mark = @read(tick, place * @setup.gap * 240)
  if place == 0 { return mark }
  transform = [@setup.jay, @setup.martin, @setup.finch][place - 1]
  (base, direction) = if transform.is_upside_down { (4, -1) } else { (0, 1) }
  match mark {
    :rest => :rest
    :begin(key) => :begin(base + direction * key + transform.shift.steps)
    :hold(key) => :hold(base + direction * key + transform.shift.steps)
  }
}

// One voice of a synthesizer.
data Singer { step: Int? = none, waiting: List<Cue> = [] }

fn Singer.hush(edit self, at: Int) { @waiting = [Cue { at, step: none }] }

fn Singer.sing(edit self, tick: Int) -> Mark {
  due = @waiting.filter(cue => cue.at == tick)
  @waiting.retain(cue => cue.at != tick)

  // No cue comes late, and no note is begun twice.
  expect @waiting.all(cue => cue.at > tick) and due.count(cue => cue.step is not none) <= 1
  if due.last() is some(cue) { @step = cue.step.map(step => Int(step)) }
  step = @step else return :rest
  if due.is_empty() { :hold(step) } else { :begin(step) }
}

// Drives a Performance as session.stet does, and listens to each tick that goes by.
data Rehearsal {
  performance: Performance,
  tape: Tape,
  singers: List<Singer> = List.filled(4, Singer {}),
  held: Key? = none,
  // The notes that begin before this tick are hers.
  hers_until: Int = 0,
  is_paused: Bool = true,
  hushed_at: Int = 0,
  now: Int = 0,
}

fn Rehearsal.send(edit self, sounds: [Sound]) {
  for sound in sounds {
    if sound is :voice(voice, cue) { @singers[Int(voice)].waiting.push(cue) }
  }
}

fn Rehearsal.resend(edit self) {
  if @is_paused { return }
  for edit singer in @singers { singer.hush(@now) }
  @hushed_at = @now
  @send(@performance.fresh_sounds())
}

fn Rehearsal.resume(edit self) {
  if not @is_paused { return }
  @is_paused = false
  @resend()
}

fn Rehearsal.listen(edit self) {
  for tick in @now..@performance.now {
    for place in 0..4 {
      var wanted = @tape.sung_by(place, tick)
      if tick == @hushed_at and wanted is :hold(step) { wanted = :begin(step) }
      expect (tick, place, @singers[place].sing(tick)) == (tick, place, wanted)
    }
  }

  @now = @performance.now
}

fn Rehearsal.frame(edit self, ticks: Int) {
  if @is_paused { return }
  @performance.advance_to(@now + ticks)
  if @held is some(key) { @tape.marks.grow_by(@performance.now - @now, :hold(key)) }
  @listen()
  @send(@performance.next_sounds())
}

fn Rehearsal.press(edit self, key: Key) {
  if @tape.last_beat is not none { return @performance.press(key) }
  @resume()
  is_taking_over = @performance.is_playing_itself()
  @performance.press(key)
  @held = key
  @hers_until = Int.max_value()
  @tape.record(key, @now, @now + 1)
  @singers[0].waiting.retain(cue => cue.at != @now)
  @singers[0].waiting.push(Cue { at: @now, step: key })
  @listen()
  if is_taking_over { @resend() }
}

fn Rehearsal.release(edit self) {
  @performance.release()
  if @held.take() is not none { @singers[0].waiting.push(Cue { at: @now, step: none }) }
}

fn Rehearsal.finish(edit self) {
  if @tape.last_beat is not none or not @performance.finish() { return }
  @held = none
  @tape.marks.truncate(@now)
  @end_with(@performance.round.ending else panic("Finish said that it found an ending"))
  @is_paused = false
  @resend()
}

fn Rehearsal.end_with(edit self, ending: Ending) {
  @hers_until = min(@hers_until, ending.first_beat * 240)
  @tape.end_with(ending)
  expect @tape.comes_home(ending.last_beat())
}

fn Rehearsal.take_back(edit self) {
  could_take_back = @performance.can_take_back()
  @performance.take_back()
  is_too_late = @tape.last_beat is some(beat) and @now >= beat * 240
  is_wiped = not is_too_late and @tape.wipe_last(@hers_until)
  expect could_take_back == is_wiped
  if not is_wiped { return }
  @held = none
  if @tape.last_beat is some(beat) and not @tape.comes_home(beat) {
    @tape.last_beat = none
    @tape.marks.truncate(@now)
    if @performance.round.ending is some(ending) { @end_with(ending) }
  }

  @resend()
}

type Move =
  | press(Key)
  | release
  | wait(u8)
  | play(Key, u8)
  | stall
  | listen_for_two_bars
  | pause
  | resume
  | arrange(Setup)
  | finish
  | keep_playing
  | take_back

fn Rehearsal.make(edit self, move: Move) {
  @frame(0)
  match move {
    :press(key) => @press(key)
    :release => @release()
    :wait(ticks) => @frame(ticks)
    :play(key, ticks) => {
      @press(key)
      for _ in 0..3 { @frame(ticks) }
    }
    :stall => @frame(100_000)
    :listen_for_two_bars => for _ in 0..16 { @frame(120) }
    :pause => {
      @release()
      @is_paused = true
    }
    :resume => @resume()
    :arrange(setup) => {
      @performance.arrange(setup)
      if @tape.last_beat is none { @tape.setup = setup }
      @resend()
    }
    :finish => @finish()
    :keep_playing => {
      @performance.decline_ending()
      if @tape.last_beat is some(beat) and @now < beat * 240 + 60 {
        @tape.last_beat = none
        @tape.marks.truncate(@now)
        @hers_until = Int.max_value()
      }

      @resend()
    }
    :take_back => @take_back()
  }
}

fn Rehearsal.hear_out(edit self) {
  for move in [Move.release, :resume] { @make(move) }

  // The last bird can be 24 beats behind.
  end = @now + 25 * 240
  for _ in 0..50 { @make(:wait(120)) }
  expect @now == end
  expect @performance.is_over() == (@tape.last_beat is not none)
}

// `written` is a tune that plays itself until a key takes over, as the example does.
test "through pauses, changes of setup and endings, every voice sings the tape, tick for tick" (
  setup: Setup,
  written: List<Gesture>,
  moves: List<Move>,
) {
  set_time_limit(120s)
  melody = ragged_tune(written)
  var tape = Tape { setup }
  for press in melody.presses { tape.record(press.key, press.start, press.end) }

  var rehearsal = Rehearsal { performance: Performance(Round(setup, melody: melody)), tape }
  for move in [Move.resume] + moves { rehearsal.make(move) }
  rehearsal.hear_out()
}

// Generated moves seldom take back a note that an ending needs, so this does it on purpose.
test "whenever in an ending she takes her notes back, every voice sings the tape" {
  set_time_limit(120s)
  var dice = random.new(1), kept = 0, replaced = 0, lost = 0
  for number in 0..48 {
    setup = Setup { gap: 1 + number % 8 }
    var rehearsal = Rehearsal { performance: Performance(Round(setup)), tape: Tape { setup } }
    for _ in 0..8 {
      rehearsal.make(:play([0, 2, 4, 1][dice.below(4)], u8(40 + dice.below(60))))
    }

    rehearsal.make(:finish)
    for _ in 0..10 {
      for _ in 0..dice.below(3) { rehearsal.make(:wait(u8(dice.below(180)))) }
      before = rehearsal.performance.round.ending
      rehearsal.make(:take_back)
      after = rehearsal.performance.round.ending
      if before is none { continue }
      if after == before { kept += 1 } else if after is none { lost += 1 } else { replaced += 1 }
    }

    rehearsal.hear_out()
  }

  expect kept >= 10 and replaced >= 10 and lost >= 10
}
