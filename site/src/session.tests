import random
import test_tabs { BrowserTab, css, wait }
import ./ear { SilentSpeaker, heard, pitch_at }
import ./player { beat, caption, choose, open_page, play, row_of_letters, varied_setup }
import ./setup { Setup, Voice }

with test_tabs, Speaker = SilentSpeaker {}

test "each follower sings what was played, four beats after the one before" {
  tab = open_page()
  play(tab, "f h")
  wait(beat * 16)
  expect heard(:player) == ["60 at 0.00", "stop at 0.50", "64 at 0.75", "stop at 1.25"]
  expect heard(:jay) == ["60 at 3.00", "stop at 3.50", "64 at 3.75", "stop at 4.25"]
  expect heard(:martin) == ["48 at 6.00", "stop at 6.50", "52 at 6.75", "stop at 7.25"]
  expect heard(:finch) == ["72 at 9.00", "stop at 9.50", "76 at 9.75", "stop at 10.25"]
}

// Uses the page half a beat at a time, and keeps its own account of the round. tape.tests is finer,
// but it has to imitate the session, and this has the real one.
data Listener {
  tab: BrowserTab,
  setup: Setup,
  halves: List<Key?> = [],
  held: Key? = none,
  last_half: Int? = none,
  is_paused: Bool = false,
  elapsed: Duration = 0s,
}

fn letter(key: Key) -> Text { row_of_letters[key + 3] }

fn Listener.let_go(edit self) {
  if @held.take() is some(key) { @tab.key_up(letter(key)) }
}

fn Listener.strike(edit self, key: Key) {
  @let_go()
  @tab.key_down(letter(key))
  @held = key
  if @last_half is none { @is_paused = false }
}

fn Listener.finish(edit self) {
  @tab.click("Finish")
  if caption(@tab).starts_with("No ending") { return }
  last_beat = caption(@tab).cut_last(' ').1?.strip_suffix(".")?.to_int()
    else panic("the caption names the last beat")
  @last_half = 2 * (last_beat - 1)
  @is_paused = false
  @let_go()
}

type Move = strike | let_go | pause_or_resume | arrange | finish | keep_playing | listen

const odds: List<Move> = List.filled(12, Move.strike)
  + List.filled(6, Move.listen)
  + [Move.let_go, :pause_or_resume, :pause_or_resume, :arrange, :finish, :finish, :keep_playing]

fn Listener.make(edit self, move: Move, key: Key, other_setup: Setup) {
  match move {
    :strike => @strike(key)
    :let_go => @let_go()
    :pause_or_resume => {
      @tab.click(if @is_paused { "Resume" } else { "Pause" })
      @is_paused = not @is_paused
      @let_go()
    }
    :arrange if @last_half is none => {
      choose(@tab, other_setup)
      @setup = other_setup
    }
    :finish if @last_half is none => @finish()
    :keep_playing if @last_half is some(last) and @halves.size <= last => {
      @tab.click("Keep playing")
      @last_half = none
      @let_go()
    }
    else => {}
  }
}

fn Listener.owed_by(self, bird: Voice) -> Int? {
  half = min(@halves.size - 1, @last_half else @halves.size)
  key = try try @halves.get(half - 2 * Int(bird) * @setup.gap)
  transform = @setup.transform(bird)
  @setup.scale.pitch(transform.shift.steps + if transform.is_upside_down { 4 - key } else { key })
}

fn Listener.hear_half_a_beat(edit self) {
  half_beat = 30s / @setup.tempo
  wait(half_beat / 2)
  @check(F64((@elapsed + half_beat / 2).ms()) / 1000.0)
  wait(half_beat / 2)
  @elapsed += half_beat
}

fn Listener.check(edit self, seconds: F64) {
  sung = Voice.all.map(voice => pitch_at(voice, seconds))
  if @is_paused {
    expect sung == [none, none, none, none]
    return
  }

  // During an ending the page plays for her, and shows which key it has down.
  down = @tab.texts(css(".down kbd")).join("").lower_ascii()
  key = List.filled_by(11, i => i - 3).filter_map(Key.of).first_where(it => letter(it) == down)
  if @last_half is none { expect key == @held }
  @halves.push(key)
  expect sung[0] == key.map(it => @setup.scale.pitch(it))
  expect sung[1..] == [Voice.jay, :martin, :finch].map(bird => @owed_by(bird))
}

fn Listener.hear_the_close(self) {
  wait(1s)
  expect caption(@tab).starts_with("Everyone came home")
  for voice in Voice.all {
    expect pitch_at(voice, F64(@elapsed.ms()) / 1000.0 + 0.05) is none
  }
}

test "the birds follow the player through any mix of pauses, setups, Finish and Keep playing" {
  set_time_limit(180s)
  number = each(0..6)
  var dice = random.new(u64(number))
  var listener = Listener { tab: open_page(), setup: varied_setup(number) }
  choose(listener.tab, listener.setup)
  listener.strike(0)
  for _ in 0..100 {
    listener.hear_half_a_beat()
    if listener.last_half == listener.halves.size - 6 { return listener.hear_the_close() }
    listener.make(odds[dice.below(odds.size)], dice.below(11) - 3, varied_setup(dice.below(9)))
  }
}
