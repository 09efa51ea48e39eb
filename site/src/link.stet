// Writes a round as text, for a link or to be kept, and reads it back. The text has three lists of
// numbers: the setup, the notes that were played, and the ending. A link begins with the length of
// that text, as in "n36_", so that a cut shows. A kept round and an older link have no length.
//
// Links outlive the page's versions, so a new scale or shift mustn't change the numbers of the old
// ones.
import ./ending { Ending }
import ./melody { Melody, Press }
import ./pitch { Key, Scale, lowest_key }
import ./round { Round }
import ./setup { Gap, Setup, Shift, Tempo, Transform, followers }

// Keys are numbered from 1, which leaves this for a rest.
const rest_number = 0

// A link holds only a round that has an ending, so these two return none for any other.
pub fn encode(round: Round) -> Text? {
  if round.ending is none { none } else { with_size(to_text(round)) }
}

pub fn decode(text: Str) -> Round? {
  round = try from_text(try without_size(text))
  if round.ending is none { none } else { round }
}

// A phrase can come home before its end, so only the size shows that some of it is missing.
fn with_size(text: Str) -> Text { "n{text.size}_{text}" }

// Older links have no size. They begin with a digit, so no part of a new one can pass for one.
fn without_size(link: Str) -> Str? {
  sized = link.strip_prefix("n") else return link
  (size, some(text)) = sized.cut('_') else return none
  if size.to_int() == text.size { text } else { none }
}

// Whatever is left of a link that has been cut short, it opens no round at all.
pub proof fn a_cut_link_is_refused(round: Round, part: Str) {
  claim if encode(round) is some(text) and text.starts_with(part) and part.size < text.size {
    decode(part) is none
  }

  if encode(round) is some(text) and text.starts_with(part) and part.size < text.size {
    if part.is_empty() { prove from_text(part) is none } else { a_cut_shows(to_text(round), part) }
  }
}

proof fn a_cut_shows(text: Str, part: Str) {
  require with_size(text).starts_with(part) and 0 < part.size < with_size(text).size
  claim without_size(part) is none

  digits = "{text.size}"
  link = with_size(text)
  prove link[0] == 'n' and link[digits.size + 1] == '_'
  prove every i in 0..digits.size { link[i + 1] == digits[i] and digits[i] != '_' }
  prove digits.to_int() == text.size
}

// If the round has no ending, the last list is empty.
pub fn to_text(round: Round) -> Text {
  phrase_start = round.ending?.start() else round.melody.end()
  played = round.melody.presses.filter(press => press.start < phrase_start)
  ending = round.ending.map(ending_numbers) else []
  lists = [setup_numbers(round.setup), melody_numbers(played), ending]
  lists.map(numbers => numbers.map(number => "{number}").join("-")).join("_")
}

// Anyone can write a link, so its ending is checked like any other.
pub fn from_text(text: Str) -> Round? {
  [setup, played, ending] = text.split('_').list() else return none
  var round =
    Round(try read_setup(try numbers_in(setup)), melody: try read_melody(try numbers_in(played)))
  if ending.is_empty() { return round }
  if round.end_with(try read_ending(try numbers_in(ending))) { round } else { none }
}

fn numbers_in(text: Str) -> List<Int>? {
  var numbers = List<Int>()
  if text.is_empty() { return numbers }

  // With no number over a u32, no sum of them can overflow.
  for digits in text.split('-') { numbers.push(try u32.of(try digits.to_int())) }
  numbers
}

fn key_number(key: Key) -> Int { Int(key) - lowest_key + 1 }
fn read_key(number: Int) -> Key? { Key.of(number - 1 + lowest_key) }

fn transform_number(transform: Transform) -> Int {
  2 * Int(transform.shift) + (if transform.is_upside_down { 1 } else { 0 })
}

fn read_transform(number: Int) -> Transform? {
  Transform { shift: try Shift.all.get(number / 2), is_upside_down: number % 2 == 1 }
}

fn setup_numbers(setup: Setup) -> List<Int> {
  pace: List<Int> = [setup.tempo, setup.gap, Int(setup.scale)]
  pace + followers.map(voice => transform_number(setup.transform(voice)))
}

fn read_setup(numbers: [Int]) -> Setup? {
  [tempo, gap, scale, jay, martin, finch] = numbers else return none
  Setup {
    tempo: try Tempo.of(tempo),
    gap: try Gap.of(gap),
    scale: try Scale.all.get(scale),
    jay: try read_transform(jay),
    martin: try read_transform(martin),
    finch: try read_transform(finch),
  }
}

// Each note is its key, the silence before it and its length.
fn melody_numbers(presses: [Press]) -> List<Int> {
  var numbers = List<Int>(), last_end = 0
  for press in presses {
    numbers.extend([key_number(press.key), press.start - last_end, press.end - press.start])
    last_end = press.end
  }

  numbers
}

fn read_melody(numbers: [Int]) -> Melody? {
  var melody = Melody()
  for note in numbers.chunks(3) {
    [key, silence, length] = note else return none
    if length == 0 { return none }
    start = melody.end() + silence
    melody.play(Press { key: try read_key(key), start, end: start + length })
  }

  melody
}

fn ending_numbers(ending: Ending) -> List<Int> {
  [Int(ending.first_beat)] + ending.phrase.map(choice => choice.map(key_number) else rest_number)
}

fn read_ending(numbers: [Int]) -> Ending? {
  var ending = Ending { first_beat: try Size.of(try numbers.first()), phrase: [] }
  for number in numbers[1..] {
    ending.phrase.push(if number == rest_number { none } else { some(try read_key(number)) })
  }

  ending
}
