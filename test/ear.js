// Writes down the notes and clicks in a recording. It can follow only one voice at a time.
const sliceSize = sampleRate / 100;
const windowSize = 2 * sliceSize;
const longestPeriod = sampleRate / 80;

function loudness(sound, from) {
  let sum = 0;
  for (let i = from; i < from + windowSize; i++) sum += sound[i] ** 2;
  return Math.sqrt(sum / windowSize);
}

// Returns the MIDI number for the shortest period at which the sound repeats, or null for silence.
function pitchAt(sound, from) {
  const level = loudness(sound, from);
  if (level < 0.02) return null;
  const mismatch = (period) => {
    let sum = 0;
    for (let i = from; i < from + windowSize; i++) sum += (sound[i] - sound[i + period]) ** 2;
    return sum / windowSize / level ** 2;
  };

  for (let period = 20; period < longestPeriod; period++) {
    if (mismatch(period) < 0.1 && mismatch(period) < mismatch(period + 1)) {
      return Math.round(69 + 12 * Math.log2(sampleRate / period / 440));
    }
  }

  return null;
}

// Returns [name, start, end] for each stretch of time to which `name` gives the same name.
function stretches(sound, name) {
  const found = [];
  for (let from = 0; from + windowSize + longestPeriod < sound.length; from += sliceSize) {
    const [what, at] = [name(sound, from), (from + windowSize / 2) / sampleRate];
    if (found.at(-1)?.[0] === what) found.at(-1)[2] = at;
    else found.push([what, at, at]);
  }

  return found.filter(([what]) => what !== null);
}

function expectList(heard, wanted, agree) {
  if (heard.length === wanted.length && wanted.every((item, i) => agree(heard[i], item))) return;
  throw new Error(`\n  wanted ${JSON.stringify(wanted)}\n  heard  ${JSON.stringify(heard)}`);
}

// Each wanted note is [pitch, start, end]. A note takes up to a seventh of a second to die away.
function expectNotes(sound, wanted) {
  const heard = stretches(sound, pitchAt).filter(([, start, end]) => end - start > 0.035);
  expectList(heard, wanted, (note, [pitch, start, end]) => {
    const fade = note[2] - end;
    return note[0] === pitch && Math.abs(note[1] - start) < 0.035 && -0.045 < fade && fade < 0.145;
  });
}

function strength(sound, from, hertz) {
  let [real, imaginary] = [0, 0];
  for (let i = from; i < from + windowSize; i++) {
    real += sound[i] * Math.cos((2 * Math.PI * hertz * i) / sampleRate);
    imaginary += sound[i] * Math.sin((2 * Math.PI * hertz * i) / sampleRate);
  }

  return (2 * Math.hypot(real, imaginary)) / windowSize;
}

function clickAt(sound, from) {
  if (strength(sound, from, 2093) > 0.02) return "strong";
  return strength(sound, from, 1568) > 0.02 ? "weak" : null;
}

// Each wanted click is ["strong" or "weak", time].
function expectClicks(sound, wanted) {
  expectList(stretches(sound, clickAt), wanted, (click, [kind, at]) => {
    return click[0] === kind && Math.abs(click[1] - at) < 0.025;
  });
}
