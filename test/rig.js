// Gives the page clocks that a case controls, and an AudioContext that records instead of playing.
// So the page's own Web Audio graph makes the sound, and a slow machine can't change its timing.
const sampleRate = 32000;

// In seconds. A case may change these before its first note.
const device = {
  startup: 0, // how long it takes to open
  latency: 0, // how long its sound takes to reach the ear
  block: 0.01, // its clock moves on by this much at a time, as a real one does
  frame: 1 / 60,
  isLocked: false, // a browser allows no sound until a key or button goes down, or a finger lifts
  recordingLength: 14,
};

// As in a real browser, the page's clock moves on a little between any two readings.
let now = 100;
performance.now = () => 1000 * (now += 0.00001);

let nextFrameAt = now;
let frameCount = 0;
const frameRequests = new Map();
window.cancelAnimationFrame = (id) => frameRequests.delete(id);
window.requestAnimationFrame = (callback) => {
  frameRequests.set(++frameCount, callback);
  return frameCount;
};

let timerCount = 0;
const timers = new Map();
window.clearTimeout = (id) => timers.delete(id);
window.setTimeout = (callback, delay = 0) => {
  timers.set(++timerCount, { at: now + delay / 1000, callback });
  return timerCount;
};

// Like a phone's, this is suspended until the page resumes it.
let audio = null;
window.AudioContext = class extends OfflineAudioContext {
  startedAt = null;

  constructor() {
    super(1, device.recordingLength * sampleRate, sampleRate);
    if (audio) throw new Error("the page opened a second AudioContext");
    now += device.startup;
    audio = this;
  }

  async resume() {
    if (device.isLocked) await new Promise(() => {});
    this.startedAt ??= now;
  }

  get state() {
    return this.startedAt === null ? "suspended" : "running";
  }

  get currentTime() {
    return Math.floor((now - (this.startedAt ?? now)) / device.block) * device.block;
  }

  get outputLatency() {
    return device.latency;
  }
};

// The recording is rendered afterward, but the page mustn't be able to change what's past.
for (const [name, position] of [["setTargetAtTime", 1], ["setValueAtTime", 1], ["cancelScheduledValues", 0]]) {
  const method = AudioParam.prototype[name];
  AudioParam.prototype[name] = function (...args) {
    if (args[position] >= 0) args[position] = Math.max(args[position], audio.currentTime);
    return method.apply(this, args);
  };
}

// The hall's echo is left out, since it would blur the ends of the notes.
Object.defineProperty(window, "ConvolverNode", {
  value: class extends GainNode {
    constructor(context) {
      super(context, { gain: 0 });
    }
  },
});

// Lets the page finish whatever an event has started.
function settle() {
  const { port1, port2 } = new MessageChannel();
  port2.postMessage(null);
  return new Promise((resolve) => (port1.onmessage = resolve));
}

// A case's times are in seconds from its first step.
let origin = null;

// Unlike a page test's `wait`, this can stop between two frames.
async function until(seconds) {
  origin ??= now;
  await settle();
  for (let next = nextEvent(); next.at <= origin + seconds; next = nextEvent()) {
    now = Math.max(now, next.at);
    timers.delete(next.id);
    next.callback();
    await settle();
  }

  now = Math.max(now, origin + seconds);
}

function nextEvent() {
  const waiting = [...timers].map(([id, timer]) => ({ id, ...timer }));
  return [{ at: nextFrameAt, callback: runFrame }, ...waiting].sort((a, b) => a.at - b.at)[0];
}

function runFrame() {
  nextFrameAt = now + device.frame;
  const callbacks = [...frameRequests.values()];
  frameRequests.clear();
  for (const callback of callbacks) callback(1000 * now);
}

function stallUntil(seconds) {
  nextFrameAt = origin + seconds;
}

function sendKey(type, letter) {
  device.isLocked = false;
  const key = { key: letter, code: `Key${letter.toUpperCase()}`, bubbles: true, cancelable: true };
  document.getElementById("page").dispatchEvent(new KeyboardEvent(type, key));
}

async function play(letter, from, to) {
  await until(from);
  sendKey("keydown", letter);
  await until(to);
  sendKey("keyup", letter);
}

// `pointerType` is "mouse", "touch" or "pen".
async function point(pointerType, name, from, to) {
  const key = document.querySelector(`.key[aria-label="${name}"]`);
  const send = (type) => key.dispatchEvent(new PointerEvent(type, { pointerType, pointerId: 1, bubbles: true }));
  await until(from);
  if (pointerType === "mouse") device.isLocked = false;
  send("pointerdown");
  await until(to);
  device.isLocked = false;
  send("pointerup");
}

function click(label) {
  const controls = [...document.querySelectorAll("button, label")];
  controls.find((control) => control.textContent.trim() === label).click();
}

// Ends the case, and returns the samples that reached the ear from its first step on.
async function recordUntil(seconds) {
  await until(seconds);
  const sound = new Float32Array(Math.round(seconds * sampleRate));
  if (audio?.state !== "running") return sound;
  const delay = Math.round((audio.startedAt - origin + device.latency) * sampleRate);
  const rendered = (await audio.startRendering()).getChannelData(0);
  sound.set(rendered.subarray(0, sound.length - delay), delay);
  return sound;
}
