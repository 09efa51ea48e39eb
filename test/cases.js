// What the page should sound like. It starts with beats of 0.75 s, and voices 3 s apart.
const cases = {
  async "every bird is heard, at its own pitch and when it's due"() {
    click("Metronome");
    await play("f", 0, 0.5);
    await play("h", 0.9, 1.2);
    expectNotes(await recordUntil(11), [
      [60, 0, 0.5], [64, 0.9, 1.2],
      [60, 3, 3.5], [64, 3.9, 4.2],
      [48, 6, 6.5], [52, 6.9, 7.2],
      [72, 9, 9.5], [76, 9.9, 10.2],
    ]);
  },

  async "the metronome is heard on each beat, until a pause"() {
    await play("f", 0, 0.2);
    await until(3.5);
    click("Pause");
    expectClicks(await recordUntil(5), [
      ["strong", 0], ["weak", 0.75], ["weak", 1.5], ["weak", 2.25], ["strong", 3],
    ]);
  },

  async "a pause silences a bird, and cancels the note that it had been sent"() {
    click("Metronome");
    await play("f", 0, 0.4);
    await play("k", 0.6, 0.9);
    await until(3.21);
    click("Pause");
    await until(4.21);
    click("Resume");
    expectNotes(await recordUntil(6), [
      [60, 0, 0.4], [67, 0.6, 0.9],
      [60, 3, 3.21], [60, 4.21, 4.4], [67, 4.6, 4.9],
    ]);
  },

  async "a pause between two frames doesn't make a bird sing a note again"() {
    device.frame = 0.4;
    click("Metronome");
    await play("f", 0, 0.1);
    await until(3.15);
    click("Pause");
    await until(4.15);
    click("Resume");
    expectNotes(await recordUntil(8), [[60, 0, 0.1], [60, 3, 3.1], [48, 7, 7.1]]);
  },

  async "a note that's taken back stops at once, whether she or a bird is singing it"() {
    click("Metronome");
    await play("f", 0, 0.4);
    await play("k", 0.6, 1.2);
    await until(1.5);
    sendKey("keydown", "h");
    await until(1.9);
    click("Take back");
    await until(2.4);
    sendKey("keyup", "h");
    await until(3.9);
    click("Take back");
    expectNotes(await recordUntil(11), [
      [60, 0, 0.4], [67, 0.6, 1.2], [64, 1.5, 1.9],
      [60, 3, 3.4], [67, 3.6, 3.9],
      [48, 6, 6.4], [72, 9, 9.4],
    ]);
  },

  async "taking a note back doesn't break a bird's note that stays"() {
    click("Metronome");
    await play("f", 0, 1);
    await play("k", 1.5, 2);
    await until(3.5);
    click("Take back");
    expectNotes(await recordUntil(5.5), [[60, 0, 1], [67, 1.5, 2], [60, 3, 4]]);
  },

  async "the first note is on the beat, though the speaker is slow to start"() {
    device.startup = 0.15;
    await play("f", 0, 0.65);
    const sound = await recordUntil(4);
    expectNotes(sound, [[60, 0.15, 0.65], [60, 3.15, 3.65]]);
    expectClicks(sound, [
      ["strong", 0.15], ["weak", 0.9], ["weak", 1.65], ["weak", 2.4], ["strong", 3.15], ["weak", 3.9],
    ]);
  },

  async "through wireless headphones, only the player's own note is late"() {
    device.latency = 0.2;
    click("Metronome");
    await play("f", 0, 0.5);
    expectNotes(await recordUntil(7), [[60, 0.2, 0.7], [60, 3, 3.5], [48, 6, 6.5]]);
  },

  async "a bird sings every note of a tune that's played with no gaps"() {
    click("Metronome");
    const pitches = [60, 62, 64, 65, 67, 69];
    for (const [i, letter] of [..."fghjkl"].entries()) {
      await until(0.31 * i);
      sendKey("keydown", letter);
    }

    await until(0.31 * 6);
    sendKey("keyup", "l");
    const tune = (from, shift) => pitches.map((pitch, i) => [pitch + shift, from + 0.31 * i, from + 0.31 * (i + 1)]);
    expectNotes(await recordUntil(12), [...tune(0, 0), ...tune(3, 0), ...tune(6, -12), ...tune(9, 12)]);
  },

  async "the briefest tap that takes over from the example leaves no note droning"() {
    click("Metronome");
    await until(0);
    click("Hear an example");
    await play("k", 0.8, 0.8);
    expectNotes(await recordUntil(3), [[60, 0, 0.44], [62, 0.5, 0.8], [67, 0.8, 0.86]]);
  },

  async "a tap on a trackpad is heard, though its button is down for no time"() {
    click("Metronome");
    await point("mouse", "sol", 0, 0);
    expectNotes(await recordUntil(4), [[67, 0, 0.06], [67, 3, 3.06]]);
  },

  async "the first touch is heard once the finger lifts, and the round starts with it"() {
    device.isLocked = true;
    await point("touch", "sol", 0, 0.6);
    await point("touch", "do", 1.5, 2);
    const sound = await recordUntil(3);
    expectNotes(sound, [[67, 0.6, 0.9], [60, 1.5, 2]]);
    expectClicks(sound, [["strong", 0.6], ["weak", 1.35], ["weak", 2.1], ["weak", 2.85]]);
  },

  async "through wireless headphones, Listen doesn't swallow the first note"() {
    device.latency = 0.2;
    location.hash = "round=80-1-0-8-16-0_8-0-60_6-8-6-6-4";
    while (!document.querySelector(".phrase")) await settle();
    await until(0);
    click("Listen");
    expectNotes(await recordUntil(1.5), [[67, 0.2, 0.39], [67, 0.95, 1.14]]);
  },

  async "a stall makes the round late, but skips and hurries no note"() {
    click("Metronome");
    await play("f", 0, 0.4);
    await play("k", 0.6, 0.9);

    // Sounds have been sent three quarters of a beat ahead, so this stall loses two seconds.
    await until(2);
    stallUntil(4.56);
    expectNotes(await recordUntil(7), [[60, 0, 0.4], [67, 0.6, 0.9], [60, 5, 5.4], [67, 5.6, 5.9]]);
  },

  async "a key that's down when the window loses the focus is let go"() {
    click("Metronome");
    await until(0);
    sendKey("keydown", "f");
    await until(0.5);
    dispatchEvent(new Event("blur"));
    expectNotes(await recordUntil(5), [[60, 0, 0.5], [60, 3, 3.5]]);
  },

  // This is here since a page test can't read a style.
  async "the keys are painted as the help's legend says"() {
    await play("f", 0, 0.5);

    // The help pauses the round, so it's opened when a key would count on Jay's first beat.
    await until(3);
    click("How it works");
    await until(3.1);
    const paints = ["sweet", "tense", "harsh"].map((color) => {
      const key = document.querySelector(`.key[data-color=${color}]`);
      key.style.transition = "none";
      return [key, document.querySelector(`.legend .${color}`)].map((it) => getComputedStyle(it).backgroundColor);
    });

    const areDistinct = new Set(paints.flat()).size === 3;
    if (!areDistinct || paints.some(([key, legend]) => key !== legend)) throw new Error(paints.join("; "));
  },
};

// However a key is played, and however briefly, she hears it, and then hears Jay sing just that.
for (const way of ["keyboard", "mouse", "touch", "pen"]) {
  for (const held of [0, 0.02, 0.4]) {
    cases[`a first and a second note are heard and followed, by ${way} for ${held} s`] = async () => {
      device.isLocked = true;
      click("Metronome");
      for (const [letter, name, at] of [["k", "sol", 0], ["h", "mi", 1.5]]) {
        await (way === "keyboard" ? play(letter, at, at + held) : point(way, name, at, at + held));
      }

      const length = Math.max(held, 0.06);
      const first = way === "touch" || way === "pen" ? [67, held, held + 0.3] : [67, 0, length];
      const played = [first, [64, 1.5, 1.5 + length]];
      const followed = played.map(([pitch, start, end]) => [pitch, start + 3, end + 3]);
      expectNotes(await recordUntil(5.5), [...played, ...followed]);
    };
  }
}

// Whatever the page plays from the start is heard whole, however long it takes to reach the ear.
for (const latency of [0, 0.1, 0.25]) {
  cases[`the example is heard from its start, with a delay of ${latency} s`] = async () => {
    device.latency = latency;
    click("Metronome");
    await until(0);
    click("Hear an example");
    const wanted = [60, 62].map((pitch, i) => [pitch, latency + 0.5 * i, latency + 0.5 * i + 0.44]);
    expectNotes(await recordUntil(latency + 1), wanted);
  };
}

// Each case has a fresh page, and reports to live_sound.py in the address of the next.
localStorage.clear();
sessionStorage.clear();
const errors = [];
addEventListener("error", (event) => errors.push(event.message));
addEventListener("unhandledrejection", (event) => errors.push(event.reason));
addEventListener("load", async () => {
  const number = Number(new URLSearchParams(location.search).get("case"));
  const [title, run] = Object.entries(cases)[number];
  while (!document.getElementById("page")) await settle();
  await run().catch((error) => errors.push(error));

  const isLast = number === Object.keys(cases).length - 1;
  const report = JSON.stringify({ title, failure: errors.join("\n"), isLast });
  location.href = `?${new URLSearchParams(isLast ? { report } : { report, case: number + 1 })}`;
});
