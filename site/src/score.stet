// The round as a picture: time runs from left to right, and each voice's bird perches on its note.
// Across, the drawing's units are ticks. Down, they're hundredths of its height.
import ./beats { leeway }
import ./bird { Bird }
import ./clash { Clash, clashes }
import ./example
import ./framing
import ./melody { ticks_per_beat }
import ./pitch { Step, degree, is_in_home_chord }
import ./session
import ./setup { Voice }

live round = if session.phase == :ready {
  example.preview(session.setup)
} else {
  session.performance.round
}

live frame = if session.phase == :finished {
  framing.whole(session.setup, session.now)
} else {
  framing.around(session.setup, session.now)
}

// The beats in view change far less often than the frame does.
live first_beat = @frame.from.floor_div(ticks_per_beat)
live last_beat = @frame.to.floor_div(ticks_per_beat)

// The preview is no part of the round, so it gets no marks.
live played = session.performance.round
live marked = clashes(@played, @first_beat - 1, @last_beat + 2)

pub view Score() {
  <div class="sky {session.phase.name}" role="img" aria-label="The notes of all four voices">
    <Hills/>
    <div class="staff">
      <Wires/>
      <svg
        class="notes"
        viewBox="{@frame.from} 0 {@frame.to - @frame.from} 100"
        preserveAspectRatio="none"
      >
        if session.phase != :finished { <Beats/> }
        <Highlights/>
        for clash in @marked key clash.from { <Mark clash={clash}/> }
        for voice in Voice.all.reversed() { <Part voice={voice}/> }
      </svg>
      <Birds/>
    </div>
  </div>
}

view Hills() {
  <svg class="hills" viewBox="0 0 100 10" preserveAspectRatio="none">
    <path d="M0 5Q12 0 26 5T52 4T80 4Q90 1 100 3V10H0z"/>
    <path d="M0 8Q18 4 36 7T70 7T100 7V10H0z"/>
  </svg>
}

// There's a wire for each note of the home chord.
view Wires() {
  for step in @frame.lowest..=@frame.highest {
    if not is_in_home_chord(step) { continue }
    <div class="wire" class.home={degree(step) == 0} style.top="{@frame.percent_down(step)}%">
      <span>{session.setup.scale.syllable(step)}</span>
    </div>
  }
}

view Beats() {
  for beat in max(0, @frame.from / ticks_per_beat)..=@frame.to / ticks_per_beat {
    x = beat * ticks_per_beat
    <line
      class="beat"
      class.strong={beat % session.setup.gap == 0}
      x1={x}
      x2={x}
      y1="-50"
      y2="150"
    />
  }

  <line class="now" x1={session.now} x2={session.now} y1="-50" y2="150"/>
}

view Highlights() {
  if session.ending is some(ending) {
    chord = ending.last_beat() * ticks_per_beat
    <rect class="closing" x={ending.start()} width={chord - ending.start()} y="-50" height="200"/>
    <rect class="chord" x={chord} width={ending.close() - chord} y="-50" height="200"/>
  } else if session.phase != :ready {
    coming = session.advised_beat * ticks_per_beat
    <rect class="coming" x={coming} width={ticks_per_beat} y="-50" height="200"/>
  }
}

view Mark(clash: Clash) {
  (from, to) = (clash.from * ticks_per_beat, clash.to * ticks_per_beat)

  <g class="clash">
    <rect class="band" x={from} width={to - from} y="-50" height="200"/>
    <path class="bolt" d={@frame.bolt(clash)}/>
    for i, sung in clash.notes key i {
      // A note that's held beyond the clash is ringed only where it clashes.
      (start, end) = (max(sung.note.start, from - leeway), min(sung.note.end, to))
      y = @frame.percent_down(sung.note.step)
      <g class="nudged {sung.voice.name}">
        <line class="ring" x1={start} x2={end} y1={y} y2={y}/>
        <line class="gap" x1={start} x2={end} y1={y} y2={y}/>
      </g>
    }
  </g>
}

view Part(voice: Voice) {
  live notes = @round.part(voice).filter(note => @frame.shows(note))

  <g class="part {voice.name}">
    <path class="slurs" d={@frame.slurs(@notes)}/>
    for note in @notes key note.start {
      y = @frame.percent_down(note.step)
      <line
        class="note"
        class.sung={note.end < session.now}
        class.sounding={note.start <= session.now <= note.end}
        x1={note.start}
        x2={note.end}
        y1={y}
        y2={y}
      />
    }
  </g>
}

// A bird stays on its latest note through a rest, and waits on its own do before its first.
fn perch_step(voice: Voice) -> Step {
  latest = @round.part(voice).last_where(note => note.start <= session.now)
  latest?.step else session.setup.transform(voice).apply(0)
}

view Birds() {
  live steps = Voice.all.map(voice => perch_step(voice))
  live places = framing.queue_places(@steps)

  for i, voice in Voice.all key i {
    <Perch voice={voice} step={@steps[i]} place={@places[i]}/>
  }
}

view Perch(voice: Voice, step: Step, place: Int) {
  <div
    class="perch {voice.name}"
    class.hanging={session.setup.transform(voice).is_upside_down}
    style.left="{@frame.percent_across(session.now)}%"
    style.top="{@frame.percent_down(step)}%"
    style.translate="{-60 - 75 * place}% -105%"
  >
    <Bird
      is_singing={session.phase == :playing and session.performance.singing(voice) is not none}
    />
  </div>
}
