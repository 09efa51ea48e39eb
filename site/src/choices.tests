import test_tabs { BrowserTab, css, in_row, wait }
import ./ear { SilentSpeaker, heard }
import ./player { beat, choose, colors, open_page, play, settings, setup_controls, varied_setup }
import ./speaker { Speaker }

with test_tabs, Speaker = SilentSpeaker {}

test "the followers sing as they were set up to" {
  tab = open_page()
  tab.type("Tempo", "120")
  tab.type("Voices enter", "3")
  tab.type("Scale", "Minor")
  tab.type("Jay's pitch", "A fifth higher")
  tab.click(in_row("Martin", "Upside down"))
  tab.type("Finch's pitch", "A third lower")
  expect tab.texts(css(".amount"))
    == ["120 a minute", "3 beats apart", "3 beats behind", "6 beats behind", "9 beats behind"]

  // Re becomes le, a low fa and a low te.
  play(tab, "g")
  wait(6s)
  expect heard(:jay) == ["68 at 1.50", "stop at 2.00"]
  expect heard(:martin) == ["53 at 3.00", "stop at 3.50"]
  expect heard(:finch) == ["58 at 4.50", "stop at 5.00"]
}

test "a change in mid-round recolors the keys at once, and changes what's sung" {
  tab = open_page()
  play(tab, "f")
  wait(beat * 2 + beat / 2)
  expect colors(tab) == "sweet tense sweet sweet sweet sweet harsh"
  tab.type("Jay's pitch", "A fourth higher")
  expect colors(tab) == "sweet sweet harsh sweet tense sweet harsh"

  // The do had been sent already, so a hush has to cancel it.
  expect heard(:jay) == ["65 at 3.00"]
}

test "a change of tempo carries on from the same beat" {
  tab = open_page()
  play(tab, "f g")
  tab.type("Tempo", "160")
  wait(1s)
  expect heard(:jay)[..2] == ["60 at 2.25", "stop at 2.50"]
}

test "the metronome stresses each entry's beat, and can be turned off" {
  tab = open_page()
  tab.type("Voices enter", "3")
  play(tab, "f g h")
  tab.click("Metronome")
  wait(beat * 4)
  clicks = Speaker.click.calls
  expect clicks.map(call => call.args.is_strong) == [true, false, false, true]
  expect (clicks[3].args.at - clicks[0].args.at).to_fixed(2) == "2.25"
}

test "the setup is remembered" {
  tab = open_page()
  tab.type("Voices enter", "1")
  tab.click(in_row("Finch", "Upside down"))
  tab.reload()
  expect tab.is_visible("1 beat apart") and tab.is_checked(in_row("Finch", "Upside down"))
}

test "the metronome stays off after a reload" {
  tab = open_page()
  expect tab.is_checked("Metronome")
  tab.click("Metronome")
  tab.reload()
  expect not tab.is_checked("Metronome")
}

// Changes one control, which is numbered as in `setup_controls`.
fn change_control(tab: BrowserTab, control: Int) {
  target = setup_controls()[control]
  match control {
    0 => tab.type(target, "50")
    1 => tab.type(target, "6")
    2 => tab.type(target, "Minor")
    4 | 6 | 8 => tab.type(target, "A fourth lower")
    else => tab.click(target)
  }
}

type Elsewhere = in_the_example | in_an_older_tab

test "a control changes only its own part of the remembered setup, whatever the page was showing" {
  set_time_limit(120s)
  control = each(0..setup_controls().size)
  other_tab = open_page()
  tab = open_page()
  choose(tab, varied_setup(2))
  var wanted = settings(tab)
  if each(Elsewhere.in_the_example, :in_an_older_tab) == :in_the_example {
    other_tab.click("Hear an example")
  }

  change_control(other_tab, control)
  wanted[control] = settings(other_tab)[control]
  expect settings(open_page()) == wanted
}
