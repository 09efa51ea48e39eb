// What the browser remembers between visits.
import storage
import ./setup { Choice, Setup }

live setup_slot = storage.slot("setup", Setup {}, shows_notice: false)
live metronome_slot = storage.slot("metronome", true, shows_notice: false)

pub live last_setup = @setup_slot.value
pub live has_metronome = @metronome_slot.value

// The rest of the setup that's on the page may be the example's, or older than another tab's.
pub fn remember(choice: Choice) {
  @setup_slot.change(setup => setup = setup.with_choice(choice))
}

pub fn set_metronome(is_on: Bool) { @metronome_slot.set(is_on) }
