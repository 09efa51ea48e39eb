// What the browser remembers between visits.
import storage
import ./setup { Setup }

live setup_slot = storage.slot("setup", Setup {}, shows_notice: false)
live metronome_slot = storage.slot("metronome", true, shows_notice: false)

pub live last_setup = @setup_slot.value
pub live has_metronome = @metronome_slot.value

pub fn remember(chosen: Setup) { @setup_slot.set(chosen) }
pub fn set_metronome(is_on: Bool) { @metronome_slot.set(is_on) }
