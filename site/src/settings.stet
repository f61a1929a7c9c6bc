// The choices that change how the night is heard, and never what happens in it.
import json { Json }
import storage
import ./unreadable { set_aside }

data Choices { is_muted: Bool, is_by_ear: Bool, is_unhurried: Bool }
Choices is Json

const key = "edgewise.settings"
const all_off = Choices { is_muted: false, is_by_ear: false, is_unhurried: false }

live saved = storage.slot(key, all_off, shows_notice: false)

pub live is_muted = @saved.value.is_muted
pub live is_by_ear = @saved.value.is_by_ear
pub live is_unhurried = @saved.value.is_unhurried

pub live has_failed = @saved.has_failed
pub live is_unreadable = @saved.is_unreadable

// How fast the game's clock runs.
pub live pace = if @is_unhurried { 0.7 } else { 1.0 }

pub fn toggle_sound() { @saved.change(it => it.is_muted = not it.is_muted) }

// Otherwise the page would go on saying that something is wrong until you changed a setting.
pub fn save_again_if_needed() {
  if not (@has_failed or @is_unreadable) { return }
  choices = @saved.value
  if @is_unreadable { set_aside(key) }
  @saved.read_again()
  @saved.set(choices)
}

pub view Switches() {
  <div class="switches">
    <label>
      <input
        type="checkbox"
        role="switch"
        checked={@is_unhurried}
        on.change={@saved.change(it => it.is_unhurried = checked)}
      />
      "Slower talk"
    </label>
    <label>
      <input
        type="checkbox"
        role="switch"
        checked={@is_by_ear}
        on.change={@saved.change(it => it.is_by_ear = checked)}
      />
      "By ear: hide the pitch"
    </label>
  </div>
}
