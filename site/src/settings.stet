// The choices that change how the night is heard, and never what happens in it.

pub var is_muted = false
pub var is_by_ear = false
pub var is_unhurried = false

// How fast the game's clock runs.
pub live pace = if @is_unhurried { 0.7 } else { 1.0 }

pub fn toggle_sound() { @is_muted = not @is_muted }

pub view Switches() {
  <div class="switches">
    <label>
      <input type="checkbox" role="switch" checked={edit @is_unhurried}/>
      "Slower talk"
    </label>
    <label>
      <input type="checkbox" role="switch" checked={edit @is_by_ear}/>
      "By ear: hide the pitch"
    </label>
  </div>
}
