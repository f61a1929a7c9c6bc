// What you're told when the browser won't save, or what it saved can't be read.
import icons { Icon }
import ../memory
import ../settings

pub live cannot_save = memory.has_failed or settings.has_failed
live cannot_read = memory.is_unreadable or settings.is_unreadable

// It takes the title's place, since the ride has no room for another line.
pub view UnsavedFlag() {
  <p class="unsaved" role="alert"><Icon name={icons.triangle_alert}/>"Can't save"</p>
}

pub view Trouble() {
  if @cannot_read {
    <p class="trouble" role="alert">
      "Something that was saved in this browser couldn't be read, so that part starts afresh."
    </p>
  }
  if @cannot_save {
    <p class="trouble">
      "This browser can't save just now. You can still ride, and the notebook works until you "
      "reload or close this tab."
    </p>
  }
}
