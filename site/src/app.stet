// A night train, four talkers, and one thing to say.
import icons { Icon }
import site
import widgets/dialog
import widgets/tooltips { Tooltips }
import ./commands
import ./game
import ./memory
import ./settings
import ./sound/loudspeaker { Loudspeaker, WebAudio }
import ./soundtrack
import ./views/captions { Captions, ScreenReaderLog }
import ./views/compartment { Compartment }
import ./views/ending { Ending }
import ./views/name_tags { NameTags }
import ./views/pitch_line { PitchLine }
import ./views/route_line { RouteLine }
import ./views/thought { ThoughtBar }
import ./views/trouble { UnsavedFlag }
import ./views/welcome { PauseDialog, Welcome }

const config = site.Config { base: "./" }

with Loudspeaker = WebAudio {}

// Nothing is forgotten without a yes.
claim before memory.forget_everything() { dialog.confirm returned true }

view Page() {
  <div
    class="page dark"
    class.riding={game.phase is :riding | :paused}
    class.arrived={game.phase == :arrived}
    on.keydown={commands.press(event)}
  >
    <TopBar/>
    <main>
      <ScreenReaderLog/>
      <Compartment/>
      match game.phase {
        :boarding => <Welcome/>
        :riding | :paused => <Conversation/>
        :arrived => <Ending/>
      }
    </main>
    if game.phase == :paused { <PauseDialog/> }
    <dialog.ConfirmDialog/>
    <Tooltips/>
  </div>
}

view Conversation() {
  <NameTags/>
  <Captions/>
  if not settings.is_by_ear { <PitchLine/> }
  <ThoughtBar/>
}

view TopBar() {
  live sound_label = if settings.is_muted { "Turn the sound on" } else { "Turn the sound off" }

  <header class="top">
    <h1 class.sr-only={trouble.cannot_save}>"A Word In Edgewise"</h1>
    if trouble.cannot_save { <UnsavedFlag/> }
    <RouteLine/>
    <div class="tools">
      <button
        class="icon ghost"
        aria-label={@sound_label}
        data-tip={@sound_label}
        data-tip-keys="M"
        on.click={settings.toggle_sound()}
      >
        <Icon name={if settings.is_muted { icons.volume_x } else { icons.volume_2 }}/>
      </button>
      <button
        class="icon ghost"
        aria-label="Pause"
        data-tip="Pause"
        data-tip-keys="P"
        disabled={game.phase is :boarding | :arrived}
        on.click={game.pause()}
      >
        <Icon name={icons.pause}/>
      </button>
    </div>
  </header>
}
