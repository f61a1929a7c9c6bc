import ./game
import ./sound/loudspeaker { Loudspeaker, WebAudio }
import ./soundtrack
import ./views/captions { Captions }
import ./views/compartment { Compartment }
import ./views/name_tags { NameTags }
import ./views/pitch_line { PitchLine }
import ./views/route_line { RouteLine }
import ./views/thought { ThoughtBar }

with Loudspeaker = WebAudio {}

// Space speaks as it goes down, wherever the focus is. A button would wait for it to come up.
fn press(event: KeyEvent) {
  if event.key != " " or game.phase != :riding { return }
  event.prevent_default()
  if not event.repeat { game.speak() }
}

view Page() {
  <div class="page dark" on.keydown={press(event)}>
    <header class="top"><h1>"A Word In Edgewise"</h1><RouteLine/></header>
    <main>
      <Compartment/>
      <NameTags/>
      if game.phase == :riding {
        <Captions/>
        <PitchLine/>
        <ThoughtBar/>
      } else {
        <button class="primary" autofocus on.click={game.board()}>"Take your seat"</button>
      }
    </main>
  </div>
}
