// What you're told before you board, and again whenever you pause.
import widgets/dialog
import widgets/shortcuts
import ../commands
import ../game
import ../memory { LastNight }
import ../settings { Switches }
import ./notebook { NotebookButton }
import ./review { TimingButton }
import ./trouble { Trouble }

pub view Welcome() {
  <section class="welcome">
    <Trouble/>
    <div class="pitch">
      <h2>"Four talkers, one quiet passenger, and you."</h2>
      <p>
        "You hold one thought at a time, and it soon goes stale. All you choose is when to say it. "
        "Listen for a voice to "
        <em>"fall"</em>
        ", which means that someone is finishing."
      </p>
    </div>
    <div class="go">
      // Taking a new seat drops the old one, so one press of Space mustn't do that.
      if memory.last_night is some(last) { <WayBack last={last}/> }
      is_first = memory.last_night is none
      <div>
        <button class="large" class.primary={is_first} autofocus={is_first} on.click={game.board()}>
          "Take your seat"
        </button>
        <small>"About six minutes, and best with sound"</small>
      </div>
    </div>
    <Readings/>
    <footer>
      <Switches/>
      <NotebookButton/>
    </footer>
  </section>
}

view WayBack(last: LastNight) {
  live journey = last.seat.journey()
  live station = @journey.train.last_left(@journey.now)

  <div>
    <button
      class="primary large"
      autofocus
      aria-describedby="last-left"
      on.click={game.back_to_your_seat(last)}
    >
      "Back to your seat"
    </button>
    <small id="last-left">
      if @journey.is_over() {
        "You left {@station.title}, and got to Skerry"
      } else {
        "You last left {@station.title}"
      }
    </small>
  </div>
}

view Readings() {
  <dl class="readings">
    <div>
      <dt class="answer">"After a question, it's an answer"</dt>
      <dd>"The asker takes heart and goes on with their story. Left hanging, they may not."</dd>
    </div>
    <div>
      <dt class="change">"After a statement, it changes the subject"</dt>
      <dd>
        "The floor goes to whoever your thought sets off. If they have it already, you've answered them."
      </dd>
    </div>
    <div>
      <dt class="interruption">"Before the fall, it's an interruption"</dt>
      <dd>"The speaker remembers their place, but needs a silence to get back in."</dd>
    </div>
  </dl>
}

pub view PauseDialog() {
  <dialog.Dialog
    class="pause"
    aria-label="Paused"
    on.close={game.ride_on()}
    on.keydown={commands.press(event)}
  >
    <div class="paused">
      <h2>"Held at a signal"</h2>
      <Readings/>
      <shortcuts.Sheet commands={commands.while_riding()}/>
      <Switches/>
      <Trouble/>
      <footer>
        <div>
          <NotebookButton/>
          <TimingButton/>
        </div>
        <div>
          <button on.click={game.board()}>"Start over"</button>
          <button disabled={not game.can_doze} on.click={game.doze(event.time_stamp)}>
            "Doze"
          </button>
          <button class="primary" autofocus on.click={game.ride_on()}>"Ride on"</button>
        </div>
      </footer>
    </div>
  </dialog.Dialog>
}
