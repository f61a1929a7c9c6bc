// The thought that you're holding, or else what came of the last one.
import ../game
import ../rules/caption { as_heard }
import ../rules/cast { Person }
import ../rules/doze { was_awake }
import ../rules/lines { has_story_left }
import ../rules/mind { Held, Spent }
import ../rules/thwarted { was_thwarted }
import ../rules/utterance { Reading }
import ../script/thoughts { thoughts }

pub view ThoughtBar() {
  live held = game.journey.mind.held
  live last: Spent? = game.journey.mind.spent.last()

  // A verdict from before you woke still shows, but outside the status, so that it isn't announced.
  live is_old_news =
    @held is none and @last is some(spent) and game.dozes.any(doze => spent.until <= doze.until)

  <section class="thought-bar" aria-label="Your thought">
    <div class={if @is_old_news { "sr-only" } else { "mind" }} role="status">
      if @held is some(held) {
        <HeldThought held={held} key={held.id}/>
      } else if @last is some(spent) {
        if not @is_old_news { <Verdict spent={spent}/> }
      } else {
        <p class="verdict">"Nothing comes to mind yet. Listen."</p>
      }
    </div>
    if @is_old_news and @last is some(spent) { <div class="mind"><Verdict spent={spent}/></div> }
    <SpeakButton/>
  </section>
}

view HeldThought(held: Held) {
  live thought = thoughts[held.id]

  // It keeps while the train is in a station.
  live freshness = held.freshness(max(game.now, game.journey.train.under_way))

  <div class="thought" class.fading={@freshness < 0.3 and not held.is_ready}>
    <q>{@thought.text}</q>
    <small>
      <Prospect person={@thought.reminds}/>
      if game.journey.presses.is_empty() { " · Speak when you hear a voice fall." }
    </small>
    <div class="freshness" style.width="{(@freshness * 100.0).round_to(1)}%"></div>
  </div>
}

// Whom the thought would hand the floor to, as a change of subject.
view Prospect(person: Person) {
  live is_aboard = person.is_aboard(game.journey.train.leg)

  if @is_aboard { "It might set off " } else { "It would have set off " }
  <b class="voice-{person.name}">{person.mention()}</b>
  if not has_story_left(game.journey.record, person) { ", whose story is told" }
}

// How a thought was taken, and after which words. The review has the thought's own words beside
// this, and tells of the whole night, including what you dozed through.
pub view Verdict(spent: Spent, is_in_review: Bool = false) {
  live remark = game.journey.remark_of(spent.id)
  live needs_advice = was_thwarted(game.journey, spent.id)

  <p class="verdict">
    if @remark is some((reading, heard)) {
      <strong class={tone(reading)}>"{describe(reading)} "</strong>
      <span>
        if is_in_review or was_awake(game.dozes, heard.end) {
          "It followed “{as_heard(heard)}”"
        } else {
          "It followed something that you dozed through."
        }
      </span>
      if @needs_advice {
        <span class="advice">
          " She drew breath, but Mr. Pomfret got in first. "
          "Try when he's cut off, or has finished his story."
        </span>
      }
    } else {
      <strong>
        if spent.ending == :stale { "It went stale. " } else { "The train got in first. " }
      </strong>
      <span>
        if is_in_review {
          "You never said it."
        } else {
          "You never said “{thoughts[spent.id].text}”"
        }
      </span>
    }
  </p>
}

fn describe(reading: Reading) -> Text {
  match reading {
    :answer(person) => "An answer to {person.mention()}."
    :interruption(person) => "An interruption of {person.mention()}."
    :change_of_subject(person) => "A change of subject, toward {person.mention()}."
  }
}

pub fn tone(reading: Reading) -> Literal {
  match reading {
    :answer(_) => "answer"
    :interruption(_) => "interruption"
    :change_of_subject(_) => "change"
  }
}

// It acts as the pointer goes down, since the moment is everything. It's never disabled outright,
// which would take the focus from it.
view SpeakButton() {
  var went_down = false
  live is_ready = game.journey.mind.held?.is_ready == true

  fn go_down(press: PointerEvent) {
    @went_down = true
    game.speak(press.time_stamp)
  }

  // The click that comes of letting go isn't a second press. A key's click has a count of 0.
  fn click(press: PointerEvent) {
    if not @went_down or press.click_count == 0 { game.speak(press.time_stamp) }
    @went_down = false
  }

  <button
    id="speak"
    class="speak"
    autofocus
    aria-label="Speak"
    aria-disabled={not game.journey.can_speak()}
    on.pointerdown={if event.button == 0 { go_down(event) }}
    on.click={click(event)}
  >
    if @is_ready { "Next…" } else { "Speak" }
    <kbd class="wide-only">"Space"</kbd>
  </button>
}
