// Two ways to look back over the night so far: by your own timing, or word for word.
import icons { Icon }
import ../game
import ../rules/caption { as_heard }
import ../rules/cast { Person }
import ../rules/route
import ../rules/utterance { Utterance }
import ../script/thoughts { thoughts }
import ./overlay { Overlay }
import ./thought { Verdict, tone }

pub view TimingButton() {
  var is_open = false

  <button on.click={@is_open = true}>"Your timing"</button>
  if @is_open {
    <Overlay title="Your timing so far" on.close={@is_open = false}><Timing/></Overlay>
  }
}

pub view Timing() {
  <Score/>
  if game.journey.mind.spent.is_empty() {
    <p class="none-yet">
      "Once a thought has been said or gone stale, you can try it again from here."
    </p>
  }
  <ol class="moments">
    for spent in game.journey.mind.spent key spent.id {
      <li>
        <q class.unsaid={spent.ending != :said}>{thoughts[spent.id].text}</q>
        <Verdict spent={spent} is_in_review={true}/>
        <button aria-label="Try again: {thoughts[spent.id].text}" on.click={game.try_again(spent)}>
          <Icon name={icons.rotate_ccw}/>
          "Try again"
        </button>
      </li>
    }
  </ol>
}

// Who spoke when, with a stave for each person.
view Score() {
  <figure class="score">
    for person in Person.all {
      <div class="stave voice-{person.name}">
        <b>{person.title}</b>
        <svg viewBox="0 0 {game.now} 10" preserveAspectRatio="none" aria-hidden={true}>
          for at, said in game.journey.record.said key at {
            if said.speaker() != person { continue }
            <rect class={kind(said)} x={said.start} width={said.end - said.start} height="10"/>
          }
        </svg>
      </div>
    }
    <figcaption>
      "Stories are bright, and other talk is faint. Yours are "
      <span class="answer">"answers"</span>
      ", "
      <span class="change">"changes of subject"</span>
      " and "
      <span class="interruption">"interruptions"</span>
      "."
    </figcaption>
  </figure>
}

fn kind(said: Utterance) -> Literal {
  match said.line.part {
    :story(_) => "telling"
    :remark(_, reading) => tone(reading)
    else => "chatter"
  }
}

pub view EveryWord() {
  live all = game.journey.record.said

  <div class="every-word">
    for at, said in @all key at {
      is_new_leg = at == 0 or @all[at - 1].leg != said.leg
      if is_new_leg {
        <h3>"{route.origin(said.leg).time}, leaving {route.origin(said.leg).title}"</h3>
      }
      <p class="voice-{said.speaker().name}" class.chatter={said.line.part is :small_talk(_)}>
        <b>
          if is_new_leg or @all[at - 1].speaker() != said.speaker() { "{said.speaker().title}" }
        </b>
        <span>{as_heard(said)}</span>
      </p>
    }
  </div>
}
