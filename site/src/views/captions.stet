// What's being said, with the phrase before it for those who read more slowly.
import ../game
import ../rules/caption { announcement, as_heard, words_spoken }
import ../rules/melody { Melody }
import ../rules/read_out { read_out }
import ../rules/utterance { Utterance }
import ../settings

pub view Captions() {
  live count = game.journey.record.said.size
  live is_in_station = game.journey.train.is_in_station(game.now)
  live is_silent = game.speaking is none and not @is_in_station

  // In a silence, the last phrase stays where it was.
  live current: Utterance? = if @is_silent {
    game.journey.record.said.last()
  } else {
    game.speaking
  }

  live before: Utterance? = game.journey.record.said.get(@count - (if @is_silent { 2 } else { 1 }))

  <section class="captions" aria-label="Captions">
    <p class="before">
      if @before is some(said) {
        <span class="who voice-{said.speaker().name}">{said.speaker().title}</span>
        <span class="words">{as_heard(said)}</span>
      }
    </p>
    <p class="current">
      if @is_in_station {
        <span class="announcement">{announcement(game.journey.train)}</span>
      } else if @current is some(said) {
        <Caption said={said} key={said.start}/>
      }
    </p>
  </section>
}

// It's on the page before you board, since a screen reader skips what a log has when it appears.
pub view ScreenReaderLog() {
  live text = if game.phase is :riding | :paused { read_out(game.journey) } else { "" }

  <p class="sr-only" role="log">{@text}</p>
}

view Caption(said: Utterance) {
  live melody = Melody(said)
  live shows_pitch = not settings.is_by_ear

  <span class="who voice-{said.speaker().name}">{said.speaker().title}</span>
  <span class="words" class.long={said.text().size > 60}>
    for position, word in words_spoken(said, @melody, game.now) key position {
      drop = if @shows_pitch { word.drop } else { 0.0 }
      <span
        class="word"
        class.falling={@shows_pitch and word.is_falling}
        style.top="{(drop * 0.05).round_to(2)}em"
      >
        "{word.text} "
      </span>
    }
  </span>
}
