// Keeps the sound in step with the game.
import ./game
import ./rules/outcome { fate }
import ./settings
import ./sound/loudspeaker { Loudspeaker }

live is_riding = game.phase == :riding
live speed = if @is_riding { game.journey.train.speed(game.now).round_to(2) } else { 0.0 }
live is_standing = @is_riding and @speed == 0.0 and game.now > 1000

// A new utterance takes the place of the old, which is how one is heard to be cut off. Another tab
// may change the pace in the middle of one.
task voices {
  restart on game.speaking, game.phase, settings.pace

  if game.phase == :paused { return Loudspeaker.hush() }
  said = game.speaking else return
  Loudspeaker.say(said, game.now - said.start, settings.pace)
}

task wheels {
  restart on @speed

  Loudspeaker.roll(@speed)
}

task chime {
  run while @is_standing

  Loudspeaker.play(:chime)
}

// You only get to hear the tune if she has told you about it.
task lullaby {
  run while game.phase == :arrived

  await sleep(1s)
  if fate(game.journey.record, :quiet) == :finished { Loudspeaker.play(:lullaby) }
}

task volume {
  restart on settings.is_muted

  Loudspeaker.set_muted(settings.is_muted)
}
