// The keyboard's shortcuts.
import widgets/shortcuts { Command, Listener }
import ./game
import ./settings

pub type Action = speak | pause | ride_on | doze | mute

const doze = Command { id: Action.doze, label: "Doze until the next station", keys: "d" }
const mute = Command { id: Action.mute, label: "Turn the sound off or on", keys: "m" }

pub fn while_riding() -> List<Command<Action>> {
  [
    Command { id: Action.speak, label: "Speak", keys: "space" },
    Command { id: Action.pause, label: "Pause", keys: "p" },
    doze,
    mute,
  ]
}

fn available(phase: game.Phase) -> List<Command<Action>> {
  match phase {
    :riding => while_riding()
    :paused => [Command { id: Action.ride_on, label: "Ride on", keys: "p" }, doze, mute]
    :boarding | :arrived => [mute]
  }
}

var listener = Listener()

// Space speaks as it goes down, wherever the focus is. A button would wait for it to come up.
pub fn press(event: KeyEvent) { obey(event, available(game.phase)) }

// The night stays paused for as long as the notebook or your timing is open.
pub fn press_while_reading(event: KeyEvent) { obey(event, [mute]) }

fn obey(event: KeyEvent, commands: [Command<Action>]) {
  chosen = @listener.press(event, commands) else return
  if event.repeat { return }
  match chosen {
    :speak => game.speak(event.time_stamp)
    :pause => game.pause()
    :ride_on => game.ride_on()
    :doze => game.doze(event.time_stamp)
    :mute => settings.toggle_sound()
  }
}
