// A page test ends every wait with a frame, so it can't press a key between two frames. These run
// the game with no page instead, and give it each frame themselves.
import page { FakeStorage }
import runs
import ui_model
import ./driver { Silent }
import ./rules/journey { Journey, replay }

with Loudspeaker = Silent {}, Storage = FakeStorage()

type Key = speak | doze

// Rides with no frame after `last_frame`, and gives the journey as a later press leaves it.
fn press_in_a_stall(key: Key, last_frame: Int, pressed_at: Int) -> Journey {
  ui_model.run(() => {
    // It's all one turn, which ends paused, so no task gets to ask the browser for a frame.
    _ = runs.start(() => {
      board()
      for frame in 0..=last_frame by 100 { catch_up(F64(frame)) }
      match key {
        :speak => speak(F64(pressed_at))
        :doze => doze(F64(pressed_at))
      }

      pause()
    })

    @journey
  })
}

// Mr. Pomfret's voice has been playing since 9.0 seconds, and falls from 10.8 to 11.7.
test "a press between two late frames is taken by what the voice was doing just then" {
  press = 9200 + 200 * each(0..13)
  expect press_in_a_stall(:speak, 9100, press) == replay([press], press)
}

// The brakes go on for Brack at 54.743.
test "a doze between two frames takes you no further if the brakes have gone on since the first" {
  (press, wakes_at) = each((54_720, 54_743), (54_800, 54_800))
  expect press_in_a_stall(:doze, 54_700, press).now == wakes_at
}
