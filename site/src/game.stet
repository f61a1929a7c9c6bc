// The page's state: the journey, and the clock that drives it.
import ./rules/journey { Journey }
import ./rules/melody { Melody }
import ./rules/mind { Spent }
import ./rules/utterance { Utterance }
import ./settings
import ./sound/loudspeaker { Loudspeaker }

pub type Phase = boarding | riding | paused | arrived

// A page that stalls for longer than this loses the time, so that you don't miss a phrase.
const longest_frame = 250.0

// Going back to a thought gives you this long to find your bearings.
const run_up = 2500

pub var phase = Phase.boarding
pub var journey = Journey()

pub live now = @journey.now
pub live speaking: Utterance? = @journey.speaking()
pub live melody: Melody? = @speaking.map(said => Melody(said))

pub fn board() {
  @journey = Journey()
  ride_on()
}

// Puts the night back to just before you had this thought.
pub fn go_back_to(thought: Spent) {
  @journey = @journey.rewound_to(thought.since - run_up)
  ride_on()
}

pub fn ride_on() {
  Loudspeaker.switch_on()
  Loudspeaker.hush()
  Loudspeaker.set_muted(settings.is_muted)
  @phase = :riding
}

pub fn pause() {
  if @phase == :riding { @phase = :paused }
}

pub fn speak() {
  if @phase == :riding { @journey.speak() }
}

task ride {
  run while @phase == :riding

  var time = F64(@journey.now), last_frame = await Window.next_frame()
  while not @journey.is_over() {
    frame = await Window.next_frame()
    time += min(frame - last_frame, longest_frame) * settings.pace
    last_frame = frame
    @journey.advance_to(time.to_int() else panic("a frame's time is finite"))
  }

  @phase = :arrived
}

// A hidden tab gets no frames, so the talk would stop while the rails played on.
task pause_when_hidden {
  run while @phase == :riding

  while Window.is_visible() { await Window.wait_for(["visibilitychange"]) }
  @phase = :paused
}
