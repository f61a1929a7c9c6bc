// The page's state: the journey, and the clock that drives it.
import ./rules/journey { Journey }
import ./rules/melody { Melody }
import ./rules/utterance { Utterance }
import ./settings
import ./sound/loudspeaker { Loudspeaker }

pub type Phase = boarding | riding | paused | arrived

// A page that stalls for longer than this loses the time, so that you don't miss a phrase.
const longest_frame = 250.0

pub var phase = Phase.boarding
pub var journey = Journey()

pub live now = @journey.now
pub live speaking: Utterance? = @journey.speaking()
pub live melody: Melody? = @speaking.map(said => Melody(said))

pub fn board() {
  @journey = Journey()
  ride_on()
}

pub fn ride_on() {
  Loudspeaker.switch_on()
  Loudspeaker.hush()
  Loudspeaker.set_muted(settings.is_muted)
  @phase = :riding
}

pub fn pause() {
  if @phase == :riding { @phase = :paused }
}

pub fn speak() {
  if @phase == :riding { @journey.speak() }
}

task ride {
  run while @phase == :riding

  var time = F64(@journey.now), last_frame = await Window.next_frame()
  while not @journey.is_over() {
    frame = await Window.next_frame()
    time += min(frame - last_frame, longest_frame) * settings.pace
    last_frame = frame
    @journey.advance_to(time.to_int() else panic("a frame's time is finite"))
  }

  @phase = :arrived
}

// A hidden tab gets no frames, so the talk would stop while the rails played on.
task pause_when_hidden {
  run while @phase == :riding

  while Window.is_visible() { await Window.wait_for(["visibilitychange"]) }
  @phase = :paused
}
