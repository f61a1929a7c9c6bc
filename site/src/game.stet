// The page's state: the journey, and the clock that drives it.
import ./memory { LastNight }
import ./rules/cast { Person }
import ./rules/melody { Melody }
import ./rules/mind { Spent }
import ./rules/night { Night }
import ./rules/seat { Seat, start_of_night }
import ./rules/utterance { Utterance }
import ./settings
import ./sound/loudspeaker { Loudspeaker }

pub type Phase = boarding | riding | paused | arrived

// A page that stalls for longer than this loses the time, so that you don't miss a phrase. But a
// voice plays on through a stall, so the night keeps up with it to the end of its phrase.
const longest_frame = 250.0

// A reload loses no more of the night than this, which is under a second at either pace.
const keep_every = 500

// What's drawn behind the welcome. It's never ridden, so its date doesn't matter.
const no_night = Night(start_of_night, 0)

pub var phase = Phase.boarding
var night = no_night

// The journey's time with its fraction, and when the browser's clock was last read for it.
var exact_time = 0.0
var read_at: F64? = none

pub live journey = @night.journey
pub live dozes = @night.dozes
pub live now = @journey.now
pub live speaking: Utterance? = @journey.speaking()
pub live melody: Melody? = @speaking.map(said => Melody(said))
pub live can_doze = @phase is :riding | :paused and @journey.train.arrival is none

pub fn board() { ride_from(start_of_night, memory.date_of_a_new_night()) }

pub fn try_again(thought: Spent) { ride_from(@night.seat_before(thought), @night.notebook_date) }

pub fn back_to_your_seat(last: LastNight) { ride_from(last.seat, last.notebook_date) }

pub fn pick_up(person: Person) {
  seat = memory.notebook.way_back(person) else return
  ride_from(seat, memory.notebook.date())
}

fn ride_from(seat: Seat, notebook_date: Int) {
  @night = Night(seat, notebook_date)
  ride_on()
}

pub fn ride_on() {
  Loudspeaker.switch_on()
  Loudspeaker.hush()
  Loudspeaker.set_muted(settings.is_muted)
  @exact_time = F64(@night.journey.now)
  @read_at = none
  @phase = if @night.journey.is_over() { :arrived } else { :riding }
  keep()
}

pub fn pause() {
  if @phase != :riding { return }
  @phase = :paused
  keep()
}

fn keep() {
  memory.keep(@night)
  settings.save_again_if_needed()
}

// A press counts at its event's time stamp, which may be well after the last frame.
pub fn speak(time_stamp: F64) {
  if @phase != :riding { return }
  catch_up(time_stamp)
  @night.journey.speak()
  keep()
}

// You've heard whatever ended between the last frame and the press.
pub fn doze(time_stamp: F64) {
  if not @can_doze { return }
  shown = @night.journey.train.station()
  if @phase == :riding { catch_up(time_stamp) }
  @night.doze(shown)
  ride_on()
  @read_at = time_stamp
}

fn catch_up(time_stamp: F64) {
  gap = time_stamp - (@read_at else time_stamp)
  if gap < 0.0 { return }
  @read_at = time_stamp
  left_to_hear = @speaking.map(said => said.end - @now) else 0
  @exact_time += min(gap * settings.pace, max(longest_frame * settings.pace, F64(left_to_hear)))
  before = milestone()
  @night.journey.advance_to(@exact_time.to_int() else panic("a time stamp is finite"))
  if milestone() != before { keep() }
}

// It changes whenever time alone has brought something to keep.
fn milestone() -> (Int, Int, Bool) {
  (@night.journey.record.said.size, @night.journey.now / keep_every, @night.journey.is_over())
}

task ride {
  run while @phase == :riding

  while not @night.journey.is_over() { catch_up(await Window.next_frame()) }
  @phase = :arrived
}

// A hidden tab gets no frames, so the talk would stop while the rails played on.
task pause_when_hidden {
  run while @phase == :riding

  while Window.is_visible() { await Window.wait_for(["visibilitychange"]) }
  pause()
}

// Forgetting everything drops the night in every tab, since its words would get back in the
// notebook.
task drop_forgotten_night {
  run while @phase != :boarding and memory.notebook.has_forgotten(@night.notebook_date)

  Loudspeaker.hush()
  @night = no_night
  @phase = :boarding
}
