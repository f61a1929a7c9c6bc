// All that the page knows of the night that you're riding.
import ./doze { Doze, doze_off }
import ./journey { Journey }
import ./mind { Spent }
import ./route { Station }
import ./seat { Seat, run_up, seat_at }

// A night carries the date of the notebook that it adds to, so that the two are forgotten together.
pub data Night { journey: Journey, dozes: List<Doze>, notebook_date: Int }

// Every night is taken up from a seat, whether it's new or you're going back into it.
pub fn Night.new(seat: Seat, notebook_date: Int) -> Night {
  Night { journey: seat.journey(), dozes: seat.dozes, notebook_date }
}

// Where Back to your seat goes. It has even a press that was made at this very moment.
pub fn Night.seat(self) -> Seat {
  Seat { presses: @journey.presses, at: @journey.now, dozes: @dozes }
}

// Where Try again goes: just before you had this thought.
pub fn Night.seat_before(self, thought: Spent) -> Seat {
  seat_at(thought.since - run_up, @journey.presses, @dozes)
}

pub fn Night.doze(edit self, shown: Station) { @dozes.push(doze_off(edit @journey, shown)) }
