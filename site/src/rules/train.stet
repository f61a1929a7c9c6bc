// Where the train is. It brakes, stands and pulls away at each station, and nobody talks meanwhile.
import ./route { Leg, Station, last_leg, running_time, stop_length }

// How long the train takes to stop, or to get up to speed.
const ramp = 2500

// The leg changes as the brakes go on, and `under_way` is when the train is back up to speed.
// `arrival` is when the brakes went on for the last station.
pub data Train { leg: Leg = 0, under_way: Int = ramp, arrival: Int? = none }

pub fn Train.due(self) -> Int { @under_way + running_time(@leg) }

pub fn Train.stop(edit self, now: Int) {
  claim @leg >= old @leg
  claim @arrival == now or (@leg == old @leg + 1 and @under_way == now + 7000)

  if @leg == last_leg {
    @arrival = now
  } else {
    @leg += 1
    @under_way = now + stop_length
  }
}

// Whether this is the very moment that the brakes go on, at the end of the earlier train's leg.
pub spec fn Train.is_braking_after(self, earlier: Train, now: Int) -> Bool {
  if earlier.leg == 3 {
    @arrival == now
  } else {
    @arrival is none and @leg == earlier.leg + 1 and @under_way == now + 7000
  }
}

pub fn Train.is_in_station(self, now: Int) -> Bool { now < @under_way or @arrival is not none }

pub fn Train.has_arrived(self, now: Int) -> Bool {
  @arrival is some(at) and now >= at + ramp + 1000
}

// The station that the train is in, or else the last one that it left.
pub fn Train.station(self) -> Station {
  if @arrival is none { route.origin(@leg) } else { :skerry }
}

// The station that the train last pulled out of.
pub fn Train.last_left(self, now: Int) -> Station {
  route.origin(if @leg > 0 and now < @under_way - ramp { @leg - 1 } else { @leg })
}

// People get on and off only once the train is standing, so until then they're the last leg's.
pub fn Train.seated_leg(self, now: Int) -> Leg {
  if @leg > 0 and now < @under_way - stop_length + ramp { @leg - 1 } else { @leg }
}

// How far along the whole line the train is, in legs.
pub fn Train.progress(self, now: Int) -> F64 {
  F64(@leg) + (F64(now - @under_way) / F64(running_time(@leg))).clamp(0.0, 1.0)
}

// From 0, for standing still, to 1.
pub fn Train.speed(self, now: Int) -> F64 {
  since_braking = now - @braked_at()
  slowing = 1.0 - F64(since_braking) / F64(ramp)
  gathering = if @arrival is none { 1.0 - F64(@under_way - now) / F64(ramp) } else { 0.0 }
  max(slowing, gathering).clamp(0.0, 1.0)
}

// How far the train is past the platform of `station()`, in milliseconds at full speed.
pub fn Train.past_platform(self, now: Int) -> F64 {
  ramping = @speed(now) * @speed(now) * F64(ramp) / 2.0
  if now < @braked_at() + ramp { return -ramping }
  if @arrival is none { ramping + F64(max(now - @under_way, 0)) } else { 0.0 }
}

fn Train.braked_at(self) -> Int { @arrival else (@under_way - stop_length) }

// How far the train has come in all, in the same units.
pub fn Train.distance(self, now: Int) -> F64 {
  // Each stop so far has cost its length, less the ground that was covered on the two ramps.
  stops_behind = if @arrival is none { @leg } else { @leg + 1 }
  platform = @braked_at() + ramp / 2 - stops_behind * (stop_length - ramp)
  F64(platform) + @past_platform(now)
}

test "the train brakes, stands and pulls away" {
  var train = Train {}
  train.stop(60_000)
  speeds = [60_000, 61_250, 62_500, 64_500, 65_750, 67_000, 90_000].map(now => train.speed(now))
  expect speeds == [1.0, 0.5, 0.0, 0.0, 0.5, 1.0, 1.0]
  expect train.past_platform(63_000) == 0.0 and train.station() == :brack
  expect train.seated_leg(62_499) == 0 and train.seated_leg(62_500) == 1
  expect train.last_left(64_499) == :marlow_cross and train.last_left(64_500) == :brack
}

test "the scenery doesn't jump when the brakes go on" {
  var train = Train {}
  for _ in 0..4 {
    now = train.due() + 777
    before = train.distance(now)
    train.stop(now)
    expect train.distance(now) == before
  }

  expect train.station() == :skerry and train.speed(train.due() + 9000) == 0.0
}
