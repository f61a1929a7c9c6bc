// The line that the train runs on. All times in the rules are in milliseconds of play.

// A leg is the run from the station with its number to the next one.
pub type Leg = Int where 0 <= it <= 3

pub const last_leg = 3

// How long a stop takes, from the brakes going on until the train is back up to speed.
pub const stop_length = 7000

pub table Station | title: Str      | time: Str {
  marlow_cross    | "Marlow Cross"  | "22:40"
  brack           | "Brack"         | "00:15"
  tarn_junction   | "Tarn Junction" | "02:05"
  coldharbor      | "Coldharbor"    | "04:10"
  skerry          | "Skerry"        | "06:02"
}

pub table running_time(leg: Leg) -> Int {
  0 => 50_000
  1 => 65_000
  2 => 70_000
  3 => 95_000
}

pub fn origin(leg: Leg) -> Station { Station.all[leg] }

pub fn destination(leg: Leg) -> Station { Station.all[leg + 1] }

expect origin(0) == :marlow_cross and destination(last_leg) == :skerry
