// Why a well-formed request can't be carried out. Each case's name is the error code that's sent.
import error

pub table Refusal     | status: u16 | message: Literal {
  unknown_waypoint    | 400         | "The route has no such waypoint."
  unknown_leg         | 400         | "No leg of the plan leads to that waypoint."
  unknown_sled        | 400         | "The plan has no such sled."
  unknown_entry       | 400         | "The log has no entry with that number."
  beyond_leg          | 400         | "That km is at or past the leg's end. At its end, log an arrival."
  unsafe              | 409         | "That would leave a waypoint without the fuel to reach a refuge."
  too_many_open_uses  | 409         | "Log the earlier uses as burned or canceled first."
  use_not_open        | 409         | "No approved use with that number is waiting to be burned."
  not_reversible      | 409         | "Only a supply, burn or delivery whose fuel hasn't been measured since can be reversed, and only once. A delivery is reversed at the last waypoint."
  not_adjacent        | 409         | "That isn't a drive along one leg from where the convoy was last logged."
  between_waypoints   | 409         | "Fuel is picked up, cached or delivered only at a waypoint."
  convoy_off_route    | 409         | "The plan has to keep the convoy's waypoint, or its leg to beyond its km."
  depot_off_route     | 409         | "The plan has to keep each waypoint that has fuel cached."
  not_at_destination  | 409         | "Fuel is delivered at the route's last waypoint. Elsewhere, cache it."
  not_enough_aboard   | 409         | "The books show less fuel aboard than that. Log the tank level."
  not_enough_in_depot | 409         | "The books show less fuel in the depot than that. Log its level."
  over_capacity       | 409         | "That's more than the tanks hold."
  depot_full          | 409         | "A depot holds at most 5,000,000 liters."
}

pub fn Refusal.error(self) -> error.Error { error.new(@status, "{@message}", code: "{self}") }
