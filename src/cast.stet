// Who stands on which hill.
import ./rivals { Rival }
import ./valley { Seat, seats }

pub const you: Seat = 0

pub const names: [Text; seats] = ["You", "Ada", "Cal", "Ivo", "Rosa"]

// Returns none for the person at the keyboard.
pub fn rival_at(seat: Seat) -> Rival? {
  if seat == you { none } else { Rival.all[seat - 1] }
}

test "each rival has their own name" {
  seat = each(1..seats)
  expect rival_at(seat) == Rival.from_name(names[seat].lower_ascii())
}
