// Who stands on which hill.
import ./valley { Seat, seats }

pub const you: Seat = 0

pub const names: [Text; seats] = ["You", "Ada", "Cal", "Ivo", "Rosa"]
