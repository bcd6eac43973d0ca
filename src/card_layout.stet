// The shape of a card, as in legacy/card_layout.py. Its fields are a layer, a number and the slots.

pub const field_width = 8
pub const above_slots = 3
pub const below_slots = 3
pub const same_as_slots = 2
pub const card_width = field_width * (2 + above_slots + below_slots + same_as_slots)
