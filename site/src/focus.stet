// Where the focus goes once a choice has been made, or a dialog put away.

// The id of the button that ends the controls, whether it throws, starts again or moves on.
pub const next_move = "next-move"

pub fn go_to_next_move() { Window.focus(next_move) }
