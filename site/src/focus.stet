// Where the focus goes after a press.

// Otherwise the next Space would press whichever button was used last.
pub fn main_button() { Window.focus("main-button") }

pub fn first_thing() { Window.focus("thing-0") }
