// Logs and beams. Every measure is in whole millimeters.

pub type Species = Text where 1 <= it.char_count() <= 60

// The thickness on one side, so a diameter loses twice this.
pub type Bark = Int where 0 <= it <= 200
