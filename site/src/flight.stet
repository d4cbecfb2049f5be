// A handful's trip from the pan to the counter, and back to the track.
import ./handful { Handful }

// These times, and a flight's age, are in milliseconds from when the handful was let go.
pub const lands_at = 220
pub const leaves_at = 1300
pub const ends_at = 1750

pub data Flight { handful: Handful, age: Size = 0 }
