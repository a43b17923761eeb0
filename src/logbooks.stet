// What a player's own exposures have shown them. A logbook has no seed and no sources, so advice
// that's worked out from one can't give those away.
import ./dots { Dot, Magnitude, Night }
import ./heavens { Pointing }

// One pointing, and the faintest dot that it could show. An overcast one has no limit.
pub data Field { night: Night, pointing: Pointing, limit: Magnitude? }

// It has each dot once, however many fields showed it.
pub data Logbook { fields: List<Field>, dots: List<Dot> }
