// Helpers that the tests of several modules share.
import ./vine { Vine }

// The position of the part that the vine is asking about.
pub fn asked(plant: Vine) -> Size { plant.question() else panic("a part is waiting") }
