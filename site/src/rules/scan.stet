// What's read from one of the artist's pictures.
import ../shape/outline { Outline }
import ./likeness { Stamp }
import ./misreading { Misreading }

// A picture can't say whether an area that its ink encloses is a white belly or a real gap, so it
// has two readings: `stamp` is its ink alone, and `filled` has every such area filled in. `edge`
// and `misreading` are only for its card.
pub data Scan { stamp: Stamp, filled: Stamp, edge: Outline, misreading: Misreading? = none }
