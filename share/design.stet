// What a host gives the club: a picture to aim for, and the inks to print it with.
import ./color { Rgb }
import ./inks { Ink }

pub const min_inks = 2
pub const max_inks = 5

// How many cells there are along each edge of the square.
pub type Side = Int where 4 <= it <= 16, "A picture has 4 to 16 cells a side."

pub type InkSet = List<Ink>
  where min_inks <= it.size <= max_inks and Set.of(it).size == it.size,
    "Choose 2 to 5 different inks."

// Cells are numbered from 0, a row at a time from the top left, and `target` has a color for each.
pub data Design { side: Side, target: List<Rgb>, inks: InkSet }
  where target.size == side * side, "The picture has to fill its grid."

pub fn Design.is_blank(self) -> Bool { @target.all(shade => shade == color.paper) }
