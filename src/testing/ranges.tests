// Ranges that several of the generated designs draw from.

pub type Wide = Int where 20 <= it <= 40   // a width in cm
pub type Taper = Int where -8 <= it <= 20  // how many cm it grows by
pub type Reach = Int where 0 <= it <= 30   // a width in cm that shaping ends on
pub type Small = Int where 0 <= it <= 4
pub type Few = Int where 1 <= it <= 9
