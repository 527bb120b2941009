// The keys that draw sample houses in a new plan. Points are (east, south) in feet.

pub const escape = "\x1b"

// A house of 20 by 12 feet, which leaves the cursor on its northwest corner.
pub const house = "w20l12j20h12k\r"

// The house with a partition at 5 feet, which the cursor is left on.
pub const divided = "{house}5lw12j\rk"

// The house with a partition, a door and a window, and with Kitchen west of Dining. This leaves the
// cursor at (8, 3), on the partition.
pub const measured = "{house}8lw12j\r6kd\r1hnKitchen\r2lnDining\r5l6ko\r6h3j"
pub const marked = "{measured}b"

// These leave the cursor at (7, 2) and (9, 2).
pub const in_kitchen = "{measured}1h1k"
pub const in_dining = "{measured}1l1k"

// This has four jobs, and leaves the cursor on the partition.
pub const remodel = "{marked}m2l\r"

// The house with an addition. This leaves the cursor at (24, 8), on the study's south wall.
pub const study = "{house}20l2jw8l6j8h\r4l1knStudy\r1j"

// An L-shaped room. This leaves the cursor at (12, 9), on the short north-south wall.
pub const ell = "w20l6j8h6j12h12k\r1l9jnLiving\r11l"

// A marked L that's been dragged to within 2" of square. The cursor is on its southmost wall.
pub const nearly_square = "w20l12j12h3j8h15k\r4l15jbm2'10k\r"
