// Places in the picture, which is 960 by 660. They're written out apart from the code that draws
// things there, so that the tests notice if one moves.
import ./rules/vector { Vector }

// The middle of each thing on the counter.
pub const jug = Vector(104.0, 530.0)
pub const glass = Vector(884.0, 400.0)
pub const eggs = Vector(850.0, 572.0)
pub const lemon = Vector(74.0, 366.0)
pub const salt = Vector(70.0, 216.0)

pub const lifted_jug = Vector(285.0, 110.0)
pub const last_egg = Vector(862.0, 590.0)
pub const bare_counter = Vector(160.0, 640.0)

// The whisk's handle is only here while it leans on the bowl.
pub const resting_whisk = Vector(722.0, 130.0)

// In a new bowl, the magnifier starts here, and one of the whole yolks lies here.
pub const first_lens = Vector(370.0, 389.0)
pub const first_yolk = Vector(430.0, 312.0)

// The butter lands here, and a pool of it doesn't spread as far as the bowl's right side.
pub const under_jug = Vector(374.0, 302.0)
pub const left_side = Vector(330.0, 300.0)
pub const right_side = Vector(680.0, 330.0)

// This is on one of the 16 patches that share a pinch, a squeeze or a yolk.
pub const under_spoon = Vector(517.0, 310.0)
