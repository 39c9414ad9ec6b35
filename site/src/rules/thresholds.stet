// The figures that set fiber apart from noise, a tail or a break, wherever that's judged.

// Lit fiber is smoother than this, in decibels.
pub const roughest_fiber = 0.25

// Fiber loses from the first of these to the second, in decibels a kilometer. Multimode fiber comes
// nearest to the second, at about 3.
pub const least_attenuation = 0.08
pub const most_attenuation = 5.0

// Instruments call a fall of this many decibels the end of the fiber.
pub const least_break = 5.0
