// The names of tags and gantries.

// A tag, or a gantry's name. Names are compared byte for byte. An empty one is refused, since all
// the tags that a gantry failed to read would otherwise pass for one vehicle.
pub type Name = Text where not it.is_empty(), "can't be empty"
