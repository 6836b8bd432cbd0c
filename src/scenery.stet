// What can be painted, the layers that it's painted on, and what the audience sees of it.

pub const window_width = 6

pub type Scenery = hill | tree | house | sun | rain

// `speed` is how many panels a layer moves for each notch of the crank.
pub table Layer | speed: Int {
  far           | 1
  near          | 2
}

// One visible thing.
pub data Sight { layer: Layer, scenery: Scenery }

// What's visible in each column of the window, from left to right.
pub type View = [Sight?; window_width]
