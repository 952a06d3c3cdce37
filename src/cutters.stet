// What a cutter is, and when one can do another's work.

// Seven places hold any six-place measure in inches exactly, so nothing is ever rounded.
pub type Millimeters = Decimal(7)
pub type Degrees = Decimal(7)

// A shape includes the figure that decides what it cuts, so two bull noses with different corners
// are different shapes.
pub type Shape =
  | flat
  | ball
  | face
  | reamer
  | bull(corner_radius: Millimeters)
  | drill(point_angle: Degrees)
  | spot(point_angle: Degrees)
  | chamfer(included_angle: Degrees)
  | tap(pitch: Millimeters)
  | special(name: Text)

// T0 empties the spindle, and H0 and D0 cancel an offset, so no cutter has the number 0.
pub type Number = Int where it >= 1

pub data Cutter {
  tool: Number,
  length_offset: Number,
  radius_offset: Number,
  shape: Shape,
  diameter: Millimeters,
  reach: Millimeters,
  description: Text,  // The shape and sizes as its tool list writes them.
}

pub fn Cutter.can_replace(self, original: Cutter) -> Bool {
  @shape == original.shape and @diameter == original.diameter and @reach >= original.reach
}
