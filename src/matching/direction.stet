// A way along the line. `step` leads from a weld's number to the next one's.
pub table Direction | step: Int {
  forward           | 1
  back              | -1
}

pub fn Direction.opposite(self) -> Direction {
  if self is :forward { :back } else { :forward }
}

// The section that leads this way from a weld. Section n is the one after weld n.
pub fn Direction.section_from(self, weld: Size) -> Int {
  if self is :forward { weld } else { weld - 1 }
}
