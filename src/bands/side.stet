// A side of a line, for someone who faces along the flow. Ranks rise to the right, so `step` is how
// the rank changes on the way to the next line on that side.
pub table Side | step: Int {
  left         | -1
  right        | 1
}

pub fn Side.opposite(self) -> Side {
  if self is :left { :right } else { :left }
}
