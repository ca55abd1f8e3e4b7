// A print is made of parts, each of which is filled with its own lines.

// An inlay is known by its index among the design's inlays.
pub type Part = ground | inlay(Size)

// The design's inlays lie over this part from this index on.
pub fn Part.first_overlay(self) -> Int {
  match self {
    :ground => 0
    :inlay(index) => index + 1
  }
}
