// Counts how many separate lines of a band lie side by side. A run goes on through a spiral's other
// turns, and across a whirl's eye.
import ../geometry { Area }
import ../sheet { Line }
import ./neighbours { Neighbours, Walk }
import ./side { Side }

pub type Runs {
  neighbours: Neighbours,
  from_eye: List<Size?>,   // How many lines out from an eye each line is, if it leads to one.
  is_cut_off: List<Bool>,  // Whether each has both its ends at the print's edge.
}

pub fn Runs.new(take neighbours: Neighbours, lines: [Line], spacing: Int) -> Runs {
  from_eye = count_from_eyes(neighbours, lines.size)
  Runs { neighbours, from_eye, is_cut_off: find_cut_off(lines, spacing) }
}

fn count_from_eyes(neighbours: Neighbours, line_count: Size) -> List<Size?> {
  var from_eye: List<Size?> = List.filled(line_count, none), queue = Deque<(Size, Size)>()
  for station in 0..neighbours.starts[line_count] {
    for side in Side.all {
      walk = Walk { station, side }
      if neighbours.is_at_eye(walk) { queue.push_back((neighbours.line_at(walk), 0)) }
    }
  }

  while queue.pop_front() is some((line, count)) {
    if from_eye[line] is not none { continue }

    from_eye[line] = count
    for contact in neighbours.of(line) {
      if from_eye[contact.line] is none { queue.push_back((contact.line, count + 1)) }
    }
  }

  from_eye
}

fn find_cut_off(lines: [Line], spacing: Int) -> List<Bool> {
  first = lines.first()?.points.first() else return []
  var bounds = Area { top_left: first, bottom_right: first }
  for line in lines {
    for point in line.points { bounds = bounds.grown_to(point) }
  }

  lines.map(line => {
    ends = [line.points[0], line.points[line.points.size - 1]]
    ends.all(end => bounds.distance_beyond(end) > -spacing)
  })
}

// How many lines too wide a band is at its widest, anywhere along `line`. It has that line, and
// those beside it that are alike.
pub fn Runs.excess(self, line: Size, band: Size, is_alike: fn(Size) -> Bool) -> Int {
  if band >= @from_eye.size { return 0 }

  // A run of many dozens of lines is slow to count, so it's counted at fewer places.
  stride = 1 + band / 32
  var widest = band, run = List<Size>()
  for station in @neighbours.starts[line]..@neighbours.starts[line + 1] by stride {
    run.clear()
    for side in Side.all {
      @follow(Walk { station, side }, band, other => other == line or is_alike(other), edit run)
    }

    if run.size >= widest {
      run.push(line)
      widest = max(widest, Set.of(run).size)
    }
  }

  widest - band
}

// A walk may never leave its band, since lines can go right around a source. So it's cut short, but
// generously: a spiral is crossed at each of its turns, and this allows eight crossings for each
// line of the band. Four more give a narrow band room to show its excess. Neither number is
// exact, but changing one can change a line's pen.
fn max_crossings(band: Size) -> Int { 8 * band + 4 }

// A spot of other pens at an eye doesn't end a band if it's narrower than the band, which would
// still look like a disc. Its width is twice its radius, both counted in lines.
fn max_spot_radius(band: Size) -> Int { band / 2 }

// It's two radii across a spot. Twice that allows for a spiral's turns, which are one line.
fn max_spot_crossings(radius: Int) -> Int { 4 * radius }

// Adds the lines that a walk crosses until the band ends.
fn Runs.follow(self, start: Walk, band: Size, is_in_band: fn(Size) -> Bool, edit run: List<Size>) {
  var walk = start, is_beyond_eye = false
  for _ in 0..max_crossings(band) {
    if @neighbours.is_at_eye(walk) { is_beyond_eye = true }
    walk = @neighbours.step(walk) else return

    if not is_in_band(@neighbours.line_at(walk)) {
      walk = @past_spot(walk, max_spot_radius(band), is_in_band) else return
      is_beyond_eye = true
    }

    // Beyond the eye, a line that's cut off is only another piece of a ring that the margin broke.
    line = @neighbours.line_at(walk)
    if not (is_beyond_eye and @is_cut_off[line]) { run.push(line) }
  }
}

// Goes on across an eye to where the band starts again, if what's between is within `radius` lines
// of the eye.
fn Runs.past_spot(self, start: Walk, radius: Int, is_in_band: fn(Size) -> Bool) -> Walk? {
  var walk = start, has_crossed = false
  for _ in 0..max_spot_crossings(radius) {
    line = @neighbours.line_at(walk)
    if is_in_band(line) {
      return if has_crossed { walk } else { none }
    }

    if (try @from_eye[line]) >= radius { return none }

    if @neighbours.is_at_eye(walk) { has_crossed = true }
    walk = try @neighbours.step(walk)
  }

  none
}
