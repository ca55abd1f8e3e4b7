// One line of a design file: a keyword, its values, and then options such as `radius 20`.
import ./geometry { Coordinate, Length, Point, max_length }

pub data Mistake { message: Text }

pub type Statement { words: List<Text>, next: Size = 0 }

// A comment begins with a # that starts the line or stands alone, so that #a0522d can be a colour.
pub fn Statement.new(line: Str) -> Statement {
  var words = List<Text>()
  for word in line.words() {
    if word == "#" or (words.is_empty() and word.starts_with("#")) { break }
    words.push(word)
  }

  Statement { words }
}

pub fn Statement.is_finished(self) -> Bool { @next >= @words.size }

// `name` is what messages call the value.
pub fn Statement.value(edit self, name: Str) -> Value {
  text = @words.get(@next) else fail Mistake { message: "{name} is missing" }
  value = Value { name, text }
  @next += 1
  value
}

pub fn Statement.point(edit self) -> Point {
  x = @value("x").coordinate()
  Point { x, y: @value("y").coordinate() }
}

// Reads points up to the first option.
pub fn Statement.points(edit self) -> List<Point> {
  var points = List<Point>()
  while not @is_finished() and not @words[@next][0].is_letter() { points.push(@point()) }
  points
}

// Reads the rest of the line, which may have each of these options once.
pub fn Statement.options(edit self, names: [Str]) -> Options {
  var values = Map<Text, Value>()
  while not @is_finished() {
    name = @value("an option").text
    if not names.has(name) {
      expected = if names.is_empty() { "the end of the line" } else { names.join(" or ") }
      fail Mistake { message: "expected {expected}, but found '{name}'" }
    }

    if values.has(name) { fail Mistake { message: "{name} is given twice" } }
    values[name] = @value("the value of {name}").named(name)
  }

  Options { values }
}

pub type Options { values: Map<Text, Value> }

pub fn Options.get(self, name: Str) -> Value? { @values.get(name) }

pub fn Options.required(self, name: Str) -> Value {
  @get(name) else fail Mistake { message: "{name} is missing" }
}

pub type Value { name: Text, pub readonly text: Text }

fn Value.named(self, name: Str) -> Value { Value { name, text: @text } }

pub fn Value.should_be(self, expected: Str) -> Mistake {
  Mistake { message: "{@name} should be {expected}, but is '{@text}'" }
}

pub fn Value.number(self, low: F64, high: F64) -> F64 {
  number = @text.to_float() else fail @should_be("a number")
  if not (low <= number <= high) { fail @should_be("from {low} to {high}") }
  number
}

pub fn Value.whole_number(self, at_most: Int = Int.max_value()) -> Int {
  number = @text.to_int() else fail @should_be("a whole number")
  if not (0 <= number <= at_most) { fail @should_be("from 0 to {at_most}") }
  number
}

// The file has millimetres, and these return the nearest micrometre.
pub fn Value.coordinate(self) -> Coordinate { @micrometres(-max_length) }
pub fn Value.length(self, at_least: Length = 0) -> Length { @micrometres(at_least) }

fn Value.micrometres(self, low: Coordinate) -> Coordinate {
  millimetres = @number(F64(low) / 1000.0, F64(max_length) / 1000.0)
  (millimetres * 1000.0).round().to_int(low, max_length) else panic("the range was just checked")
}
