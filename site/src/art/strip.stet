// Lays out the pose strip, in the room's own millimeters.
import ../rules/checkup { Checkup }
import ../rules/exercise { Exercise }
import ../rules/findings { has_warning, holds_throughout }
import ../rules/frames { Frame }
import ../rules/geometry { Point }
import ../words
import ./drawing { Drawing, Label, Layer }
import ./figure { figure_shapes }
import ./props { prop_shapes, props_in }
import ./shapes { Shape, block, disc }

pub table Spacing | label: Str {
  key_poses       | "Each key pose"
  six             | "6 evenly spaced"
  twelve          | "12 evenly spaced"
}

pub data Options { spacing: Spacing = :key_poses, shows_balance: Bool = false }

const most_columns = 6
const gap = 70
const title_height = 330
const line_height = 135
const letter_width = 58
const title_letter_width = 85
const green = "#16866b"
const red = "#d43d35"

fn chosen_frames(exercise: Exercise, spacing: Spacing) -> List<Int> {
  count = match spacing {
    :key_poses => return exercise.keys.map(it => Int(it.frame))
    :six => 6
    :twelve => 12
  }

  List.filled_by(count, index => index * exercise.last_frame / (count - 1))
}

// The part of the room that every panel shows.
data Crop { left: Int, width: Int, top: Int }

fn crop_around(exercise: Exercise, frames: [Frame]) -> Crop {
  joints = frames.flat_map(frame => frame.body.joints())
  var xs = joints.map(joint => joint.x), ys = joints.map(joint => joint.y)
  for surface in props_in(exercise.room) {
    prop = exercise.room.prop(surface)
    xs.extend([prop.left, prop.left + surface.length])
    ys.push(prop.top + 300)  // This leaves room for a chair's back.
  }

  xs.sort()
  ys.sort()
  width = max(xs[xs.size - 1] - xs[0] + 400, 1300)
  Crop { left: (xs[0] + xs[xs.size - 1] - width) / 2, width, top: ys[ys.size - 1] + 260 }
}

pub fn draw_strip(checkup: Checkup, options: Options) -> Drawing {
  claim title_of(result) is some(title) and is_marked_fairly(title, checkup)

  exercise = checkup.exercise
  numbers = chosen_frames(exercise, options.spacing)
  frames = numbers.map(number => checkup.frames[number])
  crop = crop_around(exercise, frames)
  line_length = crop.width / letter_width
  captions =
    captions_under(numbers, exercise).map(texts => texts.flat_map(it => wrapped(it, line_length)))
  column_width = crop.width + gap
  row_height = crop.top + 260 + line_height * (captions.map(lines => lines.size).max() else 0)
  rows = frames.size.ceil_div(most_columns)
  columns = frames.size.ceil_div(rows)

  var layers = List<Layer>()
  for index, frame in frames {
    x = gap + index % columns * column_width
    y = title_height + index / columns * row_height + crop.top
    layers.push(Layer {
      x,
      y,
      shapes: backdrop(crop),
      labels: labels(crop, index, captions[index]),
    })

    layers.push(Layer { x: x - crop.left, y, shapes: scene(exercise, frame, options) })
  }

  sheet(heading(checkup), layers, columns * column_width, rows * row_height)
}

// A strip can travel without the page, so it says for itself if it didn't pass the check.
fn heading(checkup: Checkup) -> Text {
  claim is_marked_fairly(result, checkup)

  title = checkup.exercise.title
  if checkup.passes() { return title }
  "{title} (draft: {checkup.findings.size.with_noun("problem")} to mend)"
}

// The mark goes by every frame, and not just by those that the strip shows.
spec fn is_marked_fairly(title: Str, checkup: Checkup) -> Bool {
  if holds_throughout(checkup.frames) and not has_warning(checkup.findings) {
    title == checkup.exercise.title
  } else {
    title.starts_with("{checkup.exercise.title} (draft: ")
  }
}

spec fn title_of(drawing: Drawing) -> Text? {
  paper = try drawing.layers.first()
  paper.labels.first()?.text
}

fn sheet(title: Str, panels: [Layer], panels_width: Int, panels_height: Int) -> Drawing {
  claim title_of(result) == title

  width = gap + max(panels_width, breadth(title) * title_letter_width / 10)
  height = title_height + panels_height
  paper = Layer {
    shapes: [block(0, 0, width, height, "#ffffff")],
    labels: [Label { text: title, x: gap, y: 220, lettering: :title }],
  }

  Drawing { width, height, layers: [paper] + panels }
}

fn backdrop(crop: Crop) -> List<Shape> {
  [
    block(0, crop.top, crop.width, crop.top, "#fbf8f2"),
    block(0, 0, crop.width, 100, "#ece5d8"),
    disc(Point { x: 140, y: crop.top - 140 }, 85, "#35527c"),
  ]
}

fn labels(crop: Crop, index: Int, caption_lines: [Text]) -> List<Label> {
  var all: List<Label> = [
    Label { text: "{index + 1}", x: 140, y: 174 - crop.top, lettering: :number },
  ]
  for row, text in caption_lines {
    all.push(Label { text, x: 0, y: 250 + row * line_height, lettering: :caption })
  }

  all
}

fn scene(exercise: Exercise, frame: Frame, options: Options) -> List<Shape> {
  var shapes = props_in(exercise.room).flat_map(surface => prop_shapes(exercise.room, surface))
  shapes.append(figure_shapes(frame.body))
  if options.shows_balance { shapes.append(balance_marks(frame)) }
  shapes
}

fn balance_marks(frame: Frame) -> List<Shape> {
  center = frame.center
  color: Literal = if frame.balance == :steady { green } else { red }
  var marks: List<Shape> = [
    block(center.x - 5, center.y, 10, center.y + 35, color),
    disc(center, 44, "#ffffff"),
    disc(center, 32, color),
  ]
  if frame.base is some(base) {
    marks.push(block(base.back, -35, base.front - base.back, 30, green))

    // A heel bears weight at a point, which a bar can't show.
    middle = Point { x: (base.back + base.front) / 2, y: -50 }
    if base.front - base.back < 30 { marks.push(disc(middle, 15, green)) }
  }

  marks
}

// Each caption goes under the picture that's nearest its key pose, or the earlier of two. A picture
// that gets none is labeled with its time.
fn captions_under(pictures: [Int], exercise: Exercise) -> List<List<Text>> {
  var captions = pictures.map(_ => List<Text>())
  for keyframe in exercise.keys {
    if keyframe.caption.is_blank() { continue }
    gaps = pictures.map(picture => (picture - keyframe.frame).abs())
    least = gaps.min()
    nearest = gaps.find_where(it => least == it) else panic("a strip has a picture")
    captions[nearest].push(keyframe.caption)
  }

  for index, picture in pictures {
    if captions[index].is_empty() { captions[index].push(words.time(picture)) }
  }

  captions
}

// The most room that a letter is likely to take, in tenths of an ordinary small one.
fn letter_breadth(letter: Char) -> Int {
  match letter {
    ' ' => 6
    'm' | 'w' => 16
    'M' | 'W' | '@' | '%' => 19
    'A'..='Z' | '&' => 15
    '!'..='~' | 'à'..='ÿ' => 10
    'α'..='ω' | 'а'..='я' => 12
    '\u{2600}'..='\u{2bff}' | '\u{1f000}'..='\u{1faff}' => 24  // These are emoji.
    else => 19
  }
}

fn breadth(text: Str) -> Int {
  var total = 0
  for letter in text.chars { total += letter_breadth(letter) }
  total
}

// Breaks text between words, or inside a word that's longer than a line. A line has room for
// `width` ordinary letters.
fn wrapped(text: Str, width: Int) -> List<Text> {
  var lines = List<Text>(), line = ""
  for word in text.words() {
    if breadth("{line} {word}") > 10 * width and not line.is_empty() {
      lines.push(replace(edit line, ""))
    }

    if not line.is_empty() { line.push(' ') }
    for letter in word.chars {
      if breadth(line) + letter_breadth(letter) > 10 * width { lines.push(replace(edit line, "")) }
      line.push_char(letter)
    }
  }

  lines + [line]
}

expect wrapped("sit up and reach", 9) == ["sit up", "and reach"]
expect wrapped("a überlanges", 6) == ["a", "überla", "nges"]
expect wrapped("SIT UP AND REACH", 9) == ["SIT UP", "AND", "REACH"]
