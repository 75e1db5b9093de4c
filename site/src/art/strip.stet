// Lays out the pose strip, as an SVG file whose units are the room's millimeters.
import markup
import ../rules/exercise { Exercise }
import ../rules/findings { review }
import ../rules/frames { Frame, solve }
import ../words
import ./figure { figure_shapes }
import ./props { prop_shapes, props_in }

pub table Spacing | label: Str {
  key_poses       | "Each key pose"
  six             | "6 evenly spaced"
  twelve          | "12 evenly spaced"
}

pub data Options { spacing: Spacing = :key_poses, shows_balance: Bool = false }

const most_columns = 6
const gap = 70
const title_height = 330
const line_height = 115
const letter_width = 52

fn chosen_frames(exercise: Exercise, spacing: Spacing) -> List<Int> {
  count = match spacing {
    :key_poses => return exercise.keys.map(it => Int(it.frame))
    :six => 6
    :twelve => 12
  }

  List.filled_by(count, index => index * exercise.last_frame / (count - 1))
}

// The part of the room that every panel shows.
data Crop { left: Int, width: Int, top: Int }

fn crop_around(exercise: Exercise, frames: [Frame]) -> Crop {
  joints = frames.flat_map(frame => frame.body.joints())
  var xs = joints.map(joint => joint.x), ys = joints.map(joint => joint.y)
  for surface in props_in(exercise.room) {
    prop = exercise.room.prop(surface)
    xs.extend([prop.left, prop.left + surface.length])
    ys.push(prop.top + 300)  // This leaves room for a chair's back.
  }

  xs.sort()
  ys.sort()
  width = max(xs[xs.size - 1] - xs[0] + 400, 1300)
  Crop { left: (xs[0] + xs[xs.size - 1] - width) / 2, width, top: ys[ys.size - 1] + 260 }
}

pub fn strip_svg(exercise: Exercise, options: Options) -> Text {
  solved = solve(exercise)
  frames = chosen_frames(exercise, options.spacing).map(number => solved[number])
  crop = crop_around(exercise, frames)
  captions =
    frames.map(frame => wrapped(caption(exercise, frame.number), crop.width / letter_width))
  row_height = crop.top + 260 + line_height * (captions.map(lines => lines.size).max() else 0)
  rows = frames.size.ceil_div(most_columns)
  columns = frames.size.ceil_div(rows)

  var panels = List<Html>()
  for index, frame in frames {
    (x, y) =
      (gap + index % columns * (crop.width + gap), title_height + index / columns * row_height)
    panels.push("""
      <g transform="translate({x} {y})">{backdrop(crop, index + 1)}
      <g transform="translate({-crop.left} {crop.top})">{scene(exercise, frame, options)}</g>
      {caption_lines(crop, captions[index])}</g>
      """)
  }

  sheet(heading(exercise, solved), panels, columns * (crop.width + gap), rows * row_height)
}

// A strip can travel without the page, so it says for itself if it didn't pass the check.
fn heading(exercise: Exercise, solved: [Frame]) -> Text {
  problems = review(solved, exercise.room).size
  if problems == 0 { return exercise.title }
  "{exercise.title} (draft: {problems.with_noun("problem")} to mend)"
}

fn sheet(title: Str, panels: [Html], panels_width: Int, panels_height: Int) -> Text {
  width = gap + max(panels_width, title.char_count() * 85)
  height = title_height + panels_height
  svg: Html = """
    <svg xmlns="http://www.w3.org/2000/svg" viewBox="0 0 {width} {height}"
      width="{width / 5}" height="{height / 5}" font-family="Helvetica, Arial, sans-serif" fill="#26303f">
    <rect width="{width}" height="{height}" fill="#fff"/>
    <text x="{gap}" y="220" font-size="140" font-weight="bold">{title}</text>
    {panels}</svg>
    """
  svg.text()
}

fn backdrop(crop: Crop, number: Int) -> Html {
  """
    <rect width="{crop.width}" height="{crop.top}" fill="#fbf8f2"/>
    <rect y="{crop.top}" width="{crop.width}" height="100" fill="#ece5d8"/>
    <circle cx="140" cy="140" r="85" fill="#35527c"/>
    <text x="140" y="174" font-size="96" text-anchor="middle" fill="#fff">{number}</text>
    """
}

fn scene(exercise: Exercise, frame: Frame, options: Options) -> List<Html> {
  furniture = props_in(exercise.room).flat_map(surface => prop_shapes(exercise.room, surface))
  var pieces = List<Html>()
  for shape in furniture + figure_shapes(frame.body) {
    pieces.push("<path d='{shape.path}' fill='{shape.color}'/>")
  }

  if options.shows_balance { pieces.extend(balance_marks(frame)) }
  pieces
}

fn balance_marks(frame: Frame) -> List<Html> {
  (x, y) = (frame.center.x, -frame.center.y)
  color = if frame.balance == :steady { "#16866b" } else { "#d43d35" }
  var marks: List<Html> = [
    "<path d='M{x} {y}V35' stroke='{color}' stroke-width='12' stroke-dasharray='30 18'/>",
    "<circle cx='{x}' cy='{y}' r='36' fill='{color}' stroke='#fff' stroke-width='12'/>",
  ]
  if frame.base is some(base) {
    marks.push("<path d='M{base.back} 50H{base.front}' stroke='#16866b' stroke-width='30'/>")
  }

  marks
}

// A frame with no caption is labeled with its time.
fn caption(exercise: Exercise, frame: Int) -> Text {
  keyframe = exercise.keys.first_where(it => it.frame == frame and not it.caption.is_blank())
  if keyframe is some(captioned) { captioned.caption } else { words.time(frame) }
}

fn caption_lines(crop: Crop, lines: [Text]) -> List<Html> {
  var texts = List<Html>()
  for index, line in lines {
    texts.push("<text y='{crop.top + 240 + index * line_height}' font-size='92'>{line}</text>")
  }

  texts
}

// Breaks text between words, or inside a word that's longer than a line.
fn wrapped(text: Str, width: Int) -> List<Text> {
  var lines = List<Text>(), line = ""
  for word in text.words() {
    if line.char_count() + 1 + word.char_count() > width and not line.is_empty() {
      lines.push(replace(edit line, ""))
    }

    if not line.is_empty() { line.push(' ') }
    for letter in word.chars {
      if line.char_count() == width { lines.push(replace(edit line, "")) }
      line.push_char(letter)
    }
  }

  lines + [line]
}

expect wrapped("sit up and reach", 9) == ["sit up", "and reach"]
expect wrapped("a überlanges", 6) == ["a", "überla", "nges"]
