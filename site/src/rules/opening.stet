// Reads an exercise from a file. No Exercise can have a value that its field doesn't allow, but a
// file of the first version would be changed to fit as it's decoded, and a patient's limits mustn't
// change unnoticed. So a file only opens once its values have been looked at as they're written.
import json { Json }
import ./exercise { Exercise, Unfitted, fitted, longest_caption, longest_title }
import ./joints { Limits, is_allowed_lean }
import ./room { Room }
import ./timeline { Keyframe }

data Unchecked is Json { title: Text, limits: Limits, room: Room, keys: List<Keyframe> }

pub table Excess | reason: Str {
  limit          | "a joint limit is beyond what can be entered"
  furniture      | "some furniture is too high, too low or outside the room"
  lean           | "a key pose leans too far"
  tilt           | "a foot tilts too far"
  title          | "its title is too long"
  caption        | "a caption is too long"
}

pub type Opening = opened(Exercise) | out_of_range(Excess) | unreadable

pub fn read_exercise(text: Str) -> Opening {
  file = as_written(text) else return :unreadable
  if excess_in(file) is some(excess) { return :out_of_range(excess) }
  :opened(json.try_decode<Exercise>(text) else return :unreadable)
}

// Reads what the browser kept in today's version, with each value made the nearest that's allowed.
// The decoder does that by itself for what the first version kept.
pub fn changed_to_fit(text: Str) -> Exercise? {
  (version, fields) = try version_and_fields(text)
  if version != 2 { return none }
  fitted(try json.try_decode<Unfitted>(fields))
}

fn as_written(text: Str) -> Unchecked? {
  json.try_decode<Unchecked>((try version_and_fields(text)).1)
}

// The first version wrote no number, and both have the fields that are read here.
fn version_and_fields(text: Str) -> (Int?, Text)? {
  var tree = try json.Tree.read_json(text)
  version = tree.remove("stet_version")?.as_int()
  (version, tree.json())
}

fn excess_in(file: Unchecked) -> Excess? {
  if not file.limits.are_allowed() { return :limit }
  if not file.room.is_allowed() { return :furniture }
  if not file.keys.all(it => is_allowed_lean(it.pose.lean)) { return :lean }
  if not file.keys.all(it => it.pose.has_allowed_tilts()) { return :tilt }
  if file.title.char_count() > longest_title { return :title }
  if file.keys.any(it => it.caption.char_count() > longest_caption) { return :caption }
  none
}
