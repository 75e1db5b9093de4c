// Finds a value in a file that no field allows. No Exercise can have one, but a file of the first
// version would be changed to fit as it's read, and a patient's limits mustn't change unnoticed.
import json { Json }
import ./exercise { longest_caption, longest_title }
import ./joints { Limits, is_allowed_lean }
import ./room { Room }
import ./timeline { Keyframe }

data Unchecked is Json { title: Text, limits: Limits, room: Room, keys: List<Keyframe> }

pub table Excess | reason: Str {
  limit          | "a joint limit is beyond what can be entered"
  furniture      | "some furniture is too high, too low or outside the room"
  lean           | "a key pose leans too far"
  title          | "its title is too long"
  caption        | "a caption is too long"
}

pub fn excess_in(text: Str) -> Excess? {
  var tree = try json.Tree.read_json(text)
  _ = tree.remove("stet_version")  // Both versions have these fields.
  file = try json.try_decode<Unchecked>(tree.json())
  if not file.limits.are_allowed() { return :limit }
  if not file.room.is_allowed() { return :furniture }
  if not file.keys.all(it => is_allowed_lean(it.pose.lean)) { return :lean }
  if file.title.char_count() > longest_title { return :title }
  if file.keys.any(it => it.caption.char_count() > longest_caption) { return :caption }
  none
}
