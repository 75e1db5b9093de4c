import test_tabs { open_tab }

with test_tabs

test "the arrow keys act at once in each kind of field but Retime to" {
  (topic, field) = each(
    ("Pose", "Lean"),
    ("Pose", "Near foot tilt"),
    ("Pose", "Length"),
    ("Contacts", "Hips on the seat, to"),
    ("Joint limits", "Knee, most"),
    ("Room", "Seat height"),
  )

  tab = open_tab("/")
  tab.click(topic)
  tab.press_in(field, "up")
  expect tab.is_enabled("Undo")
}
