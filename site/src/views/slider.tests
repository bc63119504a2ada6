import test_tabs { css, wait }
import ../helpers { open_desktop, open_phone, point_in, readings, saved_plant, whole_page }

with test_tabs

test "a finger sets the hour by a tap or a drag, even one that ends where the thumb was" {
  set_time_limit(120s)
  tab = open_phone()
  tab.tap("Hour")
  expect tab.texts(css(".clock strong")) == ["12:00"] and tab.value("Hour") == "12"
  width = tab.bounding_box("Hour").width
  for (from, to, hour) in [(0.58, 0.5, 12), (0.5, 1.0, 17)] {
    tab.finger_down("Hour", from * width, 12.0)
    tab.finger_move("Hour", to * width, 12.0)
    tab.finger_up()
    expect tab.texts(css(".clock strong")) == ["{hour}:00"] and tab.value("Hour") == "{hour}"
  }
}

test "Escape doesn't end a drag of the hour, which is no step of Undo" {
  set_time_limit(120s)
  tab = open_desktop()
  tab.hover("Hour")
  tab.pointer_down()
  expect tab.texts(css(".clock strong")) == ["12:00"]
  tab.press("escape")
  expect tab.texts(css(".clock strong")) == ["12:00"]
  end = point_in(tab, tab.bounding_box("Hour"), across: 1.0)
  tab.point_at(whole_page, end.x, end.y)
  tab.pointer_up()
  expect tab.texts(css(".clock > *")) == ["17:00", "166 rays caught"] and tab.is_disabled("Undo")
}

// The browser gives a finger to a control that's near it.
test "a tap that just misses a slider sets it too" {
  set_time_limit(120s)
  tab = open_phone()
  tab.scroll_by(css(".timeline"), 0.0, 200.0)
  wait(1s)
  edge = point_in(tab, tab.bounding_box("Tilt"), across: 0.8, down: 1.0)
  tab.finger_down(whole_page, edge.x, edge.y + 3.0)
  tab.finger_up()
  expect readings(tab)[2] == "29° up" and saved_plant(tab)[0].tilt == 29
}

test "a touch that stops a coasting page is no tap" {
  set_time_limit(120s)
  tab = open_phone()
  tab.finger_down("Turn", 20.0, 12.0)

  // A test's page never coasts, so these stand in for that, and for a touch that can't be refused.
  tab.fire_event(css("main"), "scroll")
  tab.fire_event("Turn", "touchstart")
  tab.finger_up()
  expect readings(tab)[1] == "290° W" and tab.is_disabled("Undo")
}

test "an interrupted touch puts the leaf back, and the slider's keys still work" {
  set_time_limit(120s)
  tab = open_phone()
  tab.finger_down("Turn", 100.0, 12.0)
  tab.finger_move("Turn", 0.0, 12.0)
  expect readings(tab)[1] == "0° N"
  tab.cancel_touch()
  expect readings(tab)[1] == "290° W" and tab.value("Turn") == "290" and tab.is_disabled("Undo")
  tab.press_in("Turn", "right")
  expect readings(tab)[1] == "291° W"
}
