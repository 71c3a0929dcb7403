import test_tabs { BrowserTab, css }
import ../helpers { FakeSpeaker, listen, open_by_touch }
import ../state/speaker { Speaker }

with test_tabs, Speaker = FakeSpeaker {}

fn readings(tab: BrowserTab) -> List<Text> { tab.texts(css(".reading")) }

test "a swipe up from Tempo only scrolls the page" {
  set_time_limit(120s)
  tab = open_by_touch(390)
  tab.tap("Play the show")
  x = tab.bounding_box("Tempo").width * 0.8
  tab.finger_down("Tempo", x, 12.0)
  top = tab.bounding_box("Tempo").y
  tab.finger_move("Tempo", x, -188.0)
  tab.finger_up()
  listen(500ms)
  expect tab.bounding_box("Tempo").y < top - 100.0
  expect readings(tab)[0] == "126 bpm" and tab.value("Tempo") == "126"
  expect tab.is_disabled("Undo") and tab.is_visible("Pause the show")
  tab.reload()
  expect readings(tab)[0] == "126 bpm"
}

test "a sideways drag sets Ring out, and one Undo turns it off" {
  set_time_limit(120s)
  tab = open_by_touch(390)
  tab.finger_down("Ring out", 8.0, 12.0)
  tab.finger_move("Ring out", tab.bounding_box("Ring out").width, 12.0)
  expect readings(tab)[3] == "2.0 s"
  tab.finger_up()
  expect readings(tab)[3] == "2.0 s" and tab.value("Ring out") == "20"
  tab.tap("Undo")
  expect readings(tab)[3] == "Off" and tab.value("Ring out") == "0" and tab.is_disabled("Undo")
}
