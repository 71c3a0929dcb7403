// Ways to open the page, and to give it a show.
import json
import test_tabs { BrowserTab, open_blank_tab, open_tab }
import ./sample_shows { phrase_show }
import ../rules/show { Show }
import ../rules/timeline { Time }

pub fn open_show(show: Show) -> BrowserTab {
  tab = open_tab("/")
  store_show(tab, show)
  tab.reload()
  tab
}

pub fn open_phrase_show(length: Time, breaks: [(Time, Time)]) -> BrowserTab {
  open_show(phrase_show(length, breaks))
}

// The Breakfast Programme, freshly loaded on a touch screen.
pub fn open_by_touch(width: Int, height: Int = 800) -> BrowserTab {
  tab = open_blank_tab()
  tab.add_touch_screen()
  tab.resize(width, height)
  tab.visit("/")
  tab
}

// The page takes this for another tab's change.
pub fn store_show(tab: BrowserTab, show: Show) { tab.store(:unsent, "show", json.encode(show)) }

// A 40-second show with two breaks, the first of which is in the panel.
pub fn open_first_break() -> BrowserTab {
  tab = open_phrase_show(400, [(125, 175), (300, 320)])
  tab.press_in("Break 1", "enter")
  tab
}
