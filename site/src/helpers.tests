import test_tabs { BrowserTab, css }

// The bars that the timeline draws in a gap, which is counted from 1.
pub fn bars_in(tab: BrowserTab, gap: Int) -> Text {
  tab.texts(css("[aria-label='Gap {gap}'] .block")).join(" ")
}

pub fn start_from(tab: BrowserTab, example: Str) {
  tab.click("Start from…")
  tab.click(example)
}
