// What a person does on the page. Bars and gaps are counted from 1, as they are there.
import test_tabs { BrowserTab, css }

pub fn start_from(tab: BrowserTab, example: Str) {
  tab.click("Start from…")
  tab.click(example)
}

pub fn enter(tab: BrowserTab, field: Str, text: Str) {
  tab.type(field, text)
  tab.press("enter")
}

pub fn use_bar_tool(tab: BrowserTab, bar: Int, tool: Str) {
  tab.click("Bar {bar}")
  tab.click(tool)
}

// Picks a gap on the timeline, whether or not it's flagged.
pub fn pick_gap(tab: BrowserTab, gap: Int) {
  tab.click(css(".gap:is([aria-label='Gap {gap}'], [aria-label^='Gap {gap},'])"))
}

pub fn choose_opening(tab: BrowserTab, gap: Int, opening: Str) {
  pick_gap(tab, gap)
  tab.type("Opening", opening)
}
