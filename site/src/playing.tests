// Steps for page tests, which mostly play the first day.
//
// There, clerks wait for 45 minutes, and the office closes at 4:00. Health needs Tax and Records,
// and Notary needs Photo and Tax. The player reaches the five mats at :08, :20, :32, :44 and :56.
import test_tabs { BrowserTab, css, open_tab, wait }

pub fn open_game() -> BrowserTab {
  tab = open_tab("/")
  tab.set_frame_rate(5)
  tab
}

pub fn start_game() -> BrowserTab {
  tab = open_game()
  tab.click("Start strolling")
  tab
}

pub fn text(tab: BrowserTab, selector: Str) -> Text { tab.texts(css(selector)).join(" | ") }

// Three of the office's minutes pass in each second.
pub fn stroll_for(minutes: Int) { wait(1s * minutes / 3) }
