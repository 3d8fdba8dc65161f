import test_tabs { css }
import ../page_helpers { open_game }

with test_tabs

test "the help says that taking out a doomed shoe keeps the star" {
  tab = open_game()
  tab.click("Help")
  expect tab.has_text(css("dialog p"), "a doomed shoe keeps the star for never losing a place")
}

test "the help explains Back, Ask and what they cost" {
  tab = open_game()
  tab.click("Help")
  for words in [
    "The stops are :00, :12, :24, :36 and :48.",
    "presses only at :05, :17, :29, :41 and :53",
    "A win with help earns only the first star.",
    "Go back in time",
    "Ask a regular",
  ] {
    expect tab.has_text(css("dialog"), words)
  }
}

test "the help says that the day is kept" {
  tab = open_game()
  tab.click("Help")
  expect tab.has_text(css("dialog p"), "The day that you’re in the middle of is kept")
}
