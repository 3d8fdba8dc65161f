# Reviews

## 2027-01-08, at 313d37e

### Bugs

**1. Keeping the day costs a win, if the browser is killed soon after it.**

- Input: in a new Chromium profile, play Monday of week 1 without Hurry, leaving shoes at 9:05, 9:41, 10:17, 10:53 and 11:29. The permit is granted at 12:32, and the record is saved. Ten seconds later, kill the whole browser with SIGKILL, as a crash would. Open the page again in that profile.
- Right answer: Tuesday's briefing, with Monday's three stars in the record. The ticket's second "Must hold" and README.md both say that keeping a day never costs a saved result.
- What it did: there was no record, and Monday came back paused at 11:49. The same happened with a kill 30 or 40 seconds after the win. The win survived a kill after 60 seconds, and an ordinary quit after one.
- It's keeping the day that costs it. Before days were kept, at 425fa01, the win survived the same kill after 10 and after 30 seconds. Today's page also kept it after 10 seconds when its writes to the key "day" were thrown away.
- README.md did warn that a killed browser may lose its last minute of saves, but not that keeping the day makes that worse. If the owner accepts it, the rule needs that exception.

**2. On a phone, Days is cut off at the right once days have been won.** This one is minor.

- Input: win Monday, Tuesday and Wednesday of week 1 (I stored their results), and open Days at 390 by 844.
- Right answer: whole tiles with their best times, as there are before any win.
- What it did: the third column runs off the dialog, which has to be scrolled sideways. Wednesday's tile reads "Wednesd", and of its 1:56 only the "1" shows. The contents are 379 pixels wide in a dialog of 348. One win is enough to make it scroll, there and at 320 by 568.

### For the owner to decide

- **Should Ask in a second tab count as help in the first?** Pause Monday at 9:02, open a second tab, press A there, read the whole plan and close the tab. Carry on in the first: the try isn't helped, even after a reload. It follows from "a tab that's already open goes on with its own day", and asking and then restarting gives the same plan for free, so I haven't called it a bug.

### What I tried, and found right

- A drop at every tick of all fifteen days, 30,900 in all. No turn with "Good timing" was missed, and none that was ruled out was met.
- About 42,000 moments of random play with presses, Back and Ask. Each came back whole from its saved text. In the 22,000 that had a plan, the steps won, and never later than was promised. The planner also agreed with the plain regular in 4,000 more random tries.
- The built page in Chromium, with real key, mouse and touch events: Ctrl+R and other browser keys, Caps Lock, keys while the focus is outside an open dialog, and double clicks and taps on Days, Ask, Help, Back and their dialogs' buttons at six sizes.
- Storage that's full or blocked, and leaving the site and coming back. Kept days on the last tick before closing and before a win, just after each, round the first stop, with negative numbers, and with 20,001 presses.

I didn't try a real phone or another browser, or listen to the sounds.
