# Reviews

## 2027-01-08, at 313d37e

### Bugs

**1. Keeping the day costs a win, if the browser is killed soon after it.**

- Input: in a new Chromium profile, play Monday of week 1 without Hurry, leaving shoes at 9:05, 9:41, 10:17, 10:53 and 11:29. The permit is granted at 12:32, and the record is saved. Ten seconds later, kill the whole browser with SIGKILL, as a crash would. Open the page again in that profile.
- Right answer: Tuesday's briefing, with Monday's three stars in the record. The ticket's second "Must hold" and README.md both say that keeping a day never costs a saved result.
- What it did: there was no record, and Monday came back paused at 11:49. The same happened with a kill 30 or 40 seconds after the win. The win survived a kill after 60 seconds, and an ordinary quit after one.
- It's keeping the day that costs it. Before days were kept, at 425fa01, the win survived the same kill after 10 and after 30 seconds. Today's page also kept it after 10 seconds when its writes to the key "day" were thrown away.
- README.md did warn that a killed browser may lose its last minute of saves, but not that keeping the day makes that worse. If the owner accepts it, the rule needs that exception.

**2. On a phone, Days is cut off at the right once days have been won.** This one is minor.

- Input: win Monday, Tuesday and Wednesday of week 1 (I stored their results), and open Days at 390 by 844.
- Right answer: whole tiles with their best times, as there are before any win.
- What it did: the third column runs off the dialog, which has to be scrolled sideways. Wednesday's tile reads "Wednesd", and of its 1:56 only the "1" shows. The contents are 379 pixels wide in a dialog of 348. One win is enough to make it scroll, there and at 320 by 568.

### For the owner to decide

- **Should Ask in a second tab count as help in the first?** Pause Monday at 9:02, open a second tab, press A there, read the whole plan and close the tab. Carry on in the first: the try isn't helped, even after a reload. It follows from "a tab that's already open goes on with its own day", and asking and then restarting gives the same plan for free, so I haven't called it a bug.

### What I tried, and found right

- A drop at every tick of all fifteen days, 30,900 in all. No turn with "Good timing" was missed, and none that was ruled out was met.
- About 42,000 moments of random play with presses, Back and Ask. Each came back whole from its saved text. In the 22,000 that had a plan, the steps won, and never later than was promised. The planner also agreed with the plain regular in 4,000 more random tries.
- The built page in Chromium, with real key, mouse and touch events: Ctrl+R and other browser keys, Caps Lock, keys while the focus is outside an open dialog, and double clicks and taps on Days, Ask, Help, Back and their dialogs' buttons at six sizes.
- Storage that's full or blocked, and leaving the site and coming back. Kept days on the last tick before closing and before a win, just after each, round the first stop, with negative numbers, and with 20,001 presses.

I didn't try a real phone or another browser, or listen to the sounds.

## 2027-01-08, a second review, at acc4d47

The code is the same as in the review above. This one looked mostly at the built page, in Chromium.

### Bugs

All three are small. The first two lose a press without a sign, while the clock runs on.

**1. A mouse click on the courtyard is lost if what's under the pointer goes away during it.**

- Input: on Monday of week 1 at 1280 by 800, leave shoes at 9:05 and 9:41. Point at the middle of the courtyard, where the news says "Thunk! Photo stamped your form." Click for a tenth of a second, so that the mouse button goes down at 10:15 and comes up at 10:16, when that news goes.
- Right answer: a shoe is left at Tax. README.md says that pressing the courtyard leaves one, and that a press is ignored in just two cases. The red button said "Leave a shoe at Tax" throughout.
- What it did: nothing, five times out of five. The shoe was still "On your foot". The same click left the shoe when it was 60 pixels lower, or a quarter of a second sooner, and so did a touch.
- A click is lost in the same way on a kiosk's "STAMPED" as that goes, and on the dotted shoe at the back of Photo's line as 9:11 turns to 9:12.

**2. The top edge of the red button doesn't take a press.**

- Input: start Monday of week 1, and at 9:05 click "Leave a shoe at Photo" 2 pixels below its top edge, at 1280 by 800. Or tap there, at 390 by 844.
- Right answer: a shoe is left at Photo, as it is 6 pixels below the edge.
- What it did: nothing, and both shoes stayed on. That's so for the top 4 pixels of about 65, every time, by mouse and by touch, with presses from 30 to 150 ms long.

**3. One kind of impossible stars takes the other results with it.** It needs a record that has been edited or damaged.

- Input: store `{"bests":[[5,{"stars":2,"finished_at":1500}],[6,{"stars":2.5,"finished_at":1500}]]}` under the key "record", open the page, and open Days.
- Right answer: "You have 1 of 15 permits", as with 4 in place of 2.5. README.md says that a result with impossible stars is left out, and the others are kept.
- What it did: "You have 0 of 15 permits". After a win on the first Monday, the record had that win alone. The old text was still in storage, under "record.unread".

### For the owner to decide

- **Should the letter keys work on a keyboard that isn't Latin?** With the P key sending "з", as a Russian layout does, the day didn't pause. Every such key has a button too, so I haven't called it a bug.

### What I tried, and found right

- All fifteen days on the page, won by Ask's steps and then watched. Each ended at the briefing's time, with five bars in the chart and one star, and watching saved nothing.
- About 5,900 random presses, strolls, Backs and steps on the page, with no error, and with just two red shoes in the courtyard on every frame. In 174 of those tries I then reloaded, and the courtyard and the panel were the same, element for element. I left the walker and the small buttons out of that comparison.
- A click or tap outside Days, Ask or the help, over Restart, Back or the red button. It only closes the dialog. Holding Enter presses once.
- The briefing, Ask, the help and both reports on small phones, upright and on their side. The advice and the buttons at seven more sizes, up to 2560 by 1440. Turning the phone during play, dark mode, forced colors and reduced motion.
- A frozen tab, which comes back paused. A processor slowed six times, on which the clock kept its pace and Ask opened in a quarter of a second.
- A win and Mute with storage full. Both say that they couldn't be saved. On a phone that notice covers most of the buttons until it's dismissed.

Touches and the keyboard layout were emulated. I didn't try a real phone, another browser or a screen reader, or listen to the sounds.
