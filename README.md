# Two Shoes, Five Lines

This is a one-button game. At a sleepy permit office, people hold their places in line with shoes and sit in the shade. You need five stamps before closing, some windows want other windows' stamps first, and you have only two shoes.

It's a page of HTML and SVG, written in Stet. Stet's pages are experimental, and this one has only been tried in Chromium.

    stet run --watch    # serves the game at the address it prints, and needs Node 22.15 or later
    stet prove          # proves the claims
    stet test           # runs the tests, a few of which need Chromium
    stet build && slow/killed_browser.py site/tmp/site    # kills Chromium after a win

## How to play

You stroll past the five windows once an hour, which takes 20 seconds. **Press Space, the red button or the courtyard** to leave a shoe in the nearest line, or to reclaim the one that's there.

Each folder ahead takes about ten minutes. When your shoe reaches the front, the clerk calls for a while, and you have to cross that window's mat before the call ends. That needs no press. So the best wait is a little under a lap, and it pays to join a line while your other shoe is still earning the stamp that it needs.

P pauses, H hurries, B goes back, A asks a regular, R restarts, M mutes, D chooses a day, and ? explains. These keys go by the letter that's typed, so on a keyboard that isn't Latin, use the buttons.

There are fifteen days, to play in any order. They bring drowsy and brisk clerks, naps, parcels, and Fridays with no estimates. After each, you can watch a regular play it.

### Win the first Monday

Open the game, press Space to start strolling, and press it again at each of these times. A few minutes either way will do.

| Press at | To leave a shoe at | Which is stamped at |
|-|-|-|
| 9:05 | Photo | 10:08 |
| 9:41 | Records | 10:44 |
| 10:17 | Tax | 11:20 |
| 10:53 | Notary | 11:56 |
| 11:29 | Health | 12:32 |

The report says "As of 12:32, the bearer may keep a goat.", and gives you three stars.

## The rules, and how each is checked

What's **proved** holds for any office and any presses. The proofs are about the rules, and not about how the page uses or shows them, and they don't say that the code never hangs or panics. What's **only tested** has been tried on chosen and random cases.

### Lines, shoes and stamps

These are **proved:**

- Lines are served strictly in order. Everyone joins at the back, and taking a shoe out leaves the rest in order. Each tick of the clock gives one tick to the front place of every line, which goes just when its turn runs out or you meet the clerk.
- You always own exactly two shoes. Each is on your foot, holds one place in one line, or is set aside by one window. No window has both, and one that has stamped your form has neither.
- Each line is the nearest for twelve minutes of every hour, and its mat takes the last four.
- A clerk stamps your form exactly when you're on the mat, during your turn, with the required stamps, before closing. A press never gives a stamp, and nothing takes one away.
- Otherwise the place is lost. If you meet the clerk without the stamps, the shoe goes back on your foot. If your turn runs out, it's set aside on that very tick, until you fetch it.
- A press acts only at the nearest window. It reclaims the shoe that's in line or set aside there, or else leaves one that you're wearing.
- With a shoe to leave or reclaim, a press is ignored in just two cases, where it could only hurt. Either you have that window's stamp, or its clerk is calling you and walking on would earn the stamp on this pass.
- Nothing changes once the day is over.

These are **only tested,** partly against a plain second version of the game:

- A neighbor who finds six places in a line waits out of sight for room. You can always join, and so may get ahead of one who came before you.
- Each neighbor joins once, the right ones are in line at opening, and the log behind the news and the chart is right.
- Folders, parcels and naps take as long as the help says.

### Stars

These are **proved:**

- A win earns one star, and nothing else earns any. Without help, it earns another exactly when no turn was missed or refused, and another exactly when it's less than four minutes behind the time to beat. Taking out a doomed shoe costs no star.
- A helped win earns just the first star. Going back to a stop after 9:00 marks a try as helped, and no press, stroll or step takes the mark away.

These are **only tested:**

- Opening Ask marks a try as helped too, though only in its own tab. The mark goes when the day starts afresh.
- The time to beat is a regular's, so it may not be the best possible. On the second Wednesday, better timing beats it by an hour.
- Every day can be won with an hour to spare, by drops that the estimates approve of. With one shoe, a regular wins no day.

### Back

Back goes to the latest stop before the minute on the clock, and forgets what came after. The stops are :00, :12, :24, :36 and :48.

It's **proved** that it picks that stop, and gives exactly the day that you had there, before any press at that moment. The same presses then give the same day again.

It's **only tested** that the page is then as it was, paused, with Hurry off and no old sound played again. Back works even after a lost day. Going back to 9:00 is a Restart, and so is Back while the clock still shows 9:00. Neither Back nor Ask does anything at the briefing, after a win or while you watch a regular.

### Ask

Ask pauses, and lists the presses with which a regular would finish from here. "Take the next step" strolls on to the first and makes it, playing all the sounds on the way at once. If a regular couldn't finish, Ask offers "Go back to", as does the report of a lost day. Once a day is lost, Ask only opens that report, which isn't help.

A regular knows how long everyone will take, but presses only at :05, :17, :29, :41 and :53, so finer timing may still win where they couldn't. They can press for as long as the clock shows such a minute, and twice in it to rejoin a line. They leave only shoes that will earn a stamp. They keep a waiting shoe only if it will earn one, and otherwise take it out or fetch it at the first chance. They give the plan that finishes soonest, even if it gives up a good place, and then has the fewest presses.

It's **proved** that "Go back to" offers the latest stop that Back could reach from which a regular finds a plan, or else 9:00.

Each plan is **checked on every call.** Ask plays it out by the real rules and gives the time when it wins, and would panic rather than give one that didn't.

The rest is **only tested.** The planner is compared with a plain second regular, who tries every way of pressing. Asking again after each step never gives a later time, and the steps win at the last time given.

### The kept day

Reload, or open the page later, and the day that you're in the middle of is back as it stood, with no office time gone.

It's **proved** that any try that's under way on one of the fifteen days comes back whole from its day's number, time, presses and mark of help, with the same lines, shoes, stamps, stops and help. Anything that real play couldn't have left is refused. Keeping or dropping a day writes only to the day's own place in storage, so it never overwrites your results, and what it writes reads back as that day.

These are **only tested:**

- The page saves your latest moment. It opens there paused, with Hurry off and no dialog, and plays no old sound.
- Only the day that you played last is kept, in whichever tab. A tab that's already open goes on with its own.
- Strolling, pressing, asking and going back count as playing, even going back into a lost day. Opening a tab, pausing, Hurry, Days, the help and watching a regular don't.
- A day stops being kept once it's won or lost. Restarting or choosing another drops it too, but only if it's just as this tab has it, so an old tab can't throw away what you've played since.
- With no kept day that can be read, the page opens at the briefing of the first day that you haven't won. With all fifteen won, it opens on the last day.
- If the browser won't store the day, the game plays on and says nothing. What was kept is dropped, so that a reload never gives an earlier moment.

### Saved results

Your best results are kept in the browser.

**Keeping a day, or failing to, never costs a saved result.** A win survives even if the whole browser is killed ten seconds after it, since each is saved a second time, as a receipt that goes to the disk at once. After a kill, the page may open on an earlier moment, even of a day that you went on to win, but that day's result is in Days.

**Nor does damage to another result.** A saved result that can't be read, or has impossible stars or a time before opening, is left out, and the rest count. A day that's listed twice gets its best stars and its best time. A record that isn't a list of results at all counts for nothing, and is copied to the key "record.unread" before it's replaced. Wins that still have their receipts come back when the page opens.

If the browser refuses IndexedDB, a kill can still cost a recent win. The opening day is chosen before wins come back from their receipts, so it may be one that's won.

These are **proved:**

- Adding a try to your record does nothing unless it's a win. Then, even if it was helped, the day gets that try's stars and time, or the earlier ones where they're better, and no other day changes.
- Putting wins back into your record after a kill loses no star or time that either had, and makes none up.

The rest is **only tested,** including that each win gets a receipt and that it's found again. The tests use two tabs, simulated kills, a real kill, Chromium's real quota, and any JSON in place of a result. Watching a regular saves nothing.

### The advice

It's **proved** that the advice says "If you join the line" exactly when one press while strolling would leave a shoe in that line, and "If you fetch and rejoin" when it would take two. It says "Your place" when a shoe is in the line already, and otherwise "Passing". It never forecasts a meeting for a time that has gone by.

These are **only tested:**

- A turn that the advice calls good timing is never missed, and one that it rules out is never met. The shoes' cards and the button's "Nearly there" keep their word too.
- The timeline marks your next passes before closing, and says "here now" while you're on the mat.
- While you watch a regular, it's the regular who presses, and the advice and the cards are what they would read.

### The page

These are **only tested,** as are the keys, the clock's pace, when a sound plays, and all that's drawn and said:

- The red button says what a press will do, or why it would be ignored. Outside a dialog, Space is always that button, and Enter works the one that has the focus.
- A click or tap on the courtyard, or anywhere on the red button's face, is exactly one press, whatever changes under the pointer. A right click, a finger that scrolls and a click that closes a dialog are none.
- Leaving the tab pauses the day, and the clock never runs behind a dialog. A look at Days or the help does just what a pause does.
- Restart and choosing a different day drop the day in progress at once, without asking. Choosing today leaves it paused as it stood, but starts it afresh if it's over or you're watching a regular.
- The report opens by itself 1.2 seconds after your day ends, unless you've opened it already or another dialog is open. "See how it went" opens it at any time.
- The buttons and the advice are in sight from 320 by 568 to 1280 by 1024, and every tile in Days is whole from 320 wide. A tall phone, such as 390 by 844, also shows the form's boxes in one row, and has a smaller courtyard.

Three things were **only tried by hand:** the day pauses when the window loses the focus, it goes on when the browser's audio fails, and Ask opens without a wait. The compiler does check that the loop which moves the clock and saves a win plays no sound. **Nobody has checked** how the sounds sound, or a real phone throwing the page away.

## The code

Start at site/src/rules/visit.stet, which says what a press and a tick do. What's proved of them is beside it, in visit_claims.stet.

| In site/src | What's there |
|-|-|
| rules/ | The game, with no vars or views. The days are in calendar.stet, Back is in attempt.stet, Ask is in regular.stet, and the kept day is in bookmark.stet. |
| rules/session.stet, play.stet, commands.stet, frame_loop.stet | The state of play, and the keys and frames that change it |
| saving.stet, kept_day.stet, progress.stet, receipts.stet | When things are saved, and where. Receipts are in IndexedDB, and the rest is in local storage. |
| wording.stet, sound.stet, speaker.stet | What the page says and plays |
| scene/, panel/, dialogs/ | The courtyard, and everything round it |
| page_helpers.tests, box_helpers.tests, rules/fixtures.tests, rules/random_play.tests | What the tests share |

The spec functions, plain_game.tests, plain_regular.tests and turn_times.tests work the rules out a second time, so keep them independent of the code that they check.

The page uses Stet's look, icons, dialogs and shortcuts. It leaves out toasts, because the news has to follow the office's clock and stay clear of the lines; tooltips, because every button has a label; and the data table, because the calendar is a grid of buttons with nothing to sort.
