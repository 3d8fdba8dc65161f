# Two Shoes, Five Lines

A one-button game. At a sleepy permit office, people hold their places in line with shoes and sit in the shade. You need five stamps before closing, some windows want other windows' stamps first, and you have only two shoes.

It's a page of HTML and SVG, written in Stet. Stet's pages are experimental, and this one has only been tried in Chromium.

    stet run --watch    # serves the page, and needs Node 22.15 or later
    stet prove          # proves the claims
    stet test           # runs the tests, a few of which need Chromium
    stet build && slow/killed_browser.py site/tmp/site    # kills Chromium after a win

## How to play

You stroll past the five windows once an hour, which takes 20 seconds. **Press Space, the red button or the courtyard** to leave a shoe at the back of the nearest line, or to reclaim the one that's there.

Each folder ahead takes about ten minutes. When your shoe reaches the front, the clerk calls for a while, and you have to cross that window's mat before the call ends. So the best wait is a little under a lap, and it pays to join a line while your other shoe is still earning the stamp that it needs.

There are fifteen days, to play in any order. They bring drowsy and brisk clerks, naps, parcels, and Fridays with no estimates. A win without help earns a star, with one more for losing no place, and one for matching a regular's time. You can watch the regular afterward. Your best results are kept in the browser, and so is the day that you're in the middle of.

P pauses, H hurries, B goes back, A asks a regular, R restarts, M mutes, D chooses a day, and ? explains. The letter keys go by the letter that's typed, so on a keyboard that isn't Latin, use the buttons.

### Going back, and asking a regular

Neither does anything at the briefing, after a win or while you watch a regular.

**Back** goes to the latest stop before the minute on the clock, even after a lost day. The stops are :00, :12, :24, :36 and :48. The day is paused, with Hurry off, just as it was before any press at that moment, and what came after is forgotten. Going back to 9:00 is a Restart.

**Ask** pauses, and lists the presses with which a regular would finish from here. "Take the next step" strolls on to the first of them and makes it. If a regular couldn't finish, Ask offers the latest earlier stop from which they could, and so does the report of a lost day. Once a day is lost, Ask opens that report.

A regular knows how long everyone will take, but presses only at :05, :17, :29, :41 and :53, so **finer timing may still win** where they couldn't. They leave only shoes that will earn a stamp. They keep a waiting shoe only if it will earn one, and otherwise take it out or fetch it at the first chance. They give the plan that finishes soonest, and then has the fewest presses.

Once you've gone back or opened Ask, that try is **helped** until the day starts afresh. A helped win earns only the first star. Its time is saved as usual, and a better earlier result is kept. Asking in a second tab doesn't mark the first tab's try.

### Keeping your place

Reload, or open the page later, and your day is back as it stood, with no office time gone. It's paused, with Hurry off and no dialog open, and no old sound plays again. Back still reaches its earlier stops, and a helped try is still helped.

Only one day is kept: the one that you played last, in whichever tab. A tab that's already open goes on with its own. A day stops being kept once it's won or lost, or you restart it or choose another. The page then opens at the briefing of the first day that you haven't won, as it does if the kept day can't be read. With all fifteen won, it opens on the last day. If the browser won't store the day, the game plays on and says nothing.

**Keeping a day, or failing to, never costs a saved result.** A win survives even if the whole browser is killed ten seconds after it, since each is saved a second time, as a receipt that goes to the disk at once. After a kill, the page may open on an earlier moment, even of a day that you went on to win, but that day's result is in Days. The opening day is chosen before wins come back from their receipts, so it may be one that's won. If the browser refuses IndexedDB, a kill can still cost a recent win.

**Nor does damage to another result.** A saved result that can't be read, or has impossible stars or a time before opening, is left out, and the rest count. A day that's listed twice gets its best stars and its best time. A record that isn't a list of results at all counts for nothing, and is copied to the key "record.unread" before it's replaced. Wins that still have their receipts come back when the page opens.

## The rules, and how they're checked

**Proved,** for any office and any presses:

- **Lines are served strictly in order.** Nobody is ever ahead of someone who joined earlier. A shoe that you leave goes behind everyone, and taking one out leaves the rest in order. Each tick of the clock gives one tick to the front place of every line, which goes just when its turn runs out or you meet the clerk. Neighbors join at the back.
- **You always own exactly two shoes.** Each is on your foot, in one line or set aside by one window. The lines hold a place for it only when it's in one, and then exactly one. No window has both shoes, and one that has stamped your form has neither.
- **A clerk stamps your form exactly when** you're on the mat, during your turn, with the required stamps, before closing. A press never gives a stamp, and nothing takes one away. Each line is the nearest for twelve minutes of every hour, and its mat takes the last four.
- **Otherwise the place is lost.** If you meet the clerk without the stamps, the shoe goes back on your foot. If your turn runs out, it's set aside on that very tick.
- **A press acts only at the nearest window.** It reclaims the shoe that's in line or set aside there, or else leaves one that you're wearing.
- **A press is ignored in just two cases,** if there's a shoe to leave or reclaim: you have the nearest window's stamp already, or its clerk is calling you and walking on would earn the stamp on this pass.
- Nothing changes once the day is over.
- No star is earned without all five stamps. An unhelped win earns one, a second exactly when no turn was missed or refused, and a third exactly when it's less than four minutes behind the time to beat.
- **A helped try never earns more than one star,** and a helped win earns just the first. Going back to any stop after 9:00 marks a try as helped, and no press, stroll or step takes the mark away. That opening Ask marks it too is only tested.
- **Going back gives exactly the day that you had at that stop.** Each stop is kept as it's reached, before any press there, and stays as it was until you go back past it. What a press or a tick does next depends on that day alone, so the same presses give the same day again.
- Back's stop is the latest before the minute on the clock. "Go back to" offers the latest stop that Back could reach from which a regular finds a plan, or else 9:00.
- **A kept day comes back whole.** What's kept is the day's number, the time, your presses and whether you had help. For any try that's under way on one of the fifteen days, those four rebuild the very same lines, shoes, stamps, stops and help. So the same presses from there earn the same stamps at the same times. Anything that real play couldn't have left is refused. That the page does save your latest moment, and loads it again, is only tested.
- **Keeping or dropping a day never overwrites your results.** It writes only to the day's own place in the browser's storage, and what it writes reads back as that day. That's all that's proved of "never costs a saved result".
- Adding a try to your record does nothing unless it's a win. Then the day gets that try's stars and time, or the earlier ones where they're better, and no other day changes.
- Putting wins back into your record after a kill loses no star or time that either had, and makes none up. That each win gets a receipt, and that it's found again, is only tested.
- **The advice says "If you join the line" exactly when** one press while strolling would leave a shoe in that line, and "If you fetch and rejoin" when it would take two. It says "Your place" when a shoe is in the line already, and otherwise "Passing".
- The time that's forecast for meeting a clerk is never one that has gone by.

These proofs are about the rules, and not about how the page uses them or shows them. They don't say that the estimates, a regular's plan or the time to beat are right, or that the code never hangs or panics. The compiler also checks that the loop which moves the clock and saves a win plays no sound, so that a broken speaker can't stop it.

**Checked on every call:** before Ask gives a plan, its steps are played out by the real rules, and then the walk that follows. The time that it gives is when that wins. If it didn't win, Ask would panic rather than give it.

**Only tested:**

- That a regular finds a plan whenever their rules allow one, and that it's the soonest and then has the fewest presses. From random moments of the real days, the planner is compared with a plain second regular, who tries every way of pressing.
- That asking again after each step never gives a later time, and that the steps and then walking on win at the last time given.
- That the page after Back is the page that was, and that no old sound plays again.
- When the page keeps a day and drops it, from one tab or several, and that it opens on that day paused and silent. Random play with reloads is compared with the same play with pauses.
- That a kept day which can't be read, or storage that's full, changes nothing else. That a kept day never takes the room that a win needs is tested against Chromium's real quota.
- That each neighbor joins once, who's in line at opening, and the details of the log that feeds the news and the chart. Random play on the real days is compared with a plain second version of the game, which works out each press for itself, and the turns' times are compared with plain arithmetic.
- That every day can be won with an hour to spare, by drops that the estimates approve of. The time to beat comes from the same planner as Ask's, so it may not be the best possible. On the second Wednesday, better timing beats it by an hour. With one shoe, that planner wins no day.
- That folders, parcels and naps take as long as the help says.
- That a turn which the advice calls good timing is never missed, and one that it rules out is never met. The shoes' cards and the button's "Nearly there" are held to their word in the same way.
- That the timeline marks your next passes before closing, and says "here now" while you're on the mat.
- That the clock never runs behind a dialog, which is checked after every step of every page test.
- That looking at Days or the help, and going back to a day that you have under way, never changes the clock, a line, a shoe or a stamp. Random play with such looks is compared with the same play with pauses.
- That one click or tap on the courtyard is exactly one press, whatever appears, moves or goes under the pointer meanwhile. A right click, a finger that scrolls and a click that closes a dialog are none. The red button takes exactly one press at every side and corner of its face, by mouse or by touch.
- That every tile in Days is whole, with its stars clear of its time and nothing to scroll to sideways, at random sizes from 320 wide and with random days won.
- Everything else on the page: what's drawn and said, the clock's pace, the keys, when a sound plays, and that the buttons and the advice, with or without chalk, are in sight at sizes from 320 by 568 to 1280 by 1024. At 390 by 844, so are the form's five boxes.
- That a win survives a kill. Random wins and reloads are mixed with kills that put local storage back to an earlier state, and slow/killed_browser.py kills a real Chromium ten seconds after a win.
- Saving, from one tab or two. Watching a regular saves nothing.
- That each saved result counts as it would alone, with any JSON in place of another or of its parts.

**Only tried by hand,** in Chromium: the pause when the window loses the focus, that the day goes on when the browser's audio fails, and that Ask opens without a wait. It took under 50 ms on four days, both at 9:00 and just before closing, when it has the most stops to try. The pause when the tab is hidden is tested. The day is saved on every tick, and with 4,200 presses kept the page still opened in under 150 ms and hurried at 60 frames a second.

**Not checked:** how the sounds sound, and a real phone throwing the page away.

## Choices that the brief left open

- Arriving means crossing the mat, and needs no press.
- A shoe whose turn you missed stays by its window until you press there to fetch it.
- A press is ignored in two cases where it could only hurt: at a window whose stamp you have, and while a clerk is calling you, your stamps are in order and you'll reach the mat in time. The button says so. Any other shoe can be taken out, whether it's called too early to be met or is about to be called.
- A neighbor who finds six places in a line waits out of sight for room. You can always join, and so may get ahead of one who came before you.
- Taking a shoe out of line gives up the place, but doesn't cost the star for losing none, since noticing in time that it's doomed is a skill. The help says so.
- Outside a dialog, Space is always the game's button. Enter works the button that has the focus.
- R, Restart and choosing a different day drop the day in progress at once, without asking.
- Choosing today in Days leaves your own day paused as it stood. Once it's over, or while you watch a regular, that starts it afresh.
- The report opens by itself 1.2 seconds after your day ends, unless you've opened it already or another dialog is open. "See how it went" opens it at any time.
- While you watch a regular, the advice and the shoes' cards are what the regular would read, and it's the regular who presses.
- Leaving the tab or the window pauses the day.
- While the clock still shows 9:00 there's no earlier stop, and Back is a Restart.
- "Go back to" offers only stops that Back would reach, so never the minute that's on the clock.
- If you ask while the clock shows one of a regular's minutes, such as 9:05, they can still press in it, however much of that minute has gone.
- A regular may press twice in one minute, to take back a shoe and rejoin that line. They may also give up a place that could earn a stamp, if that finishes sooner.
- "Take the next step" plays the sounds of whatever happened on the way, all at once.
- On a tall phone, the form's boxes are in one row, and the courtyard is a little smaller to make room.
- Ask after a lost day only opens the report, so it doesn't make the try a helped one.
- Strolling, pressing, going back and asking count as playing a day, and make it the kept one. Opening a tab, pausing, Hurry, Days, the help and watching a regular don't.
- Restarting or choosing another day drops the kept day only if it's just as this tab has it. So an old tab can't throw away what you've played since in another.
- Going back after a lost day puts you in the middle of it again, so it's kept again, even before you carry on.
- If the browser stops storing partway through a day, what was kept is dropped, so that a reload never gives an earlier moment in place of the one you had.

## The code

| In site/src | |
|-|-|
| rules/ | The game, with no vars or views. Start at visit.stet. The days are in calendar.stet, going back is in attempt.stet, Ask's answer is in regular.stet, and what's kept of a day is in bookmark.stet, with its proof in replay.stet. The plain versions are in plain_game.tests and plain_regular.tests. |
| play.stet, commands.stet, progress.stet, kept_day.stet | The state, the frame loop and saving. The record and the kept day are in local storage, and each win also has a receipt in IndexedDB. |
| wording.stet, honest_heading.stet | What the page says about a visit, and the proof of the advice's heading |
| sound.stet, speaker.stet | The tunes, and the device that plays them |
| scene/ | The courtyard |
| panel/, dialogs/ | Everything round it |

The page uses Stet's look, icons, dialogs and shortcuts. It leaves out toasts, because the news has to follow the office's clock and stay clear of the lines; tooltips, because every button has a label; and the data table, because the calendar is a grid of buttons with nothing to sort.
