# Two Shoes, Five Lines

A one-button game. At a sleepy permit office, people hold their places in line with shoes and sit in the shade. You need five stamps before closing, some windows want other windows' stamps first, and you have only two shoes.

It's a page of HTML and SVG, written in Stet. Stet's pages are experimental, and this one has only been tried in Chromium.

    stet run --watch    # serves the page, and needs Node 22.15 or later
    stet prove          # proves the claims
    stet test           # runs the tests, a few of which need Chromium

## How to play

You stroll past the five windows once an hour, which takes 20 seconds. **Press Space, the red button or the courtyard** to leave a shoe at the back of the nearest line, or to reclaim the one that's there.

Each folder ahead takes about ten minutes. When your shoe reaches the front, the clerk calls for a while, and you have to cross that window's mat before the call ends. So the best wait is a little under a lap, and it pays to join a line while your other shoe is still earning the stamp that it needs.

There are fifteen days, to play in any order. They bring drowsy and brisk clerks, naps, parcels, and Fridays with no estimates. A win earns a star, with one more for losing no place, and one for matching a regular's time. You can watch the regular afterward. Your best results are kept in the browser, but a day in progress isn't.

P pauses, H hurries, R restarts, M mutes, D chooses a day, and ? explains.

## The rules, and how they're checked

**Proved,** for any office and any presses:

- **Lines are served strictly in order.** Nobody is ever ahead of someone who joined earlier. Places are added at the back, serving ends only the front one's turn, and taking a shoe out leaves the rest in order.
- **You always own exactly two shoes.** Each is on your foot, in one line or set aside by one window. The lines hold a place for it only when it's in one, and then exactly one.
- **A clerk stamps your form exactly when** you're on the mat, during your turn, with the required stamps, before closing. A press never gives a stamp, and nothing takes one away.
- **Otherwise the place is lost.** If you meet the clerk without the stamps, the shoe goes back on your foot. When the lines are served, a shoe whose turn has run out is set aside.
- A press changes no line but the nearest, and nothing changes once the day is over.
- No star is earned without all five stamps, and adding a win to your record never makes it worse.

**Only tested:**

- That turns come and go on time, and which move a press makes. Random play on the real days is compared with plain arithmetic.
- That every day can be won with an hour to spare, by drops that the estimates approve of. The regular's time comes from a planner that tries one drop on each pass, so it may not be the best possible. With one shoe, that planner wins no day.
- That a turn which the advice calls good timing is never missed, and one that it rules out is never met.
- Everything on the page: what's drawn and said, the keys, the stars and saving. Tests play with the sound on, but don't listen to it.

## Choices that the brief left open

- Arriving means crossing the mat, and needs no press.
- A shoe whose turn you missed stays by its window until you press there to fetch it.
- A press is ignored where it could only hurt: at a window whose stamp you have, and while a clerk is calling you, your stamps are in order and you'll reach the mat in time. The button says so.
- Taking a shoe out of line gives up the place, but doesn't cost the star for losing none.
- Outside a dialog, Space is always the game's button. Enter works the button that has the focus.
- Leaving the tab or the window pauses the day.

## The code

| In site/src | |
|-|-|
| rules/ | The game, with no vars or views. Start at visit.stet. The days are in calendar.stet. |
| play.stet, commands.stet, progress.stet | The state, the frame loop and saving |
| scene/ | The courtyard |
| panel/, dialogs/ | Everything round it |

The page uses Stet's look, icons, dialogs and shortcuts. It leaves out toasts, because the news has to follow the office's clock and stay clear of the lines; tooltips, because every button has a label; and the data table, because the calendar is a grid of buttons with nothing to sort.
