# Reviews

## 2027-01-09, at 5958d62

Two bugs. Places are in the room's units unless they're called pixels, and candles are counted from the left.

### 1. A match that's brought up beside a smoking wick earns a point, and ticks "Relight the smoke"

**Input.** On the page at 1100 by 660, press D. Half a second after he blows out the stub, press and hold the mouse 70 to the left of its wick and 50 below it. After 0.6 seconds, take the match in a tenth of a second to 20 left of the wick, level with it, and hold it there.

**Right answer.** The stub lights, and the score stays 0. README.md gives a point only for a lighting that comes down the smoke "from 30 units or more", and says that holding a match close to a smoking wick is no trick. Here the smoke wasn't burning as the match arrived, and the first of it to burn is 6 to 25 units from the wick.

**What it did.** The score is 1, and so it can count toward the saved best. Waiting 1 or 1.5 seconds after his breath does the same. Played through the rules, these lightings are reported as coming from 40 to 46 units.

- Outside a duel, pinch the second candle, wait a second, and make the same move from its right. "Relight the smoke" is ticked.
- The match needn't move. With `Player.dueling()`, wait for his blow and 0.5 seconds more, and strike at 14 left of the stub's wick and 2 below. The first smoke to burn is 10 to 21 from the wick, the lighting is reported from 33, and the score is 1.

### 2. Resizing a wide window blows candles out

**Input.** Open the page at 1200 by 660, and rest the mouse at pixel (758, 441), between the stub and the villain. Make the window 1920 by 1080 without moving the mouse, as a key for full screen would. Then move the mouse one pixel.

**Right answer.** All five still burn, and nothing is ticked. A swipe is what blows a flame out, and nobody made one. Narrowing the same window to 1000 by 660 leaves all five lit.

**What it did.** Two candles went out, and "Lean" and "Blow out" were ticked. Of 12 resting places, 4 lost a candle and all ticked "Lean". Going from 1920 by 1080 to 1200 by 660, with the mouse at pixel (370, 367), lost one too.

### For the owner to decide

Each of these comes of the ticket's rule that a passing match does what it always did. README.md names the first two.

- **Should a match that's held close to one wick light another that's over 30 away?** Its own flame can. Stand the fourth candle 32 to the right of the first, and let both go cold. Bring a match to 24 right of the first's wick and 12 below. The fourth lights first, though it's 32 from the finger and the first is 27.
- **Should the further of two close wicks ever light first?** With that pair pinched 1.5 seconds ago, strike 12 right of the first's wick and 24 above. The first is 27 away and lights in 0.1 seconds. The fourth is 21 away, and takes 0.43.
- **Should a match that's close from the start earn a point, if the tip of its flame catches the smoke 30 or more up?** It does, if that's in its first fifth of a second. Strike 14 left of the stub's wick and 14 above, 1.25 seconds after his breath: the score is 1. Of 10,420 matches that were struck and held within 30 of that wick, 160 scored. About 145 were of this kind, and the rest were bug 1. A player can't see why one scores and the next doesn't.

### Tried, and found right

- Over 5,000 matches brought to a cold wick from every side, at 15 to 900 units a second, and 1,400 struck beside a wick that had been out for 0.1 to 25 seconds. Each lit it within a second, and none ticked the trick for a cold wick. Pairs of wicks were both lit in time.
- 7,500 runs of level swipes, including slow ones, in slow motion, with the hand left in the room, and on tables up to five minutes old. No candle relit.
- Duels left alone at 62 table sizes, and 250 with random matches, carrying and resizing at 10 to 144 frames a second. The wax, the matches and the points always added up, and nothing panicked.
- On the page: six odd or damaged saved scores, a higher best saved by another tab, keys while the help is open, dragging a candle off the canvas, and pictures of windows from 320 by 568 up.

## 2027-01-09, a second review, at b483254

Three more bugs, all smaller than the two above, which are still open. This review looked at the air, carrying, huddles, scorching, the last of the wax and the layout. Places are given as above.

### 3. After a finger has circled on the spot, its next move stirs the whole room

**Input.** On the page at 1100 by 660 and 20 frames a second, circle the mouse round (0, -450), which is about 150 above the highest flame's tip. Keep to a radius of 8, at three turns a second, for 10 or 15 seconds. Then move it 100 to the right in 0.15 seconds.

**Right answer.** No flame feels it, and nothing is ticked. That's what the same move does after the mouse has rested there for 15 seconds. README.md gives "Lean" for a wave across a flame, and this came near none.

**What it did.** "Lean" was ticked, and the villain complained. With P on, the wind is seen to reach from the top of the window down to the candles, and most of the way across. The longer the circling, the further it reaches.

- It can cost candles. At 390 by 800, circle round (-140, -237) for 8 seconds, and swipe 140 to the right in one frame. Four tries left 3, 3, 3 and 2 lit. After about half a second of circling they left 3, 3, 4 and 4.
- Played through the rules at half width 235, 80 swipes of 140 blew out 104 flames after 8 seconds of circling, and 83 after a quarter of a second or less.
- The rules tick "Lean" this way at 30, 60 and 144 frames a second too. It takes steady circling: a straight wiggle doesn't do it, and nor did one try on the page at 60 frames a second, with a move every 17 milliseconds.

### 4. In a duel, a window that's 641 to 676 pixels wide cuts off the count of vapor

**Input.** Open the page at 641 by 700, and press D. That's about half of a small laptop's screen.

**Right answer.** The footer fits, as it does at 640 and at 683.

**What it did.** The wax count ran on to pixel 677, so the page scrolled sideways, and at 641 the window's edge cut through the Vapor figure. It overflowed at 650, 660 and 670 too. The time, the score and the matches could still be read. A low window, such as 667 by 375, is fine.

### 5. The hint can ask for a match when no candle can ever be lit

**Input.** With `Player()`, let the table burn until the fourth candle, the last alight, has 2,736 units left. That's at 402.5 seconds. Pinch it, and wait 15 seconds. This was played through the rules, and not on the page.

**Right answer.** "The wax is all gone. Press the round arrow for fresh candles." The candle is left with 3 units, and a flame needs more than 30.

**What it did.** The hint is "Press and hold to strike a match. Touch it to the white smoke, or to a wick." A match that's held 25 from the wick for 2 seconds lights nothing, and the hint stays. It's rare, since the pinch has to fall within about four ticks.

### For the owner to decide

- **Does the half second of scorching start afresh at every breath?** README.md says that it "starts afresh once he has blown", but the duel's ticket asks only for half a second on his paper. Light a match on his chest 0.4 seconds before his first breath ends. He blows at tick 111, and is scorched at tick 118. So either that sentence or the program should change.
- **Should a tap on a flame win over the candle beside it?** Stand the stub against the fourth candle, at x = 0, and click the left edge of its flame, at (-9, -132). That pixel is painted as flame, but the click picks up the tall candle, and all five stay lit. A tap pinches up to 22 from a wick, but only up to 8 on that side, which is under 7 pixels on a phone.
- **Should one quick carry ever blow a candle out?** README.md says that carrying makes it gutter, and shaking blows it out. Drag the first candle to (506, -300) at 1,200 units a second, and let go: it goes out. Level trips along the whole table didn't do that.

### Tried, and found right

- 1,200 swipes at ten slopes, from level to straight down, at half widths 235 and 540. No candle relit. Nor did any that was pinched in a huddle of two to four, or blown out in one by the villain.
- Following the hint for "Relight the smoke", 144 ways. Each ticked it. A wave at 150 ticked "Lean" at 10 to 360 frames a second, in slow motion too. The arrows without Shift blew nothing out, and a swipe needs about the same speed on any screen.
- Resizing between half widths 235 and 540 in each of the ten ticks after a breath. In the first two he can miss, but no other candle goes out.
- On the page: a table left for eight minutes, a best of 3 that couldn't be saved and then a win with 1 once it could (3 is saved), scrolling the help by the arrows, Ctrl or Alt with D, the keys after a result is dismissed, and a duel in windows from 100 by 60 to 3840 by 300.
