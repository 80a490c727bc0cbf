# Reviews

## 2027-01-09, at 5958d62

Two bugs. Places are in the room's units unless they're called pixels, and candles are counted from the left.

### 1. A match that's brought up beside a smoking wick earns a point, and ticks "Relight the smoke"

**Input.** On the page at 1100 by 660, press D. Half a second after he blows out the stub, press and hold the mouse 70 to the left of its wick and 50 below it. After 0.6 seconds, take the match in a tenth of a second to 20 left of the wick, level with it, and hold it there.

**Right answer.** The stub lights, and the score stays 0. README.md gives a point only for a lighting that comes down the smoke "from 30 units or more", and says that holding a match close to a smoking wick is no trick. Here the smoke wasn't burning as the match arrived, and the first of it to burn is 6 to 25 units from the wick.

**What it did.** The score is 1, and so it can count toward the saved best. Waiting 1 or 1.5 seconds after his breath does the same. Played through the rules, these lightings are reported as coming from 40 to 46 units.

- Outside a duel, pinch the second candle, wait a second, and make the same move from its right. "Relight the smoke" is ticked.
- The match needn't move. With `Player.dueling()`, wait for his blow and 0.5 seconds more, and strike at 14 left of the stub's wick and 2 below. The first smoke to burn is 10 to 21 from the wick, the lighting is reported from 33, and the score is 1.

### 2. Resizing a wide window blows candles out

**Input.** Open the page at 1200 by 660, and rest the mouse at pixel (758, 441), between the stub and the villain. Make the window 1920 by 1080 without moving the mouse, as a key for full screen would. Then move the mouse one pixel.

**Right answer.** All five still burn, and nothing is ticked. A swipe is what blows a flame out, and nobody made one. Narrowing the same window to 1000 by 660 leaves all five lit.

**What it did.** Two candles went out, and "Lean" and "Blow out" were ticked. Of 12 resting places, 4 lost a candle and all ticked "Lean". Going from 1920 by 1080 to 1200 by 660, with the mouse at pixel (370, 367), lost one too.

### For the owner to decide

Each of these comes of the ticket's rule that a passing match does what it always did. README.md names the first two.

- **Should a match that's held close to one wick light another that's over 30 away?** Its own flame can. Stand the fourth candle 32 to the right of the first, and let both go cold. Bring a match to 24 right of the first's wick and 12 below. The fourth lights first, though it's 32 from the finger and the first is 27.
- **Should the further of two close wicks ever light first?** With that pair pinched 1.5 seconds ago, strike 12 right of the first's wick and 24 above. The first is 27 away and lights in 0.1 seconds. The fourth is 21 away, and takes 0.43.
- **Should a match that's close from the start earn a point, if the tip of its flame catches the smoke 30 or more up?** It does, if that's in its first fifth of a second. Strike 14 left of the stub's wick and 14 above, 1.25 seconds after his breath: the score is 1. Of 10,420 matches that were struck and held within 30 of that wick, 160 scored. About 145 were of this kind, and the rest were bug 1. A player can't see why one scores and the next doesn't.

### Tried, and found right

- Over 5,000 matches brought to a cold wick from every side, at 15 to 900 units a second, and 1,400 struck beside a wick that had been out for 0.1 to 25 seconds. Each lit it within a second, and none ticked the trick for a cold wick. Pairs of wicks were both lit in time.
- 7,500 runs of level swipes, including slow ones, in slow motion, with the hand left in the room, and on tables up to five minutes old. No candle relit.
- Duels left alone at 62 table sizes, and 250 with random matches, carrying and resizing at 10 to 144 frames a second. The wax, the matches and the points always added up, and nothing panicked.
- On the page: six odd or damaged saved scores, a higher best saved by another tab, keys while the help is open, dragging a candle off the canvas, and pictures of windows from 320 by 568 up.
