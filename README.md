# Teasing the Candles

A row of candles that can't burn you, on a 2D canvas. Each flame is a chain of hot puffs that rises from a wick, fed by melting wax and pushed by the air that your hand stirs. A paper villain stands behind them, and his shadow trembles on the wall.

| Do this | And |
|-|-|
| Wave through a flame | It leans. Wave faster and it gutters, or swipe and it blows out. |
| Tap a flame | It's pinched out, and smokes. |
| Press and hold in the air | You strike a match. Touch it to white smoke, and fire runs down to the wick. |
| Hold a match close to a wick that's out | The match dips to the wick, and lights it. |
| Drag a candle | You carry it. Flames that stand close share one tall flicker, and one flame can light another's smoke. |
| Drag the villain | His shadow moves. |

With a keyboard, the arrows move your finger, Shift makes it a swipe, and Space presses. D challenges the villain, F brings fresh candles, S is slow motion, P shows the puffs and the air, and ? is the help. The stub lasts under two minutes and the tall candles about seven. Only your best score in a duel is saved. If your device asks for less motion, the shadow and the light on the wall are steadied.

    stet run --watch    # serves it at http://127.0.0.1:8080
    stet test           # the page's tests need Chromium
    stet prove
    stet release        # writes the site to site/dist

It's written in Stet, whose pages are experimental. It has only been tried in Chromium without a GPU, and with simulated touch.

## A match that's close to a wick

A burning match that's held with your finger within 30 units of a wick that's out lights it within a second, cold or smoking, in a duel or outside one. The times are the room's.

- If two wicks are that close, the nearer lights first, or the leftmost on a tie. The other follows within another second. If the nearer one changes during a dip, the match keeps to the one that it began with.
- A match that's that close for less than a fifth of a second is only passing. Like one that's further off, it lights just what its flame touches.
- Letting go, moving away or a match burning out ends the attempt.
- The match dips to the wick, and lights and scorches from wherever its flame is painted. It never dips to a wick that's more than 30 units from your finger.
- Fire that a match starts while your finger is within 30 units of a wick never ticks "Relight the smoke" there, and earns no point, even in that first fifth of a second.
- A candle that has burned away can't be lit, since a flame needs fuel, and the match takes no notice of it.

## The duel

"Challenge the villain", or D, begins a duel on a fresh table. He blows candles out, and you relight them until midnight, which is 90 seconds away. Fresh candles abandon it.

- **His attack.** He chooses the lit candle that he's gone longest without blowing at: on a tie the nearest, then the leftmost. He walks up beside it, draws breath, blows, and gloats for 2 seconds. His aim is fixed once he starts drawing breath, and he chooses again if the candle goes out first. He can't be dragged.
- **His pace.** He walks 120 units a second and draws breath for 1.5 seconds. From second 30 that's 180 and 1, and from second 60 it's 240 and 0.6. A breath at a shared flame takes twice as long.
- **Matches.** You get five, and each burns for 3 seconds at most. After that, carry a flame.
- **Scorching.** A match or a carried flame that stays on his paper for half a second leaves a mark. He loses his breath and cowers for 4 seconds, and can't be scorched again until he has next blown.
- **Score.** If the candle that he blew at is blown out within a second, you earn a point if it's next lit by fire that caught its smoke 30 units or more from the wick.
- **The end.** You lose once every wick has been out for 3 seconds. At midnight you win if any is lit, and lose if none is. Your best is your highest score in a win that had no slow motion.

Its times are the room's, so slow motion slows them. The help or a hidden tab pauses it, candles and all. No trick is ticked during a duel or its result.

## The rules

Wax, heat and fire change in ticks, 60 to a second. It's proved that any stretch of time is made of nothing but ticks that keep the rules below, and motion that changes no wax, heat or fire. It's proved too that a hand can only move things, stir the air, pinch a flame and strike a match. The compiler checks that no handler melts or burns wax, or heats, cools or lights a wick, except by letting time pass or by bringing fresh candles. That the ticks come at the right rate is only tested.

**Wax is counted in whole units, each solid, melted, dripped or gone as vapor.**
- Proved: each candle's four counts are never negative and add up to what it began with, and the table always holds 2,250,000 units. Only melted wax drips or evaporates, and it never comes back. The wax that leaves a wick in a tick makes one new puff there, with just that much fuel, and a trail never holds more fuel than has left its wick. The four totals that are worked out for the page are the sums over the candles.
- Only tested: how fast wax melts, sets, drips and burns, and that the page shows each total under the right name.

**Fire travels only along an unbroken trail of vapor that is rich enough to burn.**
- Proved: fire starts only in vapor that's already burning, that a lit wick has just given off, or that's rich and is touched by a burning puff of the match or of another candle. Every such touch starts it, whatever the match is doing. In each tick it spreads up to three puffs each way, and only a broken link or a lean puff stops it sooner. A wick that's out lights exactly when the puff that's leaving it burns, and has at least two units of fuel. A room with no fire and no match in it stays dark.
- Proved: the puffs that the room gives to be painted are those very puffs, in the same places. Painting them is only tested.
- Proved: a puff is rich when it has fuel, and at most 50 parts of air to a unit. A link breaks past 16 units of distance, at a pause in the smoke, or where a flame died. A flame reaches 13. Lean smoke never turns rich again, and a spent puff keeps its place until it's the oldest, so its gap stays.
- Only tested: where the puffs are, which includes how smoke drifts and that the match's flame is at its head, and the formula for a distance. So is how much air smoke starts with and takes in, and that it's painted white while it's rich.

**A match never dips to a wick that's more than 30 units from your finger.**
- Proved: a wick is only ever marked as being dipped to while the match is held, the wick is out, and your finger is within 30 units of it.
- Only tested: that it waits a fifth of a second, that the wick does light, how soon, which of two is first, and that the match moves just to the wick that's marked. So is the formula for a distance.

**A point, or "Relight the smoke", comes only from fire that ran 30 units or more down the smoke.**
- Proved: each fire carries the distance from the wick at which it caught, and a fire that catches elsewhere can't change that. A lighting is reported with the distance of the fire that got to the wick. The distance is 0 if, as that fire caught, a match was held with your finger within 30 units of that wick, and the wick could be lit.
- Only tested: that the trick is ticked for 30 or more, and the formula for a distance. The rule for points is below.

**A flame goes out when its wick loses heat or fuel.**
- Proved: a flame goes out in a tick exactly when it was pinched, when the wind leaves its wick too cool, or when its candle has 30 units of wax or fewer. Nothing else takes its heat, and no huddle, flicker or spill can starve it. A candle's tick reports each lighting, and each death with its true cause. A lit wick always has the heat that a flame needs, and a candle that's alight after a tick burned at least two units in it.
- Proved: a wind of up to 220 units a second takes no heat, and only the end of a press that hasn't yet become a sweep, a drag or a match can pinch. A pinch takes every flame that comes within 16 units of it.
- Only tested: what wind a flame feels, and how much heat a stronger one takes. So it's only tested that a swipe blows a candle out, and that one left alone burns to its last unit. It's also only tested that a tap makes a pinch, and that it spares the flames further off.

**On a table that hasn't been rearranged, a candle that's blown out with a level swipe stays out until it's lit.**
- Only tested, on drawn tables and runs of swipes. The rule for fire makes no exception for a neighbor's flame, so this rests on where the smoke is rich.

**A hand that's called away lets go.**
- Proved: it then holds nothing, its match is out, and it has pinched nothing.
- Only tested: that the page calls it away, and lets go of the keys, when the window loses the focus. The tests do that by hiding the tab.

**Changing from the keys to the mouse, or from one finger to another, blows nothing out.**
- Proved: when a different pointer takes over, the hand is there at once, without crossing the room.
- Only tested: that the page tells the pointers apart, and that a hand that crosses nothing stirs nothing.

**Resizing the window lets go of what you hold, and neither it nor the mouse's next small move puts a flame out or ticks a trick.**
- Proved: a hand that's taken away for a resize holds nothing, has pinched nothing, and hasn't stirred the air. Shifting the candles changes no wax, heat or fire, and leaves no wind but the villain's breath.
- Only tested: that the page takes the hand away and lets go of the arrows for every change of size, even if the mouse moves before the next frame, that a held candle lands without guttering, and that his breath goes with its candle.

**A move reaches no further for your having lingered first.**
- Proved: whatever was in the air before, the wind that a move makes starts out in gusts whose radius is 92 units at most.
- Only tested: how far that wind then drifts and spreads, against the same move from rest.

**Candles stay on the table, and resizing the window doesn't rearrange them.**
- Proved: a place that's found for a candle that's put down is on the table and clear of the others. The places that are worked out for a resized row are on the table and in the same order. Neighbors that are close enough to share a flame keep their distance, and no others come that close. Putting a candle down records the row and the table's size at that moment.
- Only tested: that the nearest free place is found, that each candle goes to its place, and that going back to the old size restores them all, whatever size it was when one was last moved.

**In a duel, the villain only moves and stirs the air.**
- Proved: his turn, and the duel's own, change nothing about any candle or the match, and he stirs the air only when he blows. Time passes by the same code as outside a duel, so the rules above hold there too.
- Proved: when he chooses, it's a lit candle if there is one, and none that's lit has gone longer without a breath. He blows only when a breath has run its length, and its candle is lit. Once he's scorched he gets no other mark until he has blown.
- Only tested: when he chooses, how he breaks a tie, his paces and times, his aim, what scorches him, and that he can't be dragged. So is that on an undisturbed row his breath blows out one flame, which stays out, and whose smoke burns 1.5 seconds later.

**Each of his breaths earns one point at most, and nothing else earns any.**
- Proved: the points never outnumber his breaths, and a breath is counted only as he blows. A candle that's blown out within a second of his breath at it is worth a point, once for each breath. Its next lighting earns that point exactly when it's reported as having come 30 units or more.
- Only tested: that the score is told of each change to the right candle.

**In a duel, matches struck and matches left always make five.**
- Proved: they do, and neither is negative. A hand that comes to hold a match has taken one from the box, and no other move of the hand takes one.
- Only tested: that a match goes out after 3 seconds, and that a held press pinches nothing once they're gone.

**A duel's result stands.**
- Proved: a duel is over by its 5,400th tick. It's won then if a wick is lit, and at no other time, and it's never lost while one is lit. After the end, time changes neither the result nor the score. The best changes just for a higher score, or a first one, in a win that had no slow motion.
- Only tested: the 3 seconds of darkness, the pauses, and saving and showing the best.

**In the dark, the hint says that the wax is all gone just when no candle has enough for a flame.**
- Proved: outside a duel, and unless you've asked about a trick, it says so exactly when every candle has 30 units or fewer, and asks for a match otherwise.
- Only tested: that the page shows the hint.

Everything else is only tested, including the air, the shared flicker, the gestures, the tricks and the picture.

The proofs are about calls that return, and don't rule out a panic. Indexes and sums that the compiler can't prove safe are checked at run time, as is there being room on the table for the candles.

## Choices that the brief left open

- A flame that dies leaves an ember, whose smoke is rich for some seconds. After that the match has to be held close to the wick.
- A match that's held close dips to the wick after a fifth of a second, and takes a quarter of a second to get right to it. Its flame usually lights the wick on the way. Once it's there, it heats the wick at once and shields its vapor, so no wind stops it. A second wick takes another quarter. Distances within a tenth of a unit are a tie.
- A match that's moved away in the middle of a dip is back at your finger at once, so that it doesn't light the wick on its way. Smoke that it has already lit burns on.
- A match's flame lights whatever it touches, even a wick that's over 30 units from your finger, or the further of two.
- While a match is held close to a wick, no fire that catches its smoke counts, even if a neighbor's flame starts it. Fire that was already running down the smoke still counts, if it gets there first.
- Smoke turns lean once it's more than 28 units to the side of its wick, whether it was blown there or its candle was carried off. An ember also gives lean smoke while a gust could throw another flame into it, and for 0.4 seconds after. A match on the white smoke above that stretch has to wait for fresh smoke to rise.
- Fire crosses from one trail to another only by touch. A flame doesn't light its own cut-off smoke that way. The match burns wood, so it isn't in the count of wax.
- Close candles share a flame only if their wicks are at about the same height, so the stub doesn't share one with a tall neighbor.
- A tap low on a shared flame pinches the wicks that are near it, and one higher up pinches all whose flames meet there.
- A wave across a flame at 150 units a second or more ticks "Lean". Only wind that a hand has made counts, so the draft and a huddle's pull never do.
- Outside a duel, a press on the villain takes him, unless it's on a candle, or where a tap pinches a flame or would if that wick were lit, or within 22 units of white smoke, where holding still strikes a match. If that leaves none of him, move a candle first.
- A press on a candle picks it up, even at the edge of a neighbor's flame.
- Carrying a candle makes it gutter. Shaking it to and fro blows it out, and so can one long, quick carry.
- Melted wax sets again when a candle cools. Wax that has dripped is never burned.
- The villain stands clear of every flame on a fresh table of any size. Once he's been moved, he keeps his share of the table when it's resized.
- The shadows are stagecraft. Each flame throws one, but they're drawn nearer together than true ones would be, and on a narrow table further left, so that his hat, face and hand show.
- In a duel he stands 100 units from his candle, on the side that he's already on unless the table ends there, and rises on his stick to the height of its flame. A ring marks his aim. His breath lands on that spot, so a candle that stands between them doesn't shield it.
- A candle is carried for as long as a press holds it. His paper is taken to be three boxes round his body, arm and cape, and any part of a flame counts.
- Scorching takes half a second on his paper, and a breath doesn't restart that. Only time while he can't be scorched doesn't count.
- A candle that's blown out within a second of his breath at it is worth its point whoever made the wind, and whichever flame lights its smoke.
- A win with no points sets a best of 0. Slow motion that's left on from before a duel counts against it. While the result is shown, the room goes on, with the matches that were left.
- If the window is resized as he draws breath, he and his aim move with the candle, and so does a breath that he has just blown.
- A resize that changes the table's length stills the air that you had stirred. A candle that you held through any resize stands at once where letting go would have put it. If you had brought it up against another, they merge as they would have.
- The list of tricks needn't show in a window as small as 320 by 200, where it would take height from the candles. A duel's figures and the wax fit at every width from 320 up.

## The code

- site/src/rules/ is the simulation, and has no vars, views or canvas. Begin with wax.stet, fire.stet and wick.stet, which hold the three rules, and then candle.stet and room.stet. laws.stet says what's proved of a whole candle and of the room, and never runs. dip.stet takes a match to a wick that's close. duel.stet runs a duel, with attack.stet, score.stet and matchbox.stet.
- proofs/found/ has the proofs that took a long search. `stet prove` writes it.
- saved/ records the layout of the best score. `stet accept` writes it.
- site/src/paint/ paints a room, starting from scene.stet.
- site/src/play.stet holds the state, and stage.stet has the frame loop and the pointer.

The page uses Stet's look, icons, dialog, tooltips and shortcuts. It leaves out toasts, since the villain's lines are subtitles in the scene and not notices to dismiss. The wax and the duel's score are labeled figures, so there's no table. A duel's result isn't a dialog, since that would keep D and F from the page, and a press that was meant for a candle at midnight would dismiss it.
