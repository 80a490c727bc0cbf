# Teasing the Candles

This page is for anyone who plays with the candles at dinner. It draws a row of five that can't burn you. You can wave through their flames, blow them out, carry them about, and relight them down their own smoke. A paper villain stands behind them with his shadow trembling on the wall, and you can challenge him to a duel.

## Try it

Run this in the project's folder, and open http://127.0.0.1:8080.

    stet run --watch

1. Click the flame of the second candle from the left. It goes out, and white smoke rises from its wick.
2. Move the pointer slowly up that smoke, to about where the flame's tip was, and wait a second.
3. Press the button, and hold it still for a second or two. A match strikes, and fire runs down the smoke to the wick.

The candle is alight again, and "Relight the smoke" is ticked in the list of tricks below the table. The smoke only burns for a few seconds, so if you were too late, press F for fresh candles.

| If you do this | This happens |
|-|-|
| Wave through a flame. | It leans. A faster wave makes it gutter, and a swipe blows it out. |
| Tap a flame. | It's pinched out, and smokes. |
| Press and hold in the air. | You strike a match, which lights white smoke or a wick. |
| Drag a candle. | You carry it, and its flame can light another's smoke. |
| Drag the villain. | His shadow moves. |

With a keyboard, the arrows move your finger, Shift makes it a swipe, and Space presses. D challenges the villain, F brings fresh candles, S is slow motion, P shows the puffs and the air, and ? is the help. If your device asks for less motion, the shadow and the light on the wall are steadied.

The page is written in Stet, whose pages are experimental. It has only been tried in Chromium without a GPU, and with simulated touch.

## The words used here

- A **unit** is a distance in the room, whatever the size of the screen. A candle is 30 units wide, and a lone flame is about 70 tall.
- A **unit of wax** is the least amount of wax that's counted, and is always written in full here. A steady flame burns about 1,300 in a second.
- A **tick** is a sixtieth of a second. Times are the room's, so slow motion makes them four times as long. Only your own gestures keep their pace.
- A **puff** is the vapor that leaves a wick in one tick, and a **trail** is a wick's chain of puffs. A puff is flame while it burns, and smoke otherwise. Smoke is **rich** if it can burn, and **lean** if it can't.
- The **stub** is the short candle on the right. It lasts under two minutes, and the tall ones last about seven.
- An **ember** is the glow that's left on a wick when its flame dies. It's where smoke comes from.
- A **huddle** is a group of candles that stand close enough to share one tall, flickering flame.

## The rules, and what's proved of them

Stet's compiler has shown that what's called *proved* holds for every input. What's *only tested* has been tried on examples. So has everything that isn't called proved, including the air, huddles, the gestures, the tricks, the picture and the formula for a distance.

The proofs are about calls that return, and don't rule out a panic. Indexes and sums that the compiler can't prove safe are checked at run time, as is there being room on the table for the candles.

### Time

Wax, heat and fire change only in ticks.

- It's proved that any stretch of time is made of nothing but ticks that keep the rules below, and motion that changes no wax, heat or fire. A hand can only move things, stir the air, pinch a flame and strike a match. Nothing melts or burns wax, or heats, cools or lights a wick, except time passing or fresh candles.
- It's only tested that the ticks come at the right rate.

### Wax

Each unit of wax is solid, melted, dripped or gone as vapor. Melted wax sets again when a candle cools, and wax that has dripped is never burned. A match burns wood, so it isn't in the count.

- It's proved that each candle's four counts are never negative and add up to what it began with, and that the table always holds 2,250,000 units of wax. Only melted wax drips or evaporates, and it never comes back. The wax that leaves a wick in a tick makes one new puff there, with just that much fuel, and a trail never holds more fuel than has left its wick. The four totals that are worked out for the page are the sums over the candles.
- It's only tested how fast wax melts, sets, drips and burns, and that the page shows each total under the right name.

### Flames

A flame goes out when its wick loses heat or fuel. Carrying a candle makes it gutter. Shaking it to and fro blows it out, and so can one long, quick carry. Close candles form a huddle only if their wicks are at about the same height, so the stub doesn't join a tall neighbor.

- It's proved that a flame goes out in a tick exactly when it was pinched, when the wind leaves its wick too cool, or when its candle has 30 units of wax or fewer. Nothing else takes its heat, a wind of up to 220 units a second takes none, and no huddle, flicker or spill can starve it. A lit wick always has the heat that a flame needs, and burned at least two units of wax in its last tick. A candle's tick reports each lighting, and each death with its true cause.
- It's only tested what wind a flame feels, and how much heat a stronger one takes. So it's only tested that a swipe blows a candle out, and that one left alone burns all of its wax.

### Smoke and fire

Fire travels only along an unbroken trail of rich vapor. It crosses from one trail to another only by touch, and a flame doesn't light its own cut-off smoke that way.

An ember's smoke is rich for some seconds, and is painted white while it is. After that, a match has to be held close to the wick. Smoke also turns lean once it's more than 28 units to the side of its wick, whether it was blown there or its candle was carried off. An ember gives lean smoke while a gust could throw another flame into it, and for 0.4 seconds after. A match on the white smoke above that stretch has to wait for fresh smoke to rise.

- It's proved that fire starts only in vapor that's already burning, that a lit wick has just given off, or that's rich and is touched by a burning puff of the match or of another candle. Every such touch starts it. In each tick it spreads up to three puffs each way, and only a broken link or a lean puff stops it sooner. A wick that's out lights exactly when the puff that's leaving it burns, and has at least two units of wax. A room with no fire and no match in it stays dark.
- It's proved that a puff is rich when it has fuel, and at most 50 parts of air to each unit of wax. A flame touches what's within 13 units. A link breaks past 16 units, at a pause in the smoke, or where a flame died. Lean smoke never turns rich again, and a spent puff keeps its place until it's the oldest, so its gap stays. The puffs that the room gives to be painted are those very puffs, in the same places.
- It's only tested how smoke drifts, how much air it holds, that the match's flame is at its head, and how the puffs are painted. So it's only tested that a candle that's blown out with a level swipe stays out, on a table that hasn't been rearranged, since that rests on where the smoke is rich.

### A match that's close to a wick

A match is *close* to a wick that's out if your finger is within 30 units of it. It lights that wick within a second, cold or smoking, in a duel or outside one. It takes no notice of a candle that has too little wax for a flame.

For its first fifth of a second, a close match is only passing. Then it dips, and takes a quarter of a second to get right to the wick. Its flame usually lights the wick on the way. Once it's there, it heats the wick at once, melts a little wax and shields the vapor, so no wind stops it. Letting go, moving away or burning out ends the attempt. A match that's moved away in the middle of a dip is back at your finger at once, though smoke that it has already lit burns on.

If two wicks are close, it dips to the nearer, or to the leftmost if their distances are within a tenth of a unit. It keeps to the one that it began with. The other takes another quarter of a second, and is lit within another second.

Passing, dipping or far off, a match lights and scorches from wherever its flame is painted. So that flame can light a wick that isn't close, or the further of two.

- It's proved that a wick is only ever marked as being dipped to while the match is close to it.
- It's only tested that the match moves just to the wick that's marked, that the wick does light, how soon, and which of two is first.

### Relighting the smoke

A lighting counts as coming down the smoke if its fire caught 30 units or more from the wick. No fire that catches while a match is close to that wick counts, whatever started it, even if the match is only passing. Fire that was already running down the smoke still counts, if it gets there first. Only a lighting that counts ticks "Relight the smoke", or earns a point in a duel.

- It's proved that each fire carries how far from the wick it caught, or else that a match was close, and that a fire that catches elsewhere can't change that. Each lighting is reported with what the fire that got to the wick was carrying.
- It's only tested that the trick is ticked for just those lightings.

### Your hand

A tap low on a huddle's flame pinches the wicks that are near it, and one higher up pinches all whose flames meet there. A press on a candle picks it up, even at the edge of a neighbor's flame, and carries it for as long as the press lasts. A candle stays on the table, and is put down in the nearest free place.

A wave across a flame at 150 units a second or more ticks "Lean". Only wind that a hand has made counts, so the draft and a huddle's pull never do. A move reaches no further for your having lingered first. Changing from the keys to the mouse, or from one finger to another, blows nothing out. When the window loses the focus, your hand is called away, and lets go.

- It's proved that a pinch takes every flame that comes within 16 units of it, and that only the end of a press that hasn't become a sweep, a drag or a match can pinch. A place that's found for a candle is on the table and clear of the others. The wind that a move makes starts out in gusts whose radius is 92 units at most. When a different pointer takes over, the hand is there at once, without crossing the room. A hand that's called away holds nothing, has no match, and has pinched nothing.
- It's only tested that a tap makes a pinch and spares the flames further off, that the free place is the nearest, and how far a move's wind drifts and spreads. The same goes for the page telling pointers apart, a hand that crosses nothing stirring nothing, and the page calling the hand away and letting go of the keys. The tests lose the focus by hiding the tab.

### The villain and the hint

The villain stands clear of every flame on a fresh table of any size. Outside a duel, a press on him takes him, unless it's on a candle, or where a tap pinches a flame or would if that wick were lit, or within 22 units of white smoke, where holding still strikes a match. If that leaves none of him, move a candle first.

His shadows are stagecraft. Each flame throws one, but they're drawn nearer together than true ones would be, and on a narrow table further left, so that his hat, face and hand show.

- It's proved that in the dark, the hint says that the wax is all gone exactly when every candle has 30 units of wax or fewer, and otherwise asks for a match. That's outside a duel, and unless you've asked about a trick.
- It's only tested that the page shows the hint.

### Resizing the window

Any resize lets go of what you hold, and of the arrow keys. A candle that you held stands at once where letting go would have put it. Neither the resize nor the mouse's next small move puts a flame out or ticks a trick, except that a candle that you held against a neighbor merges with it, as it would have anyway.

If the table changes its length, the air that you had stirred is stilled. The candles keep their order and their huddles, and going back to the old size restores every place. A villain who has been moved keeps his share of the table. If he's drawing breath, he and his aim move with the candle, and so does a breath that he has just blown.

A duel's figures and the wax fit at every width from 320 pixels up. The list of tricks needn't show in a window as small as 320 by 200, where it would take height from the candles.

- It's proved that a resize changes no wax, heat or fire in any candle, pinches nothing, and leaves the hand empty. It leaves the air as it was if the table keeps its length, and otherwise leaves no gust but the villain's breath. The places that are worked out for the row are on the table and in the same order. Neighbors that are close enough for a huddle keep their distance, and no others come that close. Putting a candle down records the row and the table's size, from which later tables are laid.
- The rest is only tested, including that each candle goes to its place, that a held one lands without guttering, and that the page notices every change of size, even if the mouse moves before the next frame.

### The duel

"Challenge the villain", or D, begins a duel on a fresh table. He blows candles out, and you relight them until midnight, which is 90 seconds away. The help or a hidden tab pauses it, candles and all, and fresh candles abandon it. He can't be dragged, and no trick is ticked, during a duel or its result.

**He attacks** the lit candle that he's gone longest without blowing at, and on a tie the nearest, and then the leftmost. He stands 100 units from it, on the side that he's already on unless the table ends there, and rises on his stick to the height of its flame. He draws breath, blows, and gloats for 2 seconds. A ring marks his aim, which is fixed once he starts drawing breath. His breath lands on that spot, so a candle that stands between them doesn't shield it. He chooses again if his candle goes out first.

He walks 120 units a second and draws breath for 1.5 seconds. From second 30 that's 180 and 1, and from second 60 it's 240 and 0.6. A breath at a huddle takes twice as long.

**You scorch him** by keeping any part of a match's flame, or a carried one, on his paper for half a second. His paper is taken to be three boxes round his body, arm and cape. He gets a mark, loses his breath and cowers for 4 seconds, and can't be scorched again until he has next blown. Time before that doesn't count toward the next half second, but a breath doesn't restart one.

- It's proved that his turn, and the duel's own, change nothing about any candle or the match, and that he stirs the air only when he blows. Time passes by the same code as outside a duel, so the rules above hold there too. When he chooses, it's a lit candle if there is one, and none that's lit has gone longer without a breath. He blows only when a breath has run its length, and its candle is lit. Once he's scorched he gets no other mark until he has blown.
- It's only tested when he chooses, how he breaks a tie, how he moves and aims, and what scorches him. So is that on an undisturbed row his breath blows out one flame, which stays out, and whose smoke burns 1.5 seconds later.

**You have five matches,** and each burns for 3 seconds at most. After that, you have to carry a flame.

- It's proved that matches struck and matches left always make five, and that neither is negative. A hand that comes to hold a match has taken one from the box, and no other move of the hand takes one.
- It's only tested that a match goes out after 3 seconds, and that a held press pinches nothing once they're gone.

**A candle is worth a point** if it's blown out within a second of his breath at it, whoever made the wind. You earn the point if its next lighting comes down the smoke, whichever flame lit that.

- It's proved that points are earned in just that way, once at most for each breath, and that a breath is counted only as he blows.
- It's only tested that the score is told of each change to the right candle.

**You win** if any wick is lit at midnight. You lose if none is, or once every wick has been out for 3 seconds. While the result is shown, the room goes on, with the matches that were left. Your best is your highest score in a win that had no slow motion, and is the only thing that's saved. A win with no points sets a best of 0, and slow motion that's left on from before a duel counts against it.

- It's proved that a duel is over by its 5,400th tick. It's won then if a wick is lit, and at no other time, and it's never lost while one is lit. After the end, time changes neither the result nor the score. The best changes just for a higher score, or a first one, in a win that had no slow motion.
- The 3 seconds of darkness, the pauses, and saving and showing the best are only tested.

## The code

`stet test` runs the tests, of which the page's need Chromium. `stet prove` proves the claims, and `stet release` writes the site to site/dist.

- site/src/rules/ is the simulation, and has no vars, views or canvas. Begin with wax.stet, fire.stet and wick.stet, which hold the three rules of SPEC.md, and go on to candle.stet, room.stet and game.stet. laws.stet says what's proved of a whole candle and of the room, and lemmas.stet helps to prove it. Neither ever runs. resize.stet lists all that a resize does, and dip.stet takes a match to a wick. duel.stet runs a duel, with attack.stet, score.stet and matchbox.stet.
- site/src/play.stet holds the state, stage.stet has the frame loop and the pointer, and paint/ paints a room, starting from scene.stet.
- Tests are beside the code that they're about, and rules/breath.tests and rules/smoke.tests have those two subjects. The rules' tests play the page's own `Game` through player.tests, and share inputs from drawn.tests. The page's tests act through guest.tests.
- `stet prove` writes proofs/found/, which has the proofs that took a long search. `stet accept` writes saved/, which records the layout of the best score.

The page uses Stet's look, icons, dialog, tooltips and shortcuts. It leaves out toasts, since the villain's lines are subtitles in the scene and not notices to dismiss. The wax and the duel's score are labeled figures, so there's no table. A duel's result isn't a dialog, since that would keep D and F from the page, and a press that was meant for a candle at midnight would dismiss it.
