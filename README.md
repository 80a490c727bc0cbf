# Teasing the Candles

A row of candles that can't burn you, on a 2D canvas. Each flame is a chain of hot puffs that rises from a wick, fed by melting wax and pushed by the air that your hand stirs. A paper villain stands behind them, and his shadow trembles on the wall.

| Do this | And |
|-|-|
| Wave through a flame | It leans. Wave faster and it gutters, or swipe and it blows out. |
| Tap a flame | It's pinched out, and smokes. |
| Press and hold in the air | You strike a match. Touch it to white smoke, and fire runs down to the wick. |
| Drag a candle | You carry it. Flames that stand close share one tall flicker, and one flame can light another's smoke. |
| Drag the villain | His shadow moves. |

With a keyboard, the arrows move your finger, Shift makes it a swipe, and Space presses. F brings fresh candles, S is slow motion, P shows the puffs and the air, and ? is the help. The stub lasts under two minutes and the tall candles about seven. Nothing is saved. If your device asks for less motion, the shadow and the light on the wall are steadied.

    stet run --watch    # serves it at http://127.0.0.1:8080
    stet test           # the page's tests need Chromium
    stet prove
    stet release        # writes the site to site/dist

It's written in Stet, whose pages are experimental. It has only been tried in Chromium without a GPU, and with simulated touch.

## The rules

**Wax is counted in whole units, each solid, melted, dripped or gone as vapor.**
- Proved: each candle's four counts are never negative and add up to what it began with, and the table always holds 2,250,000 units. Only melted wax drips or evaporates. The four totals that are worked out for the page are the sums over the candles.
- Only tested: how fast wax melts, drips and burns, and that the page shows each total under the right name.

**Fire travels only along an unbroken trail of vapor that is rich enough to burn.**
- Proved: when fire spreads, each puff that burns afterward is joined by unbroken links and rich puffs to one that was already burning, or to a rich one that a flame touched. Each step of it does light every rich, linked neighbor. A wick that's out lights only when the end of its own trail is burning. A room with no fire and no match in it stays dark as time passes.
- Only tested: the limits themselves. A puff is rich with at most 50 parts of air to a unit of fuel, a link breaks past 16 units of distance or at a pause in the smoke, and a flame reaches 13. So is how smoke drifts and thins, and that it's painted white while it's rich.

**A flame goes out when its wick loses heat or fuel.**
- Proved: a lit wick always has the heat that a flame needs, and a candle that's alight after a tick burned at least two units in it. Cooling or feeding a wick puts it out exactly when it falls short of those.
- Only tested: which strokes of the hand take that much heat, and that a candle burns to its last unit.

It's also proved that the place found for a candle that's put down is on the table and clear of the others. Everything else is only tested, including the air, the shared flicker, the gestures, the tricks and the picture.

## Choices that the brief left open

- A flame that dies leaves an ember, whose smoke is rich for some seconds. After that the match has to touch the wick.
- Fire crosses from one trail to another only by touch. The match burns wood, so it isn't in the count of wax.
- Melted wax sets again when a candle cools. Wax that has dripped is never burned.
- The shadows are stagecraft. Each flame throws one, but they're drawn nearer together than true ones would be.

## The code

- site/src/rules/ is the simulation, and has no vars, views or canvas. Begin with wax.stet, fire.stet and wick.stet, which hold the three rules, and then candle.stet and room.stet.
- site/src/paint/ paints a room, starting from scene.stet.
- site/src/play.stet holds the state, and stage.stet has the frame loop and the pointer.

The page uses Stet's look, icons, dialog, tooltips and shortcuts. It leaves out toasts, since the villain's lines are subtitles in the scene and not notices to dismiss. The wax is four labeled figures, so there's no table.
