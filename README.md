# Rainbows on the Dog

A sunny window for anyone who hasn't got one. Three pieces of glass hang in it on threads. Wind one up, and it whirls, slows and unwinds the other way, sweeping rainbows round the room and over Biscuit, who twitches when one crosses her nose.

It's written in Stet, whose pages are experimental. It has only been tried in Chromium.

## Using it

- **Wind a glass** by dragging it sideways and letting go, or press **Wind it up**. **Steady** stops it, and **Tickle** rests a rainbow on the nose.
- **Recut it** by dragging a corner in the slice, which shows its rays from above. Drag elsewhere in the slice to turn it. There are also five ready-made cuts, three materials, and Undo. The glass is kept in your browser.
- Under the room you can move the sun, turn on chimes, and see the keys.

If you prefer reduced motion, the glass starts out still.

    stet run --watch    # serves the page, and prints its address
    stet test           # the page's tests need Chromium
    stet prove
    stet release        # writes the site to site/dist

## The rules that it keeps

**A ray leaves the glass or reflects inside according to its angle and color.**

- Proved, for one ray at one face: it has a way out, bent by Snell's law, exactly when it's short of its color's critical angle, and otherwise all of it reflects. An angle that traps one color traps every bluer one.
- Only tested: how much light passes when some can, and finding which face a ray meets and at what angle. The tracer is compared with textbook figures, and with a separate model that follows single rays through generated cuts.

**Splitting a ray never adds light.**

- Proved: the two parts of a split add up to exactly the light that arrived. After every split and bounce, no more light comes out of a glass than fell on it. The four percentages under "Where its light goes" add up to 100.
- Only tested: how much light falls on a glass, gathering what comes out into patches, and each percentage's value.

**The dog stirs exactly once for each patch that arrives on its nose, however long the patch lingers.**

- Proved: each time she's told which patches are on her nose, her count goes up by the number that weren't there already. A visit of any length is one stir.
- Only tested: finding which patches are on the nose, that they're drawn there, and that each stir plays one twitch.

A patch is the light that takes one route through one glass. It has left once it's a little clear of the nose, so one that trembles at the edge counts once. The light is traced at least every 1.2° of a turn, however slow the frames are, so that a racing patch doesn't jump the nose. One that appears on the nose and is gone again within such a step is neither drawn there nor counted.

**Recutting.** That the glass is convex, with its thread inside, is checked on every change and when it's loaded. It's proved that moving a corner moves no other, and that it goes just where it's put if that check allows.

The thread's motion, dragging, the keys, undo and saving are only tested. No test hears the chimes.

## What's staged

The slice is level, so it gives each patch's direction round the room, but not its height. Each route is given a height of its own, as if the faces were beveled. Colors spread much further than in real glass, brightness on the screen is adjusted by eye, and very faint light makes no patch. Light is painted over the dog and the furniture as if they were flat, and one glass doesn't shade another.

## The code

It's all in site/src. rules/ has the optics, the thread and the dog, with no vars or views, and paint/ draws on the canvases. The rest is the page's state and its views, starting from app.stet.

The page uses Stet's look, icons, tabs, dialog, toasts, tooltips, shortcuts and extra/undo. It leaves out extra/gestures and extra/zoomable, which pan and zoom a whole picture, since a drag here holds one glass or one corner. The four percentages are a legend for their bar, with nothing to sort or filter, so they don't use extra/data_table.
