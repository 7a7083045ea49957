# Rainbows on the Dog

A sunny window for anyone who hasn't got one. Up to six pieces of glass hang in it on threads, wherever you put them. Wind one up, and it whirls, slows and unwinds the other way, sweeping rainbows round the room and over Biscuit, who twitches when one crosses her nose.

It's written in Stet, whose pages are experimental. It has only been tried in Chromium.

## Using it

- **Choose a glass** in the panel, or with the keys 1 to 6. The panel shows its place, and how often it has stirred Biscuit during this visit.
- **Take down** puts it in the drawer, where it casts no light and can't be wound, turned, recut or changed. 4, 5 and 6 start there. **Hang up** brings it back still and untwisted, at the angle that it was taken down at. If its place isn't free it takes the nearest free one, on a tie the higher and then the further left, or the page says that there's no room.
- **Arrange** is a switch under the room, and is off at each visit. While it's on, a drag carries a glass instead of winding it, and while the room has the focus an arrow carries the chosen one 5 cm, or as far as is free. A carried glass goes on turning.
- **Wind a glass** by dragging it sideways and letting go, or press **Wind it up**. **Steady** stops it, and **Tickle** rests a rainbow on the nose, or says why it can't. A held T is one press.
- **Aim it** with E and Q, which turn it one degree clockwise and counterclockwise, as seen in the slice. Like dragging round the slice, they let the twist out, leave the glass still and leave nothing to undo. Every press counts, and so does a held key's repeating.
- **Recut it** by dragging a corner in the slice, which shows its rays from above. Drag elsewhere in the slice to turn it. There are also five ready-made cuts, three materials, and Undo. The glass is kept in your browser.
- **Mine** brings back the last cut that you made by hand on that glass, and leaves the material alone. Each glass keeps only one, so finishing another replaces it, and a single arrow press finishes one. So does a swipe that starts near a corner of the slice, even if it was meant to scroll.
- **Copy to all**, or C, gives every other hanging glass the chosen one's cut and material, at once and as one step to undo. Each keeps its place, angle, twist and Mine, and the same glass stays chosen. So a copied hand-made cut shows no cut as pressed, and only becomes that glass's Mine once you move one of its corners. Copying does nothing if the chosen glass is in the drawer, hangs alone or already matches the others. In the middle of a drag, it first ends one that moves a corner or carries the glass, and lets one that winds or turns it go on.
- Undo and Redo choose the glass that they change. If they change several, the same glass stays chosen.
- Each finished drag, arrow press, Take down and Hang up that changed something is one step to undo. The arrangement is saved and shared between tabs with the cuts. What was saved when there were three glasses opens as 1 to 3.
- Under the room you can move the sun, turn on chimes, and see the keys. Turning the chimes on plays one note.
- A tooltip never takes a click. It goes when the pointer leaves its control.

If you prefer reduced motion, the glass starts out still.

    stet run --watch    # serves the page, and prints its address
    stet test           # the page's tests need Chromium
    stet test --scripts # also checks turns, recuts, carries and Tickle against slow models,
                        # and resets Chromium's graphics, which needs Python 3
    stet prove
    stet release        # writes the site to site/dist

## The rules that it keeps

The proofs are about the code in site/src/rules. They don't rule out an error or a hang. Unless a rule below says otherwise, these are only tested:

- what's drawn, and what the panel shows
- that each button, key and drag runs the right rules, on the right glass
- Undo and Redo, saving and loading, and what other tabs show. Random sessions in two tabs, with reloads, are compared with a model.

No test hears the chimes.

### The light

**A ray leaves the glass or reflects inside according to its angle and color.**

- Proved, for one ray at one face: if it's short of its color's critical angle, it has a way out, bent by Snell's law. Otherwise all of it reflects. An angle that traps one color traps every bluer one.
- Only tested: following a ray from face to face, the angle that it meets each at, and how much of it gets out. These are compared with textbook figures, and with a separate model that follows single rays.

**Splitting a ray never adds light.**

- Proved: the two parts of a split add up to exactly the light that arrived. A glass's patches never have more light, in all, than fell on it. The four percentages under "Where its light goes" add up to 100.
- Only tested: how much light falls on a glass, how it's shared among the patches and colors, and each percentage's value. Nothing is proved of how bright a patch looks.

### The dog

**The dog stirs exactly once for each patch that arrives on its nose, however long the patch lingers.**

A patch is the light that takes one route through one glass. It arrives when it's on the nose and bright enough to draw. It has left once it's 5 cm clear of the nose, or has under half the light that it needs to be drawn. If it's missing a color, the place where that color would appear has to be clear too. So one that trembles at the edge, dims for a moment or loses its colors one by one counts once.

The page checks her nose at each step of a turn, at each centimeter of a carry, and along a moving corner's way. A ready-made cut, a material, a copy, Hang up, Undo and Redo act at once, so nothing crosses her nose on the way.

- Proved: at each check she stirs once for each patch that has arrived, and for nothing else. For a moving corner, it's only proved that no patch ends up on her nose unfelt. Time passing never stirs her while all the light lies still.
- Proved: she has felt every patch that's on her nose, and each of those is bright enough to draw. A hanging glass always casts its own light, from where it hangs. One in the drawer casts none, and is still.
- Proved: however slow a frame is, the light follows the glass and the sun in steps of at most 1.2°, and never turns back. So a turn can miss only a visit or an absence that's shorter than that.
- Proved: every stir starts one twitch, by the end of the frame. No twitch starts twice, or is dropped before its end.
- Only tested: judging whether a patch is on the nose or has left, that nothing stirs her between the checks, and how long a twitch takes.
- Only tested: that the count is the same at any speed or frame rate. Turns and sweeps of the sun are compared with a model that looks at every 0.01°, in which no patch may arrive twice within 3° of a turn. Straight drags of a corner, and straight carries, are compared with models too.

Where the count may differ from what you see:

- A rainbow that flares onto the nose color by color is one arrival, and a flare may be too quick to see. Between flares it can be far from her nose, and if it's turned back from there, she doesn't stir again. That distance has no set limit, and 95 cm has been measured.
- A patch's brightness is judged as a whole. So in about one visit in 200, she stirs though only a color that's too dim to see has reached her nose.
- Corners snap to whole units, about a pixel each. So a slow drag can make a patch hop off the nose and back, which stirs her again.
- A glass is never between two centimeters, so a patch that would only have grazed her nose there isn't felt.
- If a swing turns round between two frames, its very tip isn't checked. That's under 0.01° at 60 frames a second, and about half a degree at 4.

**The six glasses' stirs always add up to Biscuit's count.**

- Proved: they add up, and each stir is put down to the glass whose patch arrived.

**No two of her words overlap.** One that has no room is left out, though its stir still counts and twitches.

- Proved: no two words share one of the four lanes that they float along, and the lanes leave room for a word.
- Only tested: that a word gets a lane if one is free, and keeps to it. That its letters fit the lane has only been looked at.

### Tickle

**When Tickle rests light on her nose, it's a rainbow, or the page says that it's only sunlight.**

A rainbow is a patch that's drawn with no gold at all. Gold starts to show once more than four of a patch's colors lie on top of each other, on average, so a patch that's partly golden counts as sunlight. Tickle tries each whole degree, and looks between them before it settles for a rainbow's edge or for sunlight, or refuses. A refusal leaves the glass alone.

- Proved: if any whole degree puts a rainbow on her nose, Tickle picks an angle that does. If any puts light there, it doesn't refuse. The angle that it picks always puts that glass's light on her nose.
- Only tested: telling a rainbow from sunlight, which rainbow is best, the search between degrees, turning the glass to the angle, and the notices. Between degrees, it can miss a golden patch that only just loses its gold.

### Arranging

**Every hanging glass is within the window, and at least 50 cm from every other.**

That's measured at a glass's middle. Places are whole centimeters, from -75 to 75 across and from 100 to 200 high. A dragged glass follows the pointer as closely as it can, along the edges and round other glasses, and never through one. So it goes to the nearest place that it can be slid to, even if that's the long way round. A press catches a glass before another's thread.

- Proved: the bounds and the 50 cm always hold. A save is checked for them as it's loaded.
- Proved: Hang up takes the nearest free place, on a tie the higher and then the further left. It's refused only if there's none.
- Proved: a carried glass goes a centimeter at a time, and only through free places.
- Only tested: that a drag gets as near as it can, that an arrow goes 5 cm, what a press catches, and the angle that a glass comes back at.

**Carrying, hanging up or taking down one glass never moves, stops or changes another.**

- Proved: every other glass stays just as it was. A carried glass keeps its own cut, twist and speed.
- Only tested: that a glass in the drawer can't be wound or turned.

**On a touch screen, you can always get back to every control.**

While Arrange is on, a touch on a glass or its thread carries it, and never scrolls the page. A swipe up or down anywhere else in the room scrolls. A touch that catches the page while it's still gliding from a flick only scrolls, even on a glass. The slice never scrolls, so it's always at least 80 pixels shorter than the screen.

- Only tested, on six emulated phones. The touch that catches a gliding page has only been tried by hand.

### Copying

**Copying never moves, turns or stops a glass, and never changes the chosen one or one in the drawer.**

- Proved: a copy gives every hanging glass exactly the chosen one's cut and material, and does nothing if that one is in the drawer. Every glass keeps its place, angle, twist and speed. Nothing changes of the chosen one, or of one in the drawer. Copying is offered just when it would change a glass.
- Only tested: that the same glass stays chosen, and what C does in the middle of a drag.

**After a copy each glass is still its own, and one Undo puts back all that the copy changed.**

- Proved: changing one glass's cut or material, or moving one of its corners, changes no other glass.
- Only tested: the Undo.

### Winding

**A thread keeps within its twist, and never gains swing when it's left alone.** Its swing counts both its twist and its speed.

- Proved: whatever is done to it, it has at most four turns of twist. The code holds it to that limit, and it's only tested that this never cuts a free swing short.
- Proved: with no hand on it, no frame adds to its swing, apart from rounding. The proof relies on bounds on `sin`, `cos`, `exp` and the thread's speed, which are checked on every call.
- Only tested: that it moves as a damped spring does, loses energy, never jumps, and comes to rest.

### Recutting

**A glass is always convex, with its thread inside.** Its corners also stay at least 24 units apart, and within about 100 of the thread. All of that is checked on every change, and as a save is loaded.

- Proved: moving a corner moves no other, and it goes just where it's put if those limits allow.

**A cut that you finished by hand is on its glass or is behind Mine, until you undo it or finish another on that glass.**

A cut is hand-made if it isn't exactly a ready-made one. Undo and Redo put Mine back as it was at that step. Mine is saved and shared between tabs with the glass, and a hand-made cut that was saved before there was a Mine becomes its glass's Mine.

- Proved: finishing a cut by hand makes it that glass's Mine, and changes no other glass's. A ready-made cut, a material and a copy change no Mine.
- Proved: pressing Mine brings the cut back, in the material that the glass has now. For a glass in the drawer, Mine, the ready-made cuts and the materials do nothing.
- Proved: Undo and Redo never replace a Mine that their tab hasn't heard of.
- Only tested: that a corner that's pressed but not moved finishes no cut.

**An arrow key never moves a corner while a different one is lit.**

While the slice has the focus, the arrows move the corner that's lit, whether it's held, pointed at or picked by Space. With none lit they move the first. It stays lit afterward, even once it's out from under a resting pointer. Space picks the corner after the lit one.

- Only tested: random uses of the pointer and the keys are compared with the corner that the canvas shows as lit.

### The picture

**After the browser resets its graphics, the whole picture comes back by itself.** The glasses, the counts and Undo carry on as they were, and painting it again never stirs her.

- Only tested: it's painted again within four frames of the browser restoring it, pixel for pixel, after each of two real resets and after each canvas is wiped alone. That's on a graphics card that's emulated, which then takes about two seconds to show it. No real one has been tried.

### Saving, and other tabs

A reload empties Undo. So does a change in another tab, which also ends any drag here and puts back what was being carried or recut.

A tab that the browser has frozen may not have heard of the latest changes. It copies what's saved now, and not what it shows. A cut that's finished by hand there is saved even if the glass has since been taken down, so that it isn't lost.

Saved work, including Mine, can be lost without a warning in these ways:

- A save that can't be read, or that breaks a rule above, is left out whole, and the page opens with the first glasses.
- A tab that's still running an older version of the page can't read a newer save, and a change there replaces it.
- If two tabs save within a few milliseconds, one change may be lost.
- A browser that's killed can lose its last minute of saves.

## What's staged

The slice is level, so it gives each patch's direction round the room, but not its height. Each route is given a height of its own, as if the faces were beveled. Colors spread much further than in real glass, brightness on the screen is adjusted by eye, and a very faint patch isn't drawn. A glint, or any patch whose colors haven't spread, is drawn as a golden spot that's smaller the fainter it is. The glass absorbs nothing: "Fades inside" is light that's no longer followed, because it's very faint or still inside after seven faces, and in diamond that can be a fifth of it with a ready-made cut, or four-fifths with a thin hand-made one. Light is painted over the dog and the furniture as if they were flat, and one glass doesn't shade another.

## The code

The page is in site/src. rules/ has the optics, the thread, the dog, the arrangement and the kept cuts, with no vars or views, and paint/ draws on the canvases. The rest is the page's state and its views, starting from app.stet.

The page uses Stet's look, icons, tabs, dialog, toasts, tooltips, shortcuts and extra/undo. It leaves out extra/gestures and extra/zoomable, which pan and zoom a whole picture, since a drag here holds one glass or one corner, and extra/sortable, which puts rows in order, since a glass can go anywhere in the window. The four percentages are a legend for their bar, with nothing to sort or filter, so they don't use extra/data_table. The shortcuts' sheet gives each key a row, so Help's one row for 1 to 6 is made from its key caps.
