# Rainbows on the Dog

This page is a sunny window for anyone who hasn't got one. Up to six pieces of glass hang in it on threads. Wind one up, and it whirls, slows and unwinds the other way, sweeping rainbows round the room and over Biscuit, a sleeping dog who twitches when one crosses her nose.

It's written in Stet, whose pages are experimental, and it has only been tried in Chromium.

## Try it

You need Stet and Node 22.15 or later. Run this in the project's top folder:

    stet run --watch

1. Open the address that it prints, which is http://127.0.0.1:8080. Three glasses are turning in the window, unless you prefer reduced motion, in which case they start out still.
2. Press **Tickle**, in the panel. The middle glass turns and stops, and its rainbow rests on Biscuit's nose.
3. Press **Wind it up**. Its rainbows race round the room, and she stirs each time that one crosses her nose.

## Using it

The panel acts on one glass at a time. Choose it there, or with the keys 1 to 6. The panel shows its place, where its light goes, and how often it has stirred Biscuit during this visit.

- **To wind a glass,** drag it sideways and let go. Steady stops it.
- **To aim it,** press E or Q, which turn it one degree clockwise or counterclockwise as seen in the slice. That's the panel's view of the glass and its rays from above, and dragging round it turns the glass too.
- **To recut it,** drag a corner in the slice, or pick one of the five ready-made cuts and three materials. Mine brings back the last cut that you made by hand on that glass.
- **To make the glasses alike,** press Copy to all, or C.
- **To move a glass,** turn on Arrange, which is off at each visit. A drag then carries a glass instead of winding it.
- **To put a glass in the drawer,** press Take down. Hang up brings it back. Glasses 4, 5 and 6 start there.
- **To take a change back,** press Undo.

Under the room you can move the sun, turn on chimes that ring when she stirs, and open Help, which lists the keys. Your browser keeps each glass's cut, material, Mine and place, and whether it's hanging, and shares them between tabs.

## Checking and shipping it

    stet test            # runs the tests, which need Chromium
    stet test --scripts  # also runs the scripts in test/, one of which needs Python 3
    stet prove           # proves the claims
    stet release         # writes the site to site/dist

## What's proved, and what's only tested

The proofs are about the code in site/src/rules. They don't rule out an error or a hang. Unless a rule below says otherwise, it's only tested. That includes what's drawn, what the panel shows, and whether each button, key and drag runs the right rules on the right glass. No test hears the chimes.

### The light

**A ray leaves the glass or reflects inside according to its angle and color.**

- It's proved that a ray that meets a face short of its color's critical angle has a way out, bent by Snell's law, and that otherwise all of it reflects. An angle that traps one color traps every bluer one.
- Following a ray from face to face is only tested, as are the angle that it meets each at and how much of it gets out. These are compared with textbook figures, and with a separate model that follows single rays.

**Splitting a ray never adds light.**

- It's proved that the two parts of a split add up to exactly the light that arrived, and that a glass's patches never have more light, in all, than fell on it. It's also proved that the four percentages under "Where its light goes" add up to 100.
- How much light falls on a glass, how it's shared among the patches and colors, and each percentage's value are only tested. Nothing is proved of how bright a patch looks.

### The dog

**The dog stirs exactly once for each patch that arrives on its nose, however long the patch lingers.**

A patch is the light that takes one route through one glass. It arrives when it's on the nose and bright enough to draw. It has left once it's 5 cm clear of the nose, or has under half the light that it needs to be drawn. If it's missing a color, the spot where that color would appear has to be clear too. So one that trembles at the edge, dims for a moment or loses its colors one by one counts once.

The page checks her nose at each step of a turn, at each centimeter of a carry, and along a moving corner's way. A ready-made cut, a material, a copy, Hang up, Undo and Redo act at once, so nothing crosses her nose on the way.

- It's proved that at each check she stirs once for each patch that has arrived, and for nothing else. For a moving corner, it's only proved that no patch ends up on her nose unfelt.
- It's proved that time passing never stirs her while all the light lies still.
- It's proved that she has felt every patch that's on her nose, and that each of those is bright enough to draw.
- It's proved that a hanging glass always casts its own light, from where it hangs.
- It's proved that however slow a frame is, the light follows the glass and the sun in steps of at most 1.2°, and never turns back. So a turn can miss only a visit or an absence that's shorter than that.
- It's proved that every stir starts one twitch by the end of the frame, and that no twitch starts twice or is dropped before its end.
- Judging whether a patch is on the nose or has left is only tested, as is how long a twitch takes. It's also only tested that nothing stirs her between the checks.
- It's only tested that the count is the same at any speed or frame rate. Turns and sweeps of the sun are compared with a model that looks at every 0.01°, in which no patch may arrive twice within 3° of a turn. Straight drags of a corner, and straight carries, are compared with that model too.

**The six glasses' stirs always add up to Biscuit's count.** This is proved. It's also proved that each stir is put down to the glass whose patch arrived.

**No two of her words overlap.** One that has no room is left out, though its stir still counts and twitches.

- It's proved that no two words share one of the four lanes that they float along, and that the lanes leave room for a word.
- It's only tested that a word gets a lane if one is free, and keeps to it. Whether its letters fit the lane has only been looked at.

### Winding and aiming

**A thread keeps within its twist, and never gains swing when it's left alone.** Its swing counts both its twist and its speed.

- It's proved that whatever is done to a thread, it has at most four turns of twist. The code holds it to that limit, and it's only tested that this never cuts a free swing short.
- It's proved that with no hand on it, no frame adds to its swing, apart from rounding. The proof relies on bounds on `sin`, `cos`, `exp` and the thread's speed, which are checked on every call.
- It's only tested that it moves as a damped spring does, loses energy, never jumps, and comes to rest.

**Aiming a glass lets its twist out, leaves it still, and leaves nothing to undo.** This is only tested.

### Tickle

**When Tickle rests light on her nose, it's a rainbow, or the page says that it's only sunlight.**

A rainbow is a patch that's drawn with no gold at all. Gold starts to show once more than four of a patch's colors lie on top of each other, on average, so a patch that's partly golden counts as sunlight. Tickle tries each whole degree, and looks between them before it settles for a rainbow's edge or for sunlight, or refuses. When it refuses, it says why and leaves the glass alone.

- It's proved that if any whole degree puts a rainbow on her nose, Tickle picks an angle that does, and that if any puts light there, it doesn't refuse. The angle that it picks always puts that glass's light on her nose.
- Telling a rainbow from sunlight, choosing the best rainbow, searching between degrees, turning the glass to the angle and showing the notices are only tested.

### Recutting

**A glass is always convex, with its thread inside.** Its corners also stay at least 24 units apart, and within about 100 of the thread. All of that is checked on every change, and as a save is loaded.

- It's proved that moving a corner moves no other, and that it goes just where it's put if those limits allow.

**A cut that you finished by hand is on its glass or is behind Mine, until you undo it or finish another on that glass.** A cut is hand-made if it isn't exactly a ready-made one.

- It's proved that finishing a cut by hand makes it that glass's Mine and changes no other glass's, and that a ready-made cut, a material and a copy change no Mine.
- It's proved that pressing Mine brings the cut back, in the material that the glass has now.
- It's only tested that a corner that's pressed but not moved finishes no cut.

**An arrow key never moves a corner while a different one is lit.**

While the slice has the focus, the arrows move the corner that's lit, whether it's held, pointed at or picked by Space. With none lit they move the first. It stays lit afterward, even once it's out from under a resting pointer. Space picks the corner after the lit one.

- This is only tested. Random uses of the pointer and the keys are compared with the corner that the canvas shows as lit.

### Copying

**Copying never moves, turns or stops a glass, and never changes the chosen one or one in the drawer.**

- It's proved that a copy gives every hanging glass exactly the chosen one's cut and material, and that every glass keeps its place, angle, twist and speed. Nothing changes of the chosen one, or of one in the drawer.
- It's proved that copying is offered just when it would change a glass. So it does nothing if the chosen glass is in the drawer, hangs alone or already matches the others.
- It's only tested that the same glass stays chosen.

**After a copy each glass is still its own.** It's proved that changing one glass's cut or material, or moving one of its corners, changes no other glass.

### Arranging

**Every hanging glass is within the window, and at least 50 cm from every other.**

That's measured at a glass's middle. Places are whole centimeters, from -75 to 75 across and from 100 to 200 high. A dragged glass follows the pointer as closely as it can, along the edges and round other glasses. So it goes to the nearest place that it can be slid to, even if that's the long way round. While Arrange is on and the room has the focus, an arrow carries the chosen glass 5 cm, or as far as is free.

- It's proved that the bounds and the 50 cm always hold. A save is checked for them as it's loaded.
- It's proved that a carried glass goes a centimeter at a time, and only through free places.
- It's proved that Hang up takes the free place that's nearest to the glass's own, on a tie the higher and then the further left. It's refused only if there's none.
- How near a drag gets, how far an arrow goes and the notice that there's no room are only tested. So is what a press catches, which is a glass before another's thread.

**Carrying, hanging up or taking down one glass never moves, stops or changes another.** This is proved. It's also proved that a carried glass keeps its own cut, twist and speed, so it goes on turning.

**A glass in the drawer is dark and still, and can't be changed.**

- It's proved that it casts no light and is still, and that Mine, the ready-made cuts and the materials do nothing to it.
- It's only tested that it can't be wound, turned or recut by hand, and that Hang up brings it back still and untwisted, at the angle that it was taken down at.

### Undo and saving

**Each finished change is one step to undo.** A change is a drag of a corner, a carry, an arrow press, a ready-made cut, a material, Mine, a whole copy, Take down or Hang up, so long as it changed something.

Undo and Redo put Mine back as it was at that step. They choose the glass that they change, and if they change several, the same glass stays chosen. A reload empties Undo.

- It's proved that Undo and Redo never replace a Mine that their tab hasn't heard of.
- The rest of Undo and Redo, saving and loading, and what other tabs show are only tested. Random sessions in two tabs, with reloads, are compared with a model.

## Rare cases and limits

### Ways to lose work

Each glass has only one Mine, and it's easy to replace by accident. A single arrow press in the slice finishes a cut by hand. So does a swipe that starts near a corner of the slice, which recuts the glass even if it was meant to scroll. Undo brings the old Mine back, for as long as it has that step.

Saved work, including Mine, can also be lost without a warning in these ways:

- A save that can't be read, or that breaks a rule above, is left out whole, and the page opens with the first glasses.
- A tab that's still running an older version of the page can't read a newer save, and a change there replaces it.
- If two tabs save within a few milliseconds, one change may be lost.
- A browser that's killed can lose its last minute of saves.

### Where her count may differ from what you see

- A rainbow that flares onto the nose color by color is one arrival, and a flare may be too quick to see. Between flares it can be far from her nose, and if it's turned back from there, she doesn't stir again. That distance has no set limit, and 95 cm has been measured.
- A patch's brightness is judged as a whole. So in about one visit in 200, she stirs though only a color that's too dim to see has reached her nose.
- Corners snap to whole units, about a pixel each. So a slow drag can make a patch hop off the nose and back, which stirs her again.
- A glass is never between two centimeters, so a patch that would only have grazed her nose there isn't felt.
- If a swing turns round between two frames, its very tip isn't checked. That's under 0.01° at 60 frames a second, and about half a degree at 4.

### Keys and buttons

- Every press of E or Q counts, and so does a held key's repeating. But a held T, which is Tickle's key, is one press.
- Between whole degrees, Tickle can miss a golden patch that only just loses its gold.
- In the middle of a drag, C first ends one that moves a corner or carries the glass, and lets one that winds or turns it go on.
- A hand-made cut that was copied to a glass shows no cut as pressed. It only becomes that glass's Mine once you move one of its corners.
- Turning the chimes on plays one note, though she hasn't stirred.
- A tooltip never takes a click, and it goes when the pointer leaves its control.

### Touch screens

**On a touch screen, you can always get back to every control.**

While Arrange is on, a touch on a glass or its thread carries it, and never scrolls the page. A swipe up or down anywhere else in the room scrolls. A touch that catches the page while it's still gliding from a flick only scrolls, even on a glass. The slice never scrolls, so it's always at least 80 pixels shorter than the screen.

This is only tested, on six emulated phones. The touch that catches a gliding page has only been tried by hand.

### Other tabs, and old saves

A change in another tab empties Undo here. It also ends any drag, and puts back what was being carried or recut.

A tab that the browser has frozen may not have heard of the latest changes. It copies what's saved now, and not what it shows. A cut that's finished by hand there is saved even if the glass has since been taken down, so that it isn't lost.

What was saved when there were three glasses opens as 1 to 3. A hand-made cut that was saved before there was a Mine becomes its glass's Mine.

### A reset of the browser's graphics

**After the browser resets its graphics, the whole picture comes back by itself.** The glasses, the counts and Undo carry on as they were, and painting it again never stirs her.

It's only tested that the picture is painted again within four frames of the browser restoring it, pixel for pixel, after each of two real resets and after each canvas is wiped alone. That's on an emulated graphics card, which then takes about two seconds to show it. No real one has been tried.

### What's staged

The slice is level, so it gives each patch's direction round the room, but not its height. Each route is given a height of its own, as if the faces were beveled. Light is painted over the dog and the furniture as if they were flat, and one glass doesn't shade another.

Colors spread much further than in real glass, brightness on the screen is adjusted by eye, and a very faint patch isn't drawn. A glint, or any patch whose colors haven't spread, is drawn as a golden spot that's smaller the fainter it is.

The glass absorbs nothing. "Fades inside" is light that's no longer followed, because it's very faint or still inside after seven faces. In diamond that can be a fifth of the light with a ready-made cut, or four-fifths with a thin hand-made one.

## The code

The page is in site/src, and starts from app.stet. Buttons and keys go through commands.stet, and drags through hand.stet. play.stet holds the scene, workshop.stet makes the changes that can be undone, and paint/ draws on the canvases.

rules/ has no vars or views. Start there with scene.stet, which says what a person or time can do. tracer.stet follows the light, patch.stet gathers it, contact.stet judges it against her nose, dog.stet counts her stirs, and tickle.stet has Tickle's search. The page never runs only_proved.stet, which is there for its claims.

In the code, a *pendant* is a glass on its thread, whether it's hanging or in the drawer. A *place*, or `Position`, is where it hangs, in centimeters. A `Location` is any point of the room, in meters.

Tests are beside what they test, and the page's share their steps in visitor.tests. In test/, four scripts compare turns, recuts, carries and Tickle with slow models, and a fifth resets Chromium's graphics.

The page uses Stet's look, icons, tabs, dialog, toasts, tooltips, shortcuts and extra/undo. It leaves out extra/gestures and extra/zoomable, which pan and zoom a whole picture, since a drag here holds one glass or one corner, and extra/sortable, which puts rows in order, since a glass can go anywhere in the window. The four percentages are a legend for their bar, with nothing to sort or filter, so they don't use extra/data_table. The shortcuts' sheet gives each key a row, so Help's one row for 1 to 6 is made from its key caps.
