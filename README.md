# Rainbows on the Dog

A sunny window for anyone who hasn't got one. Up to six pieces of glass hang in it on threads, wherever you put them. Wind one up, and it whirls, slows and unwinds the other way, sweeping rainbows round the room and over Biscuit, who twitches when one crosses her nose.

It's written in Stet, whose pages are experimental. It has only been tried in Chromium.

## Open question for the owner

**Should a copied cut become the other glasses' Mine?** It doesn't. A glass keeps only one, so that would lose a cut that you had made by hand on it, which must never happen. A copied hand-made cut therefore shows no cut as pressed, and only becomes that glass's Mine once you move one of its corners.

## Using it

- **Choose a glass** in the panel, or with the keys 1 to 6. The panel shows its place, and how often it has stirred Biscuit during this visit.
- **Take down** puts it in the drawer, where it casts no light and can't be wound, turned, recut or changed. 4, 5 and 6 start there. **Hang up** brings it back still and untwisted, at the angle that it was taken down at. If its place isn't free it takes the nearest free one, on a tie the higher and then the further left, or the page says that there's no room.
- **Arrange** is a switch under the room, and is off at each visit. While it's on, a drag carries a glass instead of winding it, and while the room has the focus an arrow carries the chosen one 5 cm, or as far as is free. A carried glass goes on turning.
- **Wind a glass** by dragging it sideways and letting go, or press **Wind it up**. **Steady** stops it, and **Tickle** rests a rainbow on the nose.
- **Aim it** with E and Q, which turn it one degree clockwise and counterclockwise, as seen in the slice. Like dragging round the slice, they let the twist out, leave the glass still and leave nothing to undo. Every press counts, and so does a held key's repeating.
- **Recut it** by dragging a corner in the slice, which shows its rays from above. Drag elsewhere in the slice to turn it. There are also five ready-made cuts, three materials, and Undo. The glass is kept in your browser.
- **Mine** brings back the last cut that you made by hand on that glass, and leaves the material alone. Each glass keeps only one, so finishing another replaces it, and a single arrow press finishes one.
- **Copy to all**, or C, gives every other hanging glass the chosen one's cut and material, at once and as one step to undo. Each keeps its place, angle, twist and Mine, and the same glass stays chosen. It does nothing if the chosen glass is in the drawer, hangs alone or already matches the others. In the middle of a drag, it first ends one that moves a corner or carries the glass, and lets one that winds or turns it go on.
- Undo and Redo choose the glass that they change. If they change several, the same glass stays chosen.
- Each finished drag, arrow press, Take down and Hang up that changed something is one step to undo. The arrangement is saved and shared between tabs with the cuts. What was saved when there were three glasses opens as 1 to 3.
- Under the room you can move the sun, turn on chimes, and see the keys.

If you prefer reduced motion, the glass starts out still.

    stet run --watch    # serves the page, and prints its address
    stet test           # the page's tests need Chromium
    stet test --scripts # also checks turns, recuts, carries and Tickle against slow models
    stet prove
    stet release        # writes the site to site/dist

## The rules that it keeps

The proofs are about site/src/rules, and cover the calls that return. What the canvases draw, and what the controls pass to the rules, are only tested.

**A ray leaves the glass or reflects inside according to its angle and color.**

- Proved, for one ray at one face: it has a way out, bent by Snell's law, exactly when it's short of its color's critical angle, and otherwise all of it reflects. An angle that traps one color traps every bluer one.
- Only tested: how much light passes when some can, and finding which face a ray meets and at what angle. The tracer is compared with textbook figures, and with a separate model that follows single rays through generated cuts.

**Splitting a ray never adds light.**

- Proved: the two parts of a split add up to exactly the light that arrived. After every split and bounce, no more light comes out of a glass than fell on it. Its patches have exactly the light that came out, so those that are drawn have no more than fell on it. The four percentages under "Where its light goes" add up to 100.
- Only tested: how much light falls on a glass, which patch and color each part of it goes to, and each percentage's value. The proof stops at a patch's light, and says nothing of how bright its pixels are.

**The dog stirs exactly once for each patch that arrives on its nose, however long the patch lingers.**

A patch is the light that takes one route through one glass. It arrives when it's on the nose and bright enough to draw. It has left once it's 5 cm clear of the nose, or has under half that light. A patch's edge jumps as a color comes or goes, so the place where a missing color would appear has to be clear too. So one that trembles at the edge, dims for a moment or loses its colors one by one counts once.

- A rainbow that flares onto the nose color by color is one arrival. Between flares it can be up to 80 cm away, and if it's turned back from there, she doesn't stir again.
- A patch's brightness is judged as a whole. So in about one visit in 200, she stirs though only a color that's too dim to see has reached her nose.

What's known of this rule:

- Proved, of the count: each time a glass is swapped, hung up or taken down, or its light turns by a step or is carried a centimeter, she stirs once for each patch that has arrived, and for nothing else. A visit of any length is one stir, and she never stirs while all the light lies still.
- Proved, of the scene: she has felt every patch that's on her nose, whatever has been done to the scene, and each of those is among the patches to be drawn. Each hanging glass's light is always its own, from where it hangs. One in the drawer casts none, and is still.
- Proved, of a frame: however slow it is, each hanging glass's light goes to where the glass and the sun now are, in steps of at most 1.2°, and never turns back. So a turn can miss only a visit or an absence that's shorter than that.
- Proved, of the twitches: by the end of a frame every stir has started one twitch. None starts twice, or is dropped before its end.
- Only tested: judging whether a patch is on the nose, beside it or gone, that nothing stirs her between the steps, and how long a twitch takes and how it looks.
- Only tested: **that the count doesn't depend on the frames.** The light moves in ticks of 0.01°, so a turn has one right count. A step that may hide a short visit is halved until the visit is found, but which steps may is an estimate. test/turns.stet compares the count with a model that looks at every tick, for a whole turn and a sweep of the sun, each in 1 to 3,600 frames. It also checks that no patch arrives twice within 3° of a turn. It has 45 trials, with every cut and material and with hand-made cuts, and 15 of them are from drawn places.
- Only tested: **that she stirs just once for a patch that a moving corner carries across her nose,** however fast it's dragged. test/recuts.stet compares straight drags with a model that looks at every hundredth of a unit. A ready-made cut, a material, a copy, Hang up, Undo and Redo act at once, so nothing crosses her nose on the way.
- Only tested: **that she stirs just once for a patch that's carried across her nose,** however fast. test/carries.stet compares straight carries, slow and all at once, with a model that looks at every centimeter. A glass is never between two centimeters, so a patch that would only have grazed her nose there isn't felt.

The light only goes between the angles that the frames show. So if a swing turns round between two frames, its very tip isn't swept. That's less than a tick at 60 frames a second, and about half a degree at 4.

**The six glasses' stirs always add up to Biscuit's count.**

- Proved: they add up, and each stir is put down to the glass whose patch arrived. That the panel shows the chosen glass's is only tested.

**No two of her words overlap.** One that has no room is left out, though its stir still counts and twitches.

- Proved: no two words share one of the four lanes, and the lanes are more than a word apart. Only tested: that a word gets a lane if one is free, and floats along it. That its letters fit the lane has only been looked at.

**Every hanging glass is within the window, and at least 50 cm from every other.**

Places are whole centimeters, from -75 to 75 across and from 100 to 200 high. A dragged glass follows the pointer as closely as it can, along the edges and round other glasses, and never through one. So it goes to the nearest place that it can be slid to, even if that's the long way round. A press catches a glass before another's thread.

- Proved, of every arrangement and every scene: the bounds and the 50 cm. They're checked on whatever is loaded, and a save that breaks them is left out, cuts and all.
- Proved, of Hang up: it takes the nearest free place, with ties as above, and is refused only if there's none.
- Proved, of carrying: the glass goes a centimeter at a time, across or up or both, and only through free places.
- Only tested: that a drag gets as near as it can, against a model that tries every place. So are the arrows' 5 cm, what a press catches, and the angle that a glass comes back at.
- Only tested: Undo, saving and the other tabs. Drawn sessions in two tabs, with reloads, are compared with a model. Another tab's change ends a drag here, and the glass goes back.

**Carrying, hanging up or taking down one glass never moves, stops or changes another.**

- Proved: each leaves every other glass's place alone, and whether it's hanging. In the scene, a carry changes nothing of another glass, and keeps the carried one's cut, twist and speed. Taking on a new arrangement changes nothing of a glass that's the same in it.
- Only tested: that the page joins those two up, and that a glass in the drawer can't be wound or turned.

**Copying never moves, turns or stops a glass, and never changes the chosen one or one in the drawer.**

- Proved: a copy gives every hanging glass exactly the chosen one's cut and material, and does nothing if that one is in the drawer. When the scene takes it on, every glass keeps its place, angle, twist and speed, and nothing at all changes of the chosen one or of one in the drawer. The rule that enables the button holds just when a copy would change a glass.
- Only tested: that the page joins those up, that the same glass stays chosen, and what C does in the middle of a drag.

A frozen tab copies what's saved now, even if it hasn't heard of it.

**After a copy each glass is still its own, and one Undo puts back all that the copy changed.**

- Proved: changing one glass's cut or material, or moving one of its corners, changes no other glass.
- Only tested: Undo and Redo, saving and the other tabs. Copies are among the steps of the drawn two-tab sessions for Mine.

**A thread keeps within its twist, and never gains swing when it's left alone.**

- Proved: whatever is done to it, it has at most four turns of twist. The code holds it to that limit, and it's only tested that this never cuts a free swing short.
- Proved: with no hand on it, no frame adds to its swing, beyond a billionth in the swing's square for rounding. The prover can't follow `sin`, `cos` or `exp`, so the bounds that this needs on them, and on the thread's speed, are checked on every call.
- Only tested: that it moves as a damped spring does, loses energy, never jumps, and comes to rest.

**Recutting.** That the glass is convex, with its thread inside, is checked on every change and when it's loaded. It's proved that moving a corner moves no other, and that it goes just where it's put if that check allows. Corners snap to whole units, about a pixel each. So a slow drag can make a patch hop off the nose and back, which stirs her again.

**A cut that you finished by hand is on its glass or is behind Mine, until you undo it or finish another on that glass.**

A cut is hand-made if it isn't exactly a ready-made one. A copy isn't finished by hand on the glasses that get it, so their own stay behind Mine. Undo and Redo put the kept cut back as it was at that step. Kept cuts are saved and shared between tabs with the glass, and a hand-made cut that was saved before there was a Mine becomes its glass's Mine. A reload or a change in another tab empties Undo.

- Proved, of each change to the glass: a cut that's finished by hand becomes its glass's Mine. A ready-made cut, a material and Mine itself leave the kept cut as it was, and none of these touches another glass or the arrangement. Mine brings back the kept cut in the same material. In the drawer, those three change nothing. A copy leaves every glass's kept cut as it was. Undo and Redo never replace a kept cut that their tab hasn't heard of.
- Only tested: saving and loading, what the other tabs show, which step Undo and Redo go to, and that a corner that's pressed but not moved finishes no cut. Drawn sessions in two tabs, with reloads, are compared with a model.

A frozen tab may not have heard that a glass was taken down. A cut that's finished by hand there is still saved, though the glass is in the drawer, so that it isn't lost.

A browser has no lock on its storage, so if two tabs save within a few milliseconds, one change may be lost. One that's killed can lose its last minute of saves.

**An arrow key never moves a corner while a different one is lit.**

While the slice has the focus, the arrows move the corner that's lit, whether it's held, pointed at or picked by Space. With none lit they move the first. It stays lit afterward, even once it's out from under a resting pointer. Space picks the corner after the lit one.

- Only tested: drawn uses of the pointer and the keys are compared with the corner that the canvas shows as lit.

Dragging, the keys, Tickle, undo and saving are otherwise only tested. No test hears the chimes.

## What's staged

The slice is level, so it gives each patch's direction round the room, but not its height. Each route is given a height of its own, as if the faces were beveled. Colors spread much further than in real glass, brightness on the screen is adjusted by eye, and a very faint patch isn't drawn. A glint, or any patch whose colors haven't spread, is drawn as a golden spot that's smaller the fainter it is. The glass absorbs nothing: "Fades inside" is light that's no longer followed, because it's very faint or still inside after seven faces, and in diamond that can be a fifth of it. Light is painted over the dog and the furniture as if they were flat, and one glass doesn't shade another.

## The code

The page is in site/src. rules/ has the optics, the thread, the dog, the arrangement and the kept cuts, with no vars or views, and paint/ draws on the canvases. The rest is the page's state and its views, starting from app.stet.

The page uses Stet's look, icons, tabs, dialog, toasts, tooltips, shortcuts and extra/undo. It leaves out extra/gestures and extra/zoomable, which pan and zoom a whole picture, since a drag here holds one glass or one corner, and extra/sortable, which puts rows in order, since a glass can go anywhere in the window. The four percentages are a legend for their bar, with nothing to sort or filter, so they don't use extra/data_table. The shortcuts' sheet gives each key a row, so Help's one row for 1 to 6 is made from its key caps.
