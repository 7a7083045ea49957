# Reviews

## 2027-01-08, of 4ca8486

This second review looked where the first, below, didn't. I found two more bugs, and neither loses saved work. The code hasn't changed, so the first review's findings still stand.

Each case starts from a first visit to the built page in Chromium, with reduced motion, at 1340 by 856 unless it says otherwise. The phones were emulated.

### Bugs

**1. On a small phone held sideways, Arrange can leave no way to scroll, or to turn it off.**

- Input: use a touch screen of 667 by 375. Scroll down to Arrange and turn it on. The glasses are now off the top of the screen, so flick back to them, starting on "Biscuit has stirred". A flick of 600 to 1,000 pixels a second stops with the room filling the screen.
- Right: there's still a way back to Arrange, Undo and the panel. Only carrying a glass is meant not to scroll the page.
- Seen: no swipe or flick moves the page, up or down, even on a bare wall or at the screen's edge. No control is in view. The ways out are to turn the phone upright, or to reload, which empties Undo. It's the same at 740 by 360.

**2. After the browser resets its graphics, there are no rainbows until a reload.**

- Input: open the page with an accelerated canvas, and have the graphics process restart, as it can after a driver's fault. I started Chromium with `--enable-gpu --use-angle=swiftshader --enable-unsafe-swiftshader --ignore-gpu-blocklist --enable-gpu-rasterization`, and sent the DevTools command `Browser.crashGpuProcess`. Then press W.
- Right: the picture comes back, as the slice's does. The browser restores the room's canvas, and the page goes on running.
- Seen: the walls, the window and every patch of light are gone. The dog and the glasses are drawn on a blank, where the shafts smear and her words pile into a scribble. Moving the sun or resizing brings the room back, but still with no rainbow or glint. She goes on stirring at a bare nose, and the page says nothing.

### Gaps for the owner to decide

- **On a phone, a swipe that's meant to scroll can replace Mine.** At 390 by 664, the slice can fill most of the screen below the room. I made a cut by hand, pressed Prism, and swiped up from (88, 220) of the slice, 15 pixels from a corner. That recut the glass, and after a reload my cut was gone. It's the first review's stray arrow press, but easier to do.
- **A killed browser loses a fresh cut,** as README.md warns. One made half a second before the kill was gone, and one made 10 seconds before was kept.
- **Holding T freezes the page.** Press Drop and Diamond, and hold T for two seconds, at 30 repeats a second. No frame was drawn for over six seconds.
- **Turning the chimes on plays a note, though she hasn't stirred.** It may be meant as a sample, but the tooltip says "Chime when the dog stirs".
- **Between flares, a patch can be further off than README.md's 80 cm.** With a diamond Kite at (49, 157) and the sun's slider at 25, a faint one is about 95 cm from her nose at 107.55°, and is back at 109.2° in the same visit. I measured that with the rules alone, and not on the page.

### What I tried, and found right

- The picture against the count, with my own model of how brightly a patch is painted on the nose, over whole turns of 1,500 setups. No bright patch lay on the nose unfelt. In 60 of 9,383 visits next to nothing was painted there, which is near README.md's one in 200.
- About 5,000 random steps of mouse and keys on whirling glass, with keys pressed in the middle of drags. Nothing panicked or stopped drawing. Every 150 steps, a new tab showed the same places, ready-made cuts and materials, and offered Mine on the same glasses.
- Drags that end outside their canvas, Help opened in the middle of a drag, keys after the pressed button is disabled, Caps Lock, and 243 Undos in a row.
- Back, with and without the browser's page cache. Storage that's blocked, which shows a notice, and storage that another tab clears.
- That notes are started as she stirs, and stop when the chimes are turned off. I didn't hear them.
- The page and Help in tablet, laptop, tall and very wide windows.

I didn't try another browser, a real phone or a screen reader.

## 2027-01-08, of c9602e8

I found two small bugs. Neither loses saved work or breaks a rule in SPEC.md.

Each case starts from a first visit in Chromium at 1340 by 856, with reduced motion.

### Bugs

**1. Tickle rests a colorless spot on the nose, though the glass can put a rainbow there.**

- Input: take down 2, so that its light is out of the way. Choose 6, press Hang up, and press Tickle.
- Right: a rainbow on the nose. README.md says "Tickle rests a rainbow on the nose", and so does the tooltip. This glass has one: press E 28 times in place of Tickle, and a bright band of all seven colors lies from her nose to her collar.
- Seen: Tickle turns the glass past that rainbow, and stops with a plain golden streak on the nose. The glass then casts no color anywhere in the room.
- It does the same with a Prism of plain glass on 3. With a crystal Prism on 1, or a diamond Prism on 2, it also stops on a golden spot and says nothing, though there no whole degree puts a rainbow on the nose.

**2. Undo's tooltip lies over Copy to all, and swallows a press on it.**

- Input: press Kite, and rest the pointer on Undo until its tooltip shows. Move straight down to Copy to all, at (1266, 630) in the window, and click.
- Right: the glasses become Kites, since the button is enabled and the press is within it.
- Seen: the tooltip stays under the pointer, and the click only dismisses it. A second click copies. Redo's tooltip lies over the button too. The middle of the button is clear.

### Gaps for the owner to decide

README.md named all but the first of these, at least in part. The ones that lose work come first.

- **A tab that's still running the page from before Copy to all can wipe the save.** With that page (1c07922) open, I made a cut by hand in a new tab and pressed C. The old tab showed the first glasses. Pressing Diamond there replaced the save, and the new tab lost its cuts and its Mine. Neither tab said anything.
- **A save that can't be read is dropped without a word.** With its last five bytes cut off, the page opened with the first glasses and no Mine. Here and above, the old text is kept under the storage key "glass.unread", but the page offers no way back to it. Should it say so?
- **One arrow press replaces Mine.** I made a cut by hand, pressed Kite, clicked the slice, pressed Down as if to scroll, and reloaded. Mine was then the nudged Kite, and the hand-made cut was gone for good.
- **Two tabs that save in the same millisecond** lost one of the two changes in 6 tries of 10. At 100 ms apart they lost none, so a person is unlikely to meet this.
- **A slow drag of a corner can stir her more than a fast one.** Press Diamond, and drag the slice's corner at (237, 162) straight to (187, 112). She stirs twice if that's one move, and three times if it's 50.
- **A flare can stir her with no rainbow to be seen on her nose.** Choose 3, press Crystal, and press Q 46 times. She stirs at the last press, though the rainbow rests 27 cm from her nose before it and 44 cm after it. It flares across in between.
- **"Fades inside" can be most of the light.** README.md said a fifth, which is right for the ready-made cuts. I saved glass 2 as a diamond with the corners (-24, -96), (38, 51) and (12, 49), and pressed E 78 times. The panel showed 81% fading, and none passing through or bouncing out. Half of 1,000 drawn diamond cuts reach 18% at some angle.

### What I tried, and found right

- The four scripts' slow models, for far longer than the gate runs them: 1,500 turns, 3,000 recuts, 15,000 carries and 6,000 Tickles. None differed. Their Tickle check accepts any patch, which is how it misses bug 1.
- Copying a hand-made cut, editing the copy, copying it back, getting the first cut from Mine, and undoing all of it. Undo in the middle of a drag.
- A full storage, which shows a notice and saves everything once there's room. A frozen tab, and one that's brought back by Back, while another tab recuts.
- Windows 320, 844 and 1340 wide, Help, and winding by touch at 390.
- Six diamond Drops, wound right up. With no graphics card, the three frames of winding took up to 0.4 s each, and the whirling then ran at about 14 frames a second, getting faster as it slowed.

I didn't try another browser, the chimes or a browser that's killed.
