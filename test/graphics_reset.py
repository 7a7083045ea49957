#!/usr/bin/env python3
"""Checks that the whole picture comes back after the browser resets its graphics."""
import os
import sys

sys.dont_write_bytecode = True
import chromium

# These give it accelerated canvases, which are the kind that get lost, without a graphics card.
FLAGS = ["--enable-gpu", "--use-angle=swiftshader", "--enable-unsafe-swiftshader",
         "--ignore-gpu-blocklist", "--enable-gpu-rasterization"]

# Time passes only when the test says, so that her breathing doesn't change the picture.
HELPERS = """
const nextFrame = requestAnimationFrame.bind(window)
let now = 0
window.requestAnimationFrame = callback => nextFrame(() => callback(now))

async function pass(frames, milliseconds = 0) {
  for (let frame = 0; frame < frames; frame++) {
    now += milliseconds
    await new Promise(nextFrame)
  }
}

const button = name => [...document.querySelectorAll('button')]
  .find(it => (it.ariaLabel ?? it.textContent) == name)

// Reading the page's own canvases would make the browser stop accelerating them.
const pixels = () => [...document.querySelectorAll('canvas')].map(canvas => {
  const pen = new OffscreenCanvas(canvas.width, canvas.height)
    .getContext('2d', { willReadFrequently: true })
  pen.drawImage(canvas, 0, 0)
  return new Uint32Array(pen.getImageData(0, 0, canvas.width, canvas.height).data.buffer)
})

// Every canvas that the picture is made from, whether it's on the page or off it.
async function canvasesInUse() {
  const used = new Set(document.querySelectorAll('canvas'))
  const pens = CanvasRenderingContext2D.prototype, drawImage = pens.drawImage
  pens.drawImage = function (source, ...rest) {
    used.add(source)
    drawImage.call(this, source, ...rest)
  }
  await pass(2)
  pens.drawImage = drawImage
  return [...used]
}

// This is what a reset does to one canvas. A hidden tab has no frames in between.
async function wipe(canvas, framesBetween) {
  canvas.dispatchEvent(new Event('contextlost'))
  await pass(framesBetween)
  canvas.getContext('2d').reset()
  canvas.dispatchEvent(new Event('contextrestored'))
}

let before
const remember = () => { before = { pixels: pixels(), text: document.body.innerText } }

const changes = () => ({
  pixels: pixels().map((all, at) => all.filter((it, i) => it != before.pixels[at][i]).length),
  text: document.body.innerText != before.text,
})
"""

NO_CHANGES = {"pixels": [0, 0], "text": False}

# The picture has to be back within this many frames, which is a second even at four a second.
FRAMES = 4


def reset_graphics(tab):
    tab.run("""void (window.restored = Promise.all([...document.querySelectorAll('canvas')].map(it =>
      new Promise(resolve => it.addEventListener('contextrestored', resolve)))))""")
    tab.send("Browser.crashGpuProcess")
    tab.run(f"restored.then(() => pass({FRAMES}))")


def wipe_each_canvas(tab):
    """A browser restores each canvas in its own time, and may lose only some of them."""
    count = tab.run("canvasesInUse().then(all => all.length)")
    for at in range(count):
        tab.run(f"canvasesInUse().then(all => wipe(all[{at}], {at % 2})).then(() => pass({FRAMES}))")
        expect_no_changes(tab, f"wiping canvas {at + 1} of {count}")


def expect_no_changes(tab, cause):
    changes = tab.run("changes()")
    assert changes == NO_CHANGES, f"{cause} changed {changes}"


def main():
    if not chromium.find():
        with open(os.environ["SKIP_FILE"], "w") as reason:
            reason.write("It needs Chromium.")
        return

    with chromium.open_still_room(os.environ["SITE"], 1340, 856, FLAGS, HELPERS) as tab:
        tab.run("button('Kite').click(); pass(16, 250).then(remember)")
        wipe_each_canvas(tab)
        for reset in ["first", "second"]:
            reset_graphics(tab)
            expect_no_changes(tab, f"the {reset} reset")

        tab.run("button('Undo').click(); pass(1)")
        assert tab.run("button('Prism').ariaPressed") == "true", "Undo didn't bring back the Prism"

    print("The picture came back each time.")


main()
