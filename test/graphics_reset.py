#!/usr/bin/env python3
"""Checks that the whole picture comes back after the browser resets its graphics."""
import os
import sys

sys.dont_write_bytecode = True
import chromium

# These give it accelerated canvases, which are the kind that get lost, without a graphics card.
FLAGS = ["--enable-gpu", "--use-angle=swiftshader", "--enable-unsafe-swiftshader",
         "--ignore-gpu-blocklist", "--enable-gpu-rasterization"]

# Time passes only when the test says, so that her breathing doesn't change the picture.
HELPERS = """
const nextFrame = requestAnimationFrame.bind(window)
let now = 0
window.requestAnimationFrame = callback => nextFrame(() => callback(now))

async function pass(frames, milliseconds = 0) {
  for (let frame = 0; frame < frames; frame++) {
    now += milliseconds
    await new Promise(nextFrame)
  }
}

const button = name => [...document.querySelectorAll('button')]
  .find(it => (it.ariaLabel ?? it.textContent) == name)

// Reading the page's own canvases would make the browser stop accelerating them.
const pixels = () => [...document.querySelectorAll('canvas')].map(canvas => {
  const pen = new OffscreenCanvas(canvas.width, canvas.height)
    .getContext('2d', { willReadFrequently: true })
  pen.drawImage(canvas, 0, 0)
  return new Uint32Array(pen.getImageData(0, 0, canvas.width, canvas.height).data.buffer)
})

let before
const remember = () => { before = { pixels: pixels(), text: document.body.innerText } }

const changes = () => ({
  pixels: pixels().map((all, at) => all.filter((it, i) => it != before.pixels[at][i]).length),
  text: document.body.innerText != before.text,
})
"""

NO_CHANGES = {"pixels": [0, 0], "text": False}

# The picture has to be back within this many frames, which is a second even at four a second.
FRAMES = 4


def reset_graphics(tab):
    tab.run("""void (window.restored = new Promise(resolve =>
      document.querySelector('#room').addEventListener('contextrestored', resolve)))""")
    tab.send("Browser.crashGpuProcess")
    tab.run(f"restored.then(() => pass({FRAMES}))")


def main():
    if not chromium.find():
        with open(os.environ["SKIP_FILE"], "w") as reason:
            reason.write("It needs Chromium.")
        return

    with chromium.open_still_room(os.environ["SITE"], 1340, 856, FLAGS, HELPERS) as tab:
        tab.run("button('Kite').click(); pass(16, 250).then(remember)")
        for reset in ["first", "second"]:
            reset_graphics(tab)
            changes = tab.run("changes()")
            assert changes == NO_CHANGES, f"the {reset} reset changed {changes}"

        tab.run("button('Undo').click(); pass(1)")
        assert tab.run("button('Prism').ariaPressed") == "true", "Undo didn't bring back the Prism"

    print("The picture came back each time.")


main()
