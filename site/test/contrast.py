#!/usr/bin/env python3
"""Reads the screen with forced colours, as in Windows' contrast themes. A page test has no step for those."""
import json
import unittest

from chromium import open_tab

# The browser decodes its own screenshot.
DECODE = """(async png => {
  const picture = await createImageBitmap(new Blob([Uint8Array.from(atob(png), it => it.charCodeAt(0))]))
  const pen = new OffscreenCanvas(picture.width, picture.height).getContext('2d')
  pen.drawImage(picture, 0, 0)
  return [picture.width, [...pen.getImageData(0, 0, picture.width, picture.height).data]]
})"""


class Light(unittest.TestCase):
    scheme, background = "light", 255

    def setUp(self):
        self.tab = open_tab(self)
        window = {"width": 1400, "height": 1500, "deviceScaleFactor": 1, "mobile": False}
        self.tab.call("Emulation.setDeviceMetricsOverride", **window)
        media = {"forced-colors": "active", "prefers-color-scheme": self.scheme}
        features = [{"name": name, "value": value} for name, value in media.items()]
        self.tab.call("Emulation.setEmulatedMedia", features=features)
        self.tab.frames()

    def boxes(self, selector):
        found = f"[...document.querySelectorAll({json.dumps(selector)})]"
        return self.tab.evaluate(f"{found}.map(it => it.getBoundingClientRect().toJSON())")

    def marks(self, box):
        """For each column of pixels in a box, how many stand out from the page's background."""
        clip = {side: max(1, round(box[side])) for side in ["x", "y", "width", "height"]}
        png = self.tab.call("Page.captureScreenshot", clip={**clip, "scale": 1})["data"]
        width, data = self.tab.evaluate(f"{DECODE}('{png}')")
        pixels = [data[at : at + 3] for at in range(0, len(data), 4)]
        is_marked = [any(abs(part - self.background) > 96 for part in pixel) for pixel in pixels]
        return [sum(is_marked[x::width]) for x in range(width)]

    def thumb(self, slider):
        """How far along a slider its thumb is seen, from 0 to 1. Its track has to be seen too."""
        marks = self.marks(slider)
        self.assertNotIn(0, marks[2:-2], "the track has a gap")
        tall = [x for x, count in enumerate(marks) if count >= 10]
        self.assertTrue(tall and 6 <= tall[-1] - tall[0] <= 20, "there's no thumb")
        return (tall[0] + tall[-1]) / 2 / len(marks)

    def test_each_slider_shows_a_track_and_a_thumb(self):
        shares = [5 / 40, 10 / 30, 14 / 59, 70 / 145, 20 / 40, 30 / 98, 20 / 90, 0]
        for slider, share in zip(self.boxes("[type=range]"), shares, strict=True):
            self.assertAlmostEqual(self.thumb(slider), share, delta=0.04)

    def test_the_thumb_is_seen_to_move(self):
        [scale] = self.boxes("[aria-label=Scale]")
        middle = {"x": scale["x"] + scale["width"] / 2, "y": scale["y"] + scale["height"] / 2}
        for kind in "mousePressed", "mouseReleased":
            self.tab.call("Input.dispatchMouseEvent", type=kind, button="left", **middle)
        self.tab.frames()
        self.assertIn("1:40,000", self.tab.evaluate("document.querySelector('#count').innerText"))
        self.assertAlmostEqual(self.thumb(scale), 0.5, delta=0.01)

    def test_the_legends_sliver_is_hatched_and_its_grid_sheet_is_not(self):
        grid, _, sliver = [sum(self.marks(inside(box))) for box in self.boxes(".index .swatch")]
        self.assertEqual(grid, 0)
        self.assertGreater(sliver, 8)

    def test_all_that_has_no_words_can_be_seen(self):
        parts = self.tab.evaluate(
            "[...document.querySelectorAll('main :not(svg *)')]"
            ".filter(it => it.checkVisibility() && it.innerText === '' && it.offsetHeight * it.offsetWidth)"
            ".map(it => [it.outerHTML, it.getBoundingClientRect().toJSON()])"
        )
        self.assertGreater(len(parts), 20)
        self.assertEqual([html for html, box in parts if not any(self.marks(box))], [])

    def test_no_two_keys_of_a_legend_look_alike(self):
        for chart in ".index", "#break-even":
            keys = [tuple(self.marks(box)) for box in self.boxes(f"{chart} .swatch")]
            self.assertEqual(len(set(keys)), len(keys))


class Dark(Light):
    scheme, background = "dark", 0


def inside(box):
    """A box without its border."""
    return {"x": box["x"] + 2, "y": box["y"] + 2, "width": box["width"] - 4, "height": box["height"] - 4}


unittest.main()
