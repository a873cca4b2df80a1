#!/usr/bin/env python3
"""Looks at the game with light colors forced and then dark, as a high contrast theme does.

A part is measured by taking a picture with it and one without, and comparing their pixels.
"""
import concurrent.futures, os, sys, tempfile

sys.dont_write_bytecode = True
from chromium import Browser, serve

SITE = serve(os.environ["SITE"])
SCREENS = [(360, 640), (1366, 620)]

# This is the least contrast that WCAG allows a drawing that has to be understood.
PLAIN = 3

# Given two pictures, this returns the contrast between them at each pixel, row by row.
CONTRASTS = """async pictures => {
  const [ours, theirs] = await Promise.all(pictures.map(async text => {
    const picture = await createImageBitmap(new Blob([Uint8Array.from(atob(text), c => c.charCodeAt())]));
    const pen = new OffscreenCanvas(picture.width, picture.height).getContext("2d");
    pen.drawImage(picture, 0, 0);
    return pen.getImageData(0, 0, picture.width, picture.height);
  }));
  const linear = n => n <= 10 ? n / 3294.6 : ((n / 255 + 0.055) / 1.055) ** 2.4;
  const light = ({ data }, at) =>
    0.05 + 0.2126 * linear(data[at]) + 0.7152 * linear(data[at + 1]) + 0.0722 * linear(data[at + 2]);
  return Array.from({ length: ours.height }, (_, y) => Array.from({ length: ours.width }, (_, x) => {
    const [a, b] = [ours, theirs].map(picture => light(picture, 4 * (y * ours.width + x)));
    return Math.round(100 * Math.max(a / b, b / a)) / 100;
  }));
}"""


class Page(Browser):
    def begin(self, occasion):
        self.visit(f"{SITE}?occasion={occasion}&no=1")
        self.click("#baton")

    def box(self, selector, margin=0):
        """Returns the part of an element that's on the screen, in whole pixels."""
        return self.run(f"""{{
          for (const motion of document.getAnimations()) motion.cancel();
          const box = (await element({selector!r})).getBoundingClientRect();
          const x = Math.max(Math.round(box.left) - {margin}, 0), y = Math.round(box.top) - {margin};
          const right = Math.min(Math.round(box.right) + {margin}, innerWidth);
          return {{ x, y, width: right - x, height: Math.round(box.bottom) + {margin} - y }};
        }}""")

    def picture(self, box):
        return self.call("Page.captureScreenshot", clip={**box, "scale": 1})["data"]

    def contrasts(self, *pictures):
        return self.run(f"({CONTRASTS})({list(pictures)})")

    def effect(self, selector, box=None):
        """Returns the contrast that an element makes at each pixel of a box, or of its own."""
        box = box or self.box(selector)
        style = f"(await element({selector!r})).style"
        shown = self.picture(box)
        self.run(f"{style}.visibility = 'hidden'")
        hidden = self.picture(box)
        self.run(f"{style}.visibility = ''")
        return self.contrasts(shown, hidden)


def share(rows):
    """Returns how much of an area has plain contrast."""
    return sum(contrast >= PLAIN for row in rows for contrast in row) / sum(map(len, rows))


def the_player_can_see_when_to_press(page):
    page.begin("courtesy")
    page.play_to(2)
    lamps = [page.box(f".lamps :nth-child({n})") for n in (1, 2, 3)]
    unlit = [page.picture(lamp) for lamp in lamps]
    page.play_to(55)
    pointer, lane = page.box(".pointer"), page.box('[aria-label="Ribbon of Turnipstan"]')
    assert lane["y"] < pointer["y"] + pointer["height"] / 2 < lane["y"] + lane["height"]

    # The arrow takes up a third of its box, and some of that is over notes.
    assert share(page.effect(".pointer")) > 0.2, "the pointer is plain"

    bridge = page.effect(".bridge.open")
    for edge in (1, -2):
        assert share([[row[edge]] for row in bridge]) > 0.5, "the bridge has a start and an end"

    for n in (1, 2, 3):
        name = f".lane:nth-of-type({n}) strong"
        assert share(page.effect(name)) > 0.08, "a name is plain"
        assert max(map(max, page.effect(".roll", page.box(name)))) < 1.1, "no ribbon is behind it"

    for lamp, before in zip(lamps, unlit):
        assert share(page.contrasts(page.picture(lamp), before)) > 0.5, "a lamp lights"

    place = page.effect(".now", page.box(".now", margin=1))
    assert share(place) > 0.5, "the band's place is on the map"


def the_gauge_fills(page):
    page.begin("courtesy")
    page.switch("Turnipstan", 2)
    bar = page.effect(".tube div", page.box(".tube"))
    assert abs(share([bar[len(bar) // 2]]) - 0.7) < 0.02, "the bar is at seven tenths"


def midnight_has_no_bridges(page):
    page.begin("midnight")
    page.play_to(30, length=256)
    assert page.run("document.querySelectorAll('.bridge, .shared, .map-bridge').length") == 0


# This numbers the first of each kind of innermost element that's on the screen, and describes them.
# What has passed the line, the ribbons' silk and the shading of the map's bridges are meant to be
# faint. Shared notes lie over the same notes of a ribbon. Flags and medals keep their own colors.
PARTS = """scope => {
  const faint = ".silk, .map-bridge rect, .shared path, .flag *, g[transform] *, .medals *";
  const line = document.querySelector(".past").getBoundingClientRect().right;
  const kinds = new Set();
  for (const part of document.querySelectorAll("[data-part]")) delete part.dataset.part;
  for (const part of document.querySelectorAll(`:is(${scope}) :not(:has(*), ${faint})`)) {
    const box = part.getBoundingClientRect();
    const is_across = box.right > (part.closest(".roll") ? line + 8 : 0) && box.left < innerWidth - 8;
    const is_down = box.top >= 0 && box.bottom <= innerHeight;
    if (!is_across || !is_down || box.width + box.height < 8 || !part.checkVisibility()) continue;
    const path = [];
    for (let at = part; !at.matches(scope); at = at.parentElement) {
      path.unshift([at.tagName, ...at.classList, at.ariaCurrent].filter(Boolean).join("."));
    }
    const kind = path.join(" ").replace(/\\.tint-\\w+/g, "");
    if (!kinds.has(kind)) part.dataset.part = kinds.add(kind).size;
  }
  return [...kinds];
}"""


def expect_all_plain(page, scope):
    """Each part has at least a line of pixels, half as long as itself, with plain contrast."""
    kinds = page.run(f"({PARTS})({scope!r})")
    assert kinds
    faint = []
    for number, kind in enumerate(kinds, 1):
        part = f'[data-part="{number}"]'
        box = page.box(part, margin=3)
        plain = share(page.effect(part, box)) * box["width"] * box["height"]
        if plain < (max(box["width"], box["height"]) - 6) / 2:
            faint.append(kind)
    assert not faint, f"these can't be seen: {faint}"


def every_part_of_the_game_is_plain(page):
    page.begin("trade")
    page.switch("Drizzlemark", 2, length=192)
    page.switch("Turnipstan", 20, length=192)
    page.play_to(106, length=192)
    expect_all_plain(page, ".ribbons, .route-map, .controls")
    page.click("header > button")
    expect_all_plain(page, "dialog")


def look(scheme):
    media = {"forced-colors": "active", "prefers-color-scheme": scheme}
    with tempfile.TemporaryDirectory(ignore_cleanup_errors=True) as profile, Page(profile) as page:
        features = [{"name": name, "value": value} for name, value in media.items()]
        page.call("Emulation.setEmulatedMedia", features=features)
        for width, height in SCREENS:
            size = {"width": width, "height": height, "deviceScaleFactor": 1, "mobile": False}
            page.call("Emulation.setDeviceMetricsOverride", **size)
            for case in CASES:
                print(f"{scheme}, {width} by {height}: {case.__name__.replace('_', ' ')}")
                case(page)


CASES = [
    every_part_of_the_game_is_plain,
    the_player_can_see_when_to_press,
    the_gauge_fills,
    midnight_has_no_bridges,
]

with concurrent.futures.ThreadPoolExecutor() as pool:
    list(pool.map(look, ["light", "dark"]))
