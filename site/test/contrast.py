#!/usr/bin/env python3
"""With forced colors, light or dark, the page tells what it does in ordinary colors."""
import base64
import json
import sys
from collections import defaultdict
from itertools import combinations
from pathlib import Path

sys.dont_write_bytecode = True
from chromium import Tab, serve_site

WORKDAYS = ["monday", "tuesday", "wednesday", "thursday", "friday", "saturday"]
failures = []


def check(actual, wanted, what):
    if actual != wanted:
        failures.append(f"{what}: got {actual!r}, and expected {wanted!r}")


def set_colors(tab, scheme, is_forced):
    features = {"prefers-color-scheme": scheme, "forced-colors": "active" if is_forced else "none"}
    listed = [{"name": name, "value": value} for name, value in features.items()]
    tab.call("Emulation.setEmulatedMedia", features=listed)
    tab.settle()
    tab.run("""Promise.allSettled(document.getAnimations()
        .filter(it => it instanceof CSSTransition).map(it => it.finished))""")


def choose_day(tab, index):
    tab.run(f"document.querySelectorAll('.days [role=tab]')[{index}].click()")
    tab.settle()


def pin_and_teach_for_a_whole_week(tab):
    diary = {"shifts": [[day, {"seed": 2, "heard": [0, 1, 2]}] for day in WORKDAYS]}
    tab.run(f"localStorage.setItem('diary', {json.dumps(json.dumps(diary))})")
    tab.load()
    for label in ["Pin this robot", "Add a mood", "Pose as sorry", "Mood Delighted"]:
        tab.click(label)
    tab.run("""{
        const menu = document.querySelector("[aria-label='On a loss']");
        menu.value = 2;
        menu.dispatchEvent(new Event("change", { bubbles: true }));
    }""")
    choose_day(tab, 0)


def contrast(a, b):
    def luminance(color):
        linear = [c / 255 / 12.92 if c <= 10 else ((c / 255 + 0.055) / 1.055) ** 2.4 for c in color]
        return 0.2126 * linear[0] + 0.7152 * linear[1] + 0.0722 * linear[2] + 0.05

    return max(luminance(a), luminance(b)) / min(luminance(a), luminance(b))


class Screenshot:
    """What's on the screen. The browser keeps it, since Python can't read a PNG."""

    def __init__(self, tab):
        self.tab = tab
        png = base64.b64decode(tab.call("Page.captureScreenshot")["data"])
        tab.run(f"""createImageBitmap(new Blob([new Uint8Array({list(png)})])).then(picture => {{
            window.shot = new OffscreenCanvas(picture.width, picture.height).getContext("2d");
            shot.drawImage(picture, 0, 0);
        }})""")

    def of(self, selector):
        """The rows of pixels in each match."""
        return self.tab.run(f"""[...document.querySelectorAll({json.dumps(selector)})].map(it => {{
            const box = it.getBoundingClientRect();
            const [x, y] = [Math.round(box.left), Math.round(box.top)];
            const [width, height] = [Math.round(box.right) - x, Math.round(box.bottom) - y];
            const bytes = [...shot.getImageData(x, y, width, height).data];
            return Array.from({{ length: height }}, (_, row) => Array.from({{ length: width }},
                (_, column) => [0, 1, 2].map(i => bytes[4 * (row * width + column) + i])));
        }})""")


def ink_in(row, paper):
    return sum(contrast(pixel, paper) >= 3 for pixel in row)


def is_solid(star):
    middle = star[len(star) // 2 + 1]
    return contrast(middle[len(middle) // 2], star[0][0]) >= 3


def check_monday(tab, scheme):
    set_colors(tab, scheme, is_forced=True)
    shot = Screenshot(tab)
    paper = shot.of(".count")[0][0][0]

    solid = [is_solid(star) for star in shot.of(".stars span")]
    stars = [sum(solid[i : i + 3]) for i in range(0, len(solid), 3)]
    check(stars, [2, 0, 1, 0, 0, 0, 2], f"{scheme}: the days' stars, and then the briefing's")

    widening = [ink_in(flag[-2], paper) - ink_in(flag[1], paper) for flag in shot.of(".mark .flag")]
    flags = (sum(by > 3 for by in widening), sum(by < -3 for by in widening))
    check(flags, (35, 14), f"{scheme}: the flags that point up and down")

    name = [pixel for row in shot.of("[aria-selected=true] .day")[0][:16] for pixel in row]
    is_readable = sum(contrast(pixel, name[0]) >= 4.5 for pixel in name) > 50
    check(is_readable, True, f"{scheme}: whether Mon can be read")

    # This row is clear of a meter's outline, and the mark at 60 adds less than 3.
    rows = [meter[len(meter) // 2] for meter in shot.of(".meter")]
    strengths = [10 * round(10 * ink_in(row[2:], paper) / len(row)) for row in rows]
    check(strengths, [90, 10, 10, 0, 0], f"{scheme}: the meters")

    def underlines(selector):
        return [tuple(word[-2][len(word[-2]) // 2]) for word in shot.of(selector)]

    key = underlines("#replay .key li")
    check(len(set(key) - {tuple(paper)}), 7, f"{scheme}: the colors in the key")
    for look, place in [("attentive", 0), ("delighted", 1), ("sorry", 2)]:
        words = underlines(f".spoken[data-tone={look}]:not(.faint)")
        check(set(words), {key[place]}, f"{scheme}: the underlines for {look}")


# These may look alike. The first differ by a rule between two parts of a panel, an unused menu says
# "stay", and a meter is beside the name of its look.
TOLD_OTHERWISE = {"div in section.panel", "select in label.exit", "span in span.meter"}


def edging_of(element):
    return repr((element["lines"], element["shadow"]))


def look_of(element):
    own_fill = element["fill"] != element["behind"] and element["fill"]
    return repr((element["ink"], own_fill, element["shape"], edging_of(element)))


def is_readable(element):
    return element["ink"] is not None and contrast(element["ink"], element["fill"]) >= 3


def check_every_element(tab, scheme):
    """Forcing colors hides no text and no shape, and makes no two things of a kind look alike."""
    script = Path(__file__).with_name("looks.js").read_text()
    set_colors(tab, scheme, is_forced=False)
    ordinary = tab.run(script)
    set_colors(tab, scheme, is_forced=True)
    forced = tab.run(script)
    assert len(ordinary) == len(forced) > 100

    looks = defaultdict(set)
    for before, after in zip(ordinary, forced):
        name = f"{scheme}: {before['name']} in {before['parent']}"
        if is_readable(before) and not is_readable(after):
            failures.append(f"{name} can't be read")
        if before["isEmpty"] and before["fill"] != before["behind"]:
            if after["fill"] == after["behind"] and not after["lines"]:
                failures.append(f"{name} has vanished")

        # Things with different words may lose their own colors, but not an underline or a bar.
        kind = f"{before['tag']} in {before['parent']}"
        if kind not in TOLD_OTHERWISE:
            looks[kind, before["content"]].add((look_of(before), look_of(after)))
            looks[kind, None].add((edging_of(before), edging_of(after)))

    for (kind, _), pairs in looks.items():
        if any(a[0] != b[0] and a[1] == b[1] for a, b in combinations(pairs, 2)):
            failures.append(f"{scheme}: two of {kind} have come to look alike")


# The window is tall enough for the whole page.
with Tab(serve_site(), 1280, 2000) as tab:
    for scheme in ["light", "dark"]:
        check_every_element(tab, scheme)
    pin_and_teach_for_a_whole_week(tab)
    for scheme in ["light", "dark"]:
        choose_day(tab, 0)
        check_monday(tab, scheme)
        for day in range(7):
            choose_day(tab, day)
            tab.click("Go to sentence 2")
            check_every_element(tab, scheme)
sys.exit("\n".join(dict.fromkeys(failures)) or 0)
