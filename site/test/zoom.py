#!/usr/bin/env python3
"""At any of the browser's zooms, the page goes on responding, and keeps the editor still."""
import sys
from concurrent.futures import ThreadPoolExecutor

sys.dont_write_bytecode = True
from chromium import Tab, expect, serve_site

ADDRESS = serve_site()


def hear_noor_out(width, height, zoom, scroll):
    with Tab(ADDRESS, width, height, zoom) as tab:
        tab.click("Play")
        tab.click("Add a mood")
        tab.run(f"scrollBy({{ top: {scroll}, behavior: 'instant' }})")
        tab.wait_until("document.querySelector('.play').textContent == 'Again'", seconds=240)
        ticks = tab.run("document.querySelector('.timeline input').valueAsNumber")
        expect(ticks / 25, 22.44, f"{tab}: the story's end")


def editor_top(tab):
    return tab.run("document.querySelector('.workshop').getBoundingClientRect().y")


def hold_editor_in_each_window(zoom):
    with Tab(ADDRESS, zoom=zoom) as tab:
        for width, height in [(1920, 1080), (1280, 800), (800, 1280), (640, 900), (500, 700)]:
            tab.resize(width, height)
            tab.run("localStorage.clear()")
            tab.load()
            tab.click("Add a mood")
            tab.run("document.querySelector('.workshop').scrollIntoView({ behavior: 'instant' })")

            # Each of Noor's glances adds a row. This goes to them without taking the focus.
            for glance in [94, 225, 388, 521]:
                before = editor_top(tab)
                tab.run(f"""{{
                    const slider = document.querySelector(".timeline input");
                    slider.value = {glance};
                    slider.dispatchEvent(new Event("input", {{ bubbles: true }}));
                }}""")
                tab.settle()

                # A page scrolls by its own pixels or the screen's, whichever are larger.
                moved = abs(editor_top(tab) - before) * min(zoom, 1)
                assert moved <= 1, f"{tab}: the editor moved by {moved} pixels"
            expect(tab.run("document.querySelectorAll('.moment').length"), 4, f"{tab}: the rows")


cases = [(1920, 1080, 0.9, 113), (1920, 1080, 0.8, 113), (640, 900, 2 / 3, 0)]
zooms = [0.25, 1 / 3, 0.5, 2 / 3, 0.75, 0.8, 0.9, 1, 1.1, 1.25, 1.75, 3, 5]
with ThreadPoolExecutor(5) as pool:
    runs = [pool.submit(hear_noor_out, *case) for case in cases]
    runs += [pool.submit(hold_editor_in_each_window, zoom) for zoom in zooms]
failures = [str(run.exception()) for run in runs if run.exception()]
sys.exit("\n".join(failures) or 0)
