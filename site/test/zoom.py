#!/usr/bin/env python3
"""A story plays to its end with the browser zoomed out, while the editor is being kept still."""
import sys
from concurrent.futures import ThreadPoolExecutor

sys.dont_write_bytecode = True
from chromium import Tab, expect, serve_site

ADDRESS = serve_site()


def hear_noor_out(width, height, zoom, scroll):
    with Tab(ADDRESS, width, height, zoom) as tab:
        tab.click("Play")
        tab.click("Add a mood")
        tab.run(f"scrollBy({{ top: {scroll}, behavior: 'instant' }})")
        tab.wait_until("document.querySelector('.play').textContent == 'Again'", seconds=240)
        ticks = tab.run("document.querySelector('.timeline input').valueAsNumber")
        expect(ticks / 25, 22.44, f"{tab}: the story's end")


cases = [(1920, 1080, 0.9, 113), (1920, 1080, 0.8, 113), (640, 900, 2 / 3, 0)]
with ThreadPoolExecutor(len(cases)) as pool:
    runs = [pool.submit(hear_noor_out, *case) for case in cases]
failures = [str(run.exception()) for run in runs if run.exception()]
sys.exit("\n".join(failures) or 0)
