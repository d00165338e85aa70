#!/usr/bin/env python3
"""On the built site, a JPEG and the largest pictures rule out their creature, and have no warning."""
from support.chromium import open_tab
from support.pictures import set_limit, try_picture

with open_tab() as tab:
    tab.open()
    for limit, picture in [
        (45, dict(size=700, width=1000, height=800, paper="white", quality=0.6)),
        (45, dict(size=4000, width=4096, height=4096, paper="white", ink="white", line=3)),
        (90, dict(size=700, width=1000, height=800, paper="white", quality=0.6)),
        (90, dict(size=4000, width=4096, height=4096, paper="white")),
        (90, dict(size=200, width=4096, height=4096)),
    ]:
        set_limit(tab, limit)
        assert try_picture(tab, **picture) == (True, None), (limit, picture)
