#!/usr/bin/env python3
"""Which picture a name on her command line means, among real links."""
import os

from harness import ASK, case, expect_in, make, output_of, replaced, seefirst


@case
def a_choice_for_a_link_does_not_overturn_her_no_for_its_picture():
    make("album", ["c.tif"])
    os.symlink("c.tif", "album/link.tif")
    script = "ask c.tif album/c.tif; ask link.tif album/link.tif"
    seefirst("collect", "--in", "album", "sh", "-c", ASK + script)
    seefirst("choose", "no", "c.tif")
    expect_in(seefirst("choose", "yes", "album/link.tif", code=2), "link.tif")
    assert output_of("apply") == "Typed 0 yes and 2 no.\n" and replaced("album") == []
