#!/usr/bin/env python3
"""Which picture a name on her command line means, among real links."""
import itertools
import os

from harness import ASK, case, check_each, expect_in, make, output_of, replaced, seefirst


@case
def a_choice_for_a_link_does_not_overturn_her_no_for_its_picture():
    make("album", ["c.tif"])
    os.symlink("c.tif", "album/link.tif")
    script = "ask c.tif album/c.tif; ask link.tif album/link.tif"
    seefirst("collect", "--in", "album", "sh", "-c", ASK + script)
    seefirst("choose", "no", "c.tif")
    expect_in(seefirst("choose", "yes", "album/link.tif", code=2), "link.tif")
    assert output_of("apply") == "Typed 0 yes and 2 no.\n" and replaced("album") == []


@case
def a_command_changes_just_the_picture_whose_own_name_she_gave():
    pictures = ["a", "b", "1950/a"]
    make("album", pictures)
    for link, target in [
        ("album/link", "a"),
        ("album/chain", "link"),
        ("album/1950/b", "../b"),
        ("shortcut", "album/a"),
        ("b", "album/a"),
        ("photos", "album"),
        ("album/fifties", "1950"),
    ]:
        os.symlink(target, link)
    os.link("album/b", "album/twin")

    links = ["link", "album/link", "album/chain", "photos/link", "album/1950/b", "shortcut", "b"]
    meanings = {
        **dict.fromkeys(["a", "album/a", "photos/a", "album/fifties/../a"], ["a"]),
        **dict.fromkeys(["1950/a", "photos/fifties/a", os.path.abspath("photos/1950/a")], ["1950/a"]),
        **dict.fromkeys([*links, os.path.abspath("album/link"), "album/link/", "album/twin"], []),
    }
    tool = ["sh", "-c", ASK + f"for f in {' '.join(pictures)}; do ask $f album/$f; done"]

    def check(command, name):
        make("album", pictures)
        seefirst("collect", "--start-over", "--in", "album", "--whole-names", *tool)
        seefirst("choose", "yes", *(f"album/{picture}" for picture in pictures))
        if command == ["undo"]:
            seefirst("apply")

        before = output_of("list").splitlines()
        seefirst(*command, name, code=0 if meanings[name] else 2)
        rows = [row for row in output_of("list").splitlines() if row.startswith("  ")]
        changed = [row.split()[1] for row in rows if row not in before]
        assert changed == meanings[name], changed

    check_each(itertools.product([["choose", "no"], ["unchoose"], ["undo"]], meanings), check)


@case
def a_listed_picture_that_has_become_a_link_to_another_is_refused_too():
    make("album", "ab")
    seefirst("collect", "--in", "album", "sh", "-c", ASK + "ask a; ask b")
    os.remove("album/a")
    os.symlink("b", "album/a")
    seefirst("choose", "yes", "album/a", code=2)
    assert "your choice" not in output_of("list")
