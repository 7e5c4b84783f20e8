#!/usr/bin/env python3
"""A tool that shows DOS aliases, whose numbers say nothing of the names that they stand for."""
import itertools
import json
import re
from pathlib import Path

from harness import ASK, case, expect_in, make, output_of, replaced, seefirst


@case
def an_alias_does_not_get_another_pictures_yes():
    make("album", ["WEDDING_01.TIF", "WEDDING_02.TIF", "holiday_1951/dog.tif"])
    make("album", ["OLDSCA~1.TIF", "wedding_party_03.tif"])
    Path("export.sh").write_text(ASK + """
    cd album
    ask 'WEDDIN~1.TIF' WEDDING_02.TIF
    ask 'holida~1/dog.tif' holiday_1951/dog.tif
    ask 'OLDSCA~1.TIF' 'OLDSCA~1.TIF'
    ask 'wedding~03.tif' wedding_party_03.tif
    """)
    listed = output_of("collect", "--in", "album", "sh", "export.sh")
    ruled = output_of("rule", "yes", "*")
    applied = output_of("apply")
    assert replaced("album") == ["wedding_party_03.tif"], replaced("album")
    assert listed.count("may be a DOS alias") == 3, listed
    assert ruled == (
        "Rules\n  1  yes  named '*'  covers 1 file\n1 to replace, 0 to keep, 3 always declined.\n"
    )
    assert applied == "Typed 1 yes and 3 no.\nKept 1 original (3 B), for undo.\n"


@case
def just_the_names_of_that_shape_are_set_apart():
    pieces = [["", "d/"], ["", "é.~", "Weddin", "wedding"], ["~", "~1", "~10", "~1a"]]
    pieces += [["", ".", ".t", ".T.é", ".tiff"], ["", "/a.tif"]]
    names = ["".join(parts) for parts in itertools.product(*pieces)]
    expected = [
        name
        for name in names
        for part in name.split("/")
        if (found := re.fullmatch(r"(.*~[0-9]+)(\..{1,3})?", part)) and len(found[1]) <= 8
    ]
    listed = output_of("collect", "sh", "-c", ASK + 'for name; do ask "$name"; done', "sh", *names)
    assert re.findall(r"no  (\S+) +may be a DOS alias", listed) == expected


@case
def a_whole_path_is_not_an_alias():
    make(".", ["export"], "new")
    for tool in [
        ["--whole-names", "sh", "-c", ASK + "ask out/OLDSCA~1.TIF out/OLDSCA~1.TIF"],
        ["--in", "out", "--cut-at", "12", "sh", "-c", "cp -i export out/OLDSCA~1.TIF; true"],
    ]:
        make("out", ["OLDSCA~1.TIF"])
        seefirst("collect", "--start-over", *tool)
        seefirst("rule", "yes", "*")
        seefirst("apply")
        assert replaced() == ["OLDSCA~1.TIF"]


@case
def an_older_review_gives_an_alias_no_yes():
    make("album", ["WEDDING_01.TIF", "WEDDING_02.TIF"])
    seefirst("collect", "--in", "album", "sh", "-c", ASK + "ask WEDDING_01.TIF")
    seefirst("choose", "yes", "WEDDING_01.TIF")

    # It took the first of these for WEDDING_01.TIF, and found no file for the second.
    saved = Path(".seefirst/review.json")
    review = json.loads(saved.read_text())
    review["tool"]["command"][2] = ASK + "ask WEDDIN~1.TIF album/WEDDING_02.TIF; ask GRAN~1.TIF"
    question = {"name": "GRAN~1.TIF", "folder": review["tool"]["output_folder"], "reach": "below"}
    review["unclear"] = [[question, "not_found"]]
    saved.write_text(json.dumps(review))

    printed = seefirst("apply", code=1)
    assert replaced("album") == []
    assert printed.count("n  (may be a DOS alias)") == 2, printed
    expect_in(printed, "Approved, but not replaced\n  WEDDING_01.TIF")
