#!/usr/bin/env python3
"""A tool that shows DOS aliases, whose numbers say nothing of the names that they stand for."""
from pathlib import Path

from harness import ASK, case, make, output_of, replaced


@case
def an_alias_does_not_get_another_pictures_yes():
    make("album", ["WEDDING_01.TIF", "WEDDING_02.TIF", "holiday_1951/dog.tif"])
    make("album", ["OLDSCA~1.TIF", "wedding_party_03.tif"])
    Path("export.sh").write_text(ASK + """
    cd album
    ask 'WEDDIN~1.TIF' WEDDING_02.TIF
    ask 'holida~1/dog.tif' holiday_1951/dog.tif
    ask 'OLDSCA~1.TIF' 'OLDSCA~1.TIF'
    ask 'wedding~03.tif' wedding_party_03.tif
    """)
    listed = output_of("collect", "--in", "album", "sh", "export.sh")
    ruled = output_of("rule", "yes", "*")
    applied = output_of("apply")
    assert replaced("album") == ["wedding_party_03.tif"], replaced("album")
    assert listed.count("may be a DOS alias") == 3, listed
    assert ruled == (
        "Rules\n  1  yes  named '*'  covers 1 file\n1 to replace, 0 to keep, 3 always declined.\n"
    )
    assert applied == "Typed 1 yes and 3 no.\n"
