#!/usr/bin/env python3
"""The tool gets her environment, whatever it's started through."""
import subprocess

from harness import PROGRAM, case, make, replaced


@case
def the_tool_may_be_a_function_that_bash_exports():
    make("album", ["a.tif"])
    script = """
    myexport() { read -p 'Overwrite a.tif? [y/n] ' a; [ $a = n ] || printf new >album/a.tif; }
    export -f myexport
    "$0" collect --in album bash -c myexport && "$0" rule yes '*' && "$0" apply
    """
    run = subprocess.run(["bash", "-c", script, PROGRAM], capture_output=True, timeout=100)
    assert run.returncode == 0, run.stderr
    assert replaced("album") == ["a.tif"]
