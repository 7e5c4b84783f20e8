#!/usr/bin/env python3
"""The tool gets her environment, whatever it's started through."""
import os
import shutil
import subprocess
from pathlib import Path

from harness import PROGRAM, case, make, replaced, seefirst


@case
def the_tool_may_be_a_function_that_bash_exports():
    make("album", ["a.tif"])
    script = """
    myexport() { read -p 'Overwrite a.tif? [y/n] ' a; [ $a = n ] || printf new >album/a.tif; }
    export -f myexport
    "$0" collect --in album bash -c myexport && "$0" rule yes '*' && "$0" apply
    """
    run = subprocess.run(["bash", "-c", script, PROGRAM], capture_output=True, timeout=100)
    assert run.returncode == 0, run.stderr
    assert replaced("album") == ["a.tif"]


@case
def both_passes_give_the_tool_just_the_variables_that_she_has():
    # These have every byte that a name or a value can, and the names that shells set or drop.
    names = [b"a%cb" % byte for byte in range(1, 256) if byte != ord("=")]
    names += b"export.folder out-dir -i 1 _ IFS OPTIND PPID PS1 OLDPWD SHLVL LINENO".split()
    hers = {name: name + bytes(range(1, 256)) for name in names}
    hers |= {b"EMPTY": b"", b"PATH": os.getcwdb(), b"PWD": os.getcwdb()}

    # A launcher might take some of these for a variable or an option.
    for program in ["export", "size=full", "-", "-i"]:
        os.symlink(shutil.which("cp"), program)
        for command in [["collect", "--", program, "/proc/self/environ", "got"], ["apply"]]:
            subprocess.run([PROGRAM, *command], env=hers, check=True, timeout=100)
            got = set(Path("got").read_bytes().split(b"\0")[:-1])
            os.remove("got")
            wrong = got ^ {name + b"=" + value for name, value in hers.items()}
            assert not wrong, f"{len(wrong)} differ in {command}, such as {min(wrong)[:20]}"


@case
def a_script_with_no_first_line_still_runs():
    Path("export").write_text("touch ran")
    os.chmod("export", 0o755)
    seefirst("collect", "./export")
    assert Path("ran").exists()
