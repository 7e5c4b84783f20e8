#!/usr/bin/env python3
"""Questions that don't say where their file is, with a file of the same name close by."""
import hashlib
import json
import os
from pathlib import Path

from harness import ASK, EXPORT, case, expect_in, make, output_of, replaced, seefirst

EXPORT_TO_ALBUM = ASK + """
album=$(pwd -P)/album
cd restored
ask gran.tif "$album/gran.tif"
ask 1950/aunt.tif "$album/1950/aunt.tif"
ask ./dog.tif "$album/dog.tif"
ask wedd...01.tif "$album/wedding_01.tif"
ask "$album/cat.tif" "$album/cat.tif"
"""

PICTURES = ["gran.tif", "1950/aunt.tif", "dog.tif", "wedding_01.tif", "cat.tif"]
REASON = "the question doesn't say which folder"
ADVICE = "collect again with --in, or with --whole-names"


def make_both_folders():
    make("restored", PICTURES, "restored")
    make("album", PICTURES)
    Path("export.sh").write_text(EXPORT_TO_ALBUM)


@case
def a_name_is_declined_until_she_says_where_the_files_are():
    make_both_folders()
    listed = output_of("collect", "sh", "export.sh")
    assert output_of("rule", "yes", "*") == (
        "Rules\n  1  yes  named '*'  covers 1 file\n1 to replace, 0 to keep, 4 always declined.\n"
    )
    assert listed.count(REASON) == 4 and listed.count(ADVICE) == 1, listed
    make("album", ["gran.tif"], "retouched")
    assert output_of("apply") == "Typed 1 yes and 4 no.\nKept 1 original (3 B), for undo.\n"
    assert replaced("album") == ["cat.tif"]

    assert ADVICE not in output_of("collect", "--start-over", "--in", "album", "sh", "export.sh")
    assert output_of("rule", "yes", "*") == (
        "Rules\n  1  yes  named '*'  covers 5 files\n5 to replace, 0 to keep.\n"
    )
    make("album", ["gran.tif"], "retouched again")
    assert output_of("apply", code=1) == (
        "Approved, but not replaced\n  gran.tif  changed since the first pass\n"
        "Typed 4 yes and 1 no.\nKept 4 originals (12 B), for undo.\n"
    )
    assert replaced("album") == sorted(PICTURES[1:])


@case
def whole_names_are_paths_from_where_the_tool_is_when_it_asks():
    make(".", ["album/gran.tif", "album/dog.tif", "restored/gran.tif"])
    script = "ask album/gran.tif album/gran.tif; cd restored; ask ../album/dog.tif ../album/dog.tif"
    seefirst("collect", "--whole-names", "sh", "-c", ASK + script)
    assert output_of("rule", "yes", "*") == (
        "Rules\n  1  yes  named '*'  covers 2 files\n2 to replace, 0 to keep.\n"
    )
    seefirst("apply")
    assert replaced("album") == ["dog.tif", "gran.tif"]


@case
def a_whole_name_that_is_cut_off_still_gets_its_yes():
    make("album", ["wedding_01.tif"])
    script = "ask album/weddin album/wedding_01.tif"
    listed = output_of("collect", "--whole-names", "--cut-at", "12", "sh", "-c", ASK + script)
    assert ADVICE not in listed
    seefirst("rule", "yes", "*")
    seefirst("apply")
    assert replaced("album") == ["wedding_01.tif"]


@case
def a_path_from_a_working_folder_that_cannot_be_seen_needs_in():
    make("album", ["gran.tif"])
    make("start", ["export.tif"], "new")
    os.chdir("start")
    for options, command in [
        ([], "cp -i ../export.tif ../album/gran.tif; true"),
        (["--whole-names"], "ask ../album/gran.tif ../album/gran.tif"),
    ]:
        make("album", ["gran.tif"])
        tool = [*options, "sh", "-c", f"{ASK} mkdir gone; cd gone; rmdir ../gone; {command}"]
        listed = output_of("collect", "--start-over", *tool)
        seefirst("rule", "yes", "*")
        make("album", ["gran.tif"], "retouched")
        assert output_of("apply") == "Typed 0 yes and 1 no.\n"
        expect_in(listed, REASON, ADVICE)

        seefirst("collect", "--start-over", "--in", "album", *tool)
        seefirst("choose", "yes", "gran.tif")
        seefirst("apply")
        assert replaced("album") == ["gran.tif"]


def saved_picture(name):
    found = Path(name).stat()
    stamp = {"size": found.st_size, "modified": str(found.st_mtime_ns), "mode": found.st_mode & 0o777}
    sha256 = hashlib.sha256(Path(name).read_bytes()).hexdigest()
    return {"name": name, "fingerprint": {"stamp": stamp, "sha256": sha256}}


@case
def an_older_review_opens_and_its_guesses_get_no_yes():
    make_both_folders()
    here = Path.cwd()
    listed = [f"restored/{name}" for name in PICTURES[:4]] + ["album/cat.tif"]
    review = {
        "tool": {"command": ["sh", "export.sh"], "folder": str(here), "gives_whole_names": False},
        "has_guessed_folder": True,
        "pictures": {str(here / name): saved_picture(name) for name in listed},
        "unclear": [[{"name": "gone.tif", "folder": str(here), "reach": "around"}, "not_found"]],
        "rules": [{"number": 1, "answer": "yes", "conditions": [{"named": "*"}]}],
    }
    make(".seefirst", ["review.json"], json.dumps(review))
    seefirst("choose", "yes", "restored/gran.tif")
    make("album", ["gran.tif"], "retouched")
    expect_in(output_of("apply", code=1), "Approved, but not replaced", "Typed 1 yes and 4 no.")
    assert replaced("album") == ["cat.tif"]
    assert output_of("list").count(ADVICE) == 1


@case
def a_name_with_the_questions_own_words_is_not_taken_for_a_shorter_one():
    script = ASK.replace("Overwrite %s?", "%s already exists. Replace?") + """
    ask "profile 1.tif" "album/profile 1.tif"
    ask "File 2.tif" "album/File 2.tif"
    ask "File 3.tif" album/3.tif
    """
    for options in [[], ["--whole-names"]]:
        make("album", ["1.tif", "profile 1.tif", "2.tif", "File 2.tif", "3.tif"])
        collect = ["collect", "--start-over", "--in", "album", *options]
        listed = output_of(*collect, "sh", "-c", script)
        seefirst("rule", "yes", "*")
        seefirst("apply")
        assert replaced("album") == ["3.tif"]
        expect_in(listed, "no  1.tif  the question may be about profile 1.tif; see --question")

        seefirst(*collect, "--question", "{} already exists. Replace? [y/n]", "sh", "-c", script)
        seefirst("choose", "yes", "profile 1.tif")
        seefirst("apply")
        assert replaced("album") == ["3.tif", "profile 1.tif"]


@case
def a_name_may_begin_with_the_link_that_she_gave_as_the_folder():
    make("photos", ["gran.tif", "alps/gran.tif", "dog.tif"])
    os.symlink("photos", "album")
    script = ASK + "ask al.../gran.tif album/gran.tif; ask album/dog.tif album/dog.tif"
    listed = output_of("collect", "--in", "./album/", "sh", "-c", script)
    seefirst("rule", "yes", "*")
    seefirst("apply")
    assert replaced("photos") == ["dog.tif"]
    expect_in(listed, "could be 2 files: alps/gran.tif, gran.tif")


@case
def a_link_that_has_come_to_lead_to_another_folder_gets_no_yes():
    make(".", ["2026/gran.tif", "2027/gran.tif"])
    os.symlink("2026", "album")
    seefirst("collect", "--in", "album", "sh", "-c", ASK + "ask gran.tif album/gran.tif")
    seefirst("rule", "yes", "*")
    os.remove("album")
    os.symlink("2027", "album")
    expect_in(seefirst("apply", code=1), "no longer leads to the same folder")
    assert replaced(".") == []


@case
def the_path_that_she_gives_may_go_up_from_a_link():
    make("disk", ["album/gran.tif", "scans/gran.tif"])
    os.symlink("disk/scans", "scans")
    script = ASK + "ask gran.tif scans/../album/gran.tif"
    seefirst("collect", "--in", "scans/../album", "sh", "-c", script)
    seefirst("rule", "yes", "*")
    seefirst("apply")
    assert replaced("disk") == ["album/gran.tif"]


@case
def a_path_is_only_followed_if_all_that_may_have_asked_are_in_one_folder():
    script = """
    (cd "$0"; exec "$1" -c 'import select; select.select([], [], [], 30)') &
    cd album; sleep 0.3; "$@" polling gran.tif; kill $!
    """
    for helpers_folder, expected in [("restored", []), ("album", ["album/gran.tif"])]:
        make(".", ["album/gran.tif", "restored/gran.tif"])
        tool = ["sh", "-c", script, helpers_folder, *EXPORT]
        listed = output_of("collect", "--start-over", "--whole-names", *tool)
        seefirst("rule", "yes", "*")
        seefirst("apply")
        assert replaced(".") == expected, listed
        assert (REASON in listed) == (not expected)


@case
def a_tool_whose_name_ends_in_cp_is_not_taken_for_cp():
    make(".", ["gran.tif", "album/gran.tif"])
    ask = ASK.replace("Overwrite %s? [y/n]", "photocp: overwrite '%s'?")
    tool = ["sh", "-c", ask + "ask gran.tif album/gran.tif"]
    seefirst("collect", "--in", "album", *tool)
    seefirst("rule", "yes", "*")
    make("album", ["gran.tif"], "retouched")
    expect_in(seefirst("apply", code=1), "gran.tif  changed since the first pass")
    assert replaced(".") == []
    expect_in(seefirst("collect", "--start-over", *tool), REASON)


@case
def a_name_is_not_taken_for_one_that_lacks_its_quotes_or_its_end():
    two_wordings = ["--question", "Overwrite {} (*)? [y/n]", "--question", "Overwrite {}? [y/n]"]
    for options, asked in [([], "'gran.tif'"), (two_wordings, "gran.tif (copy)")]:
        make("album", ["gran.tif", asked])
        tool = ["sh", "-c", ASK + 'ask "$0" "album/$0"', asked]
        listed = output_of("collect", "--start-over", "--in", "album", *options, *tool)
        seefirst("rule", "yes", "*")
        seefirst("apply")
        assert replaced("album") == [], listed
        expect_in(listed, f"the question may be about {asked}")


@case
def an_untidy_path_or_a_name_cut_inside_a_letter_still_gets_its_yes():
    names = ["a.tif", "b.tif", "c.tif", "café_1.tif"]
    make("album", names)
    os.mkdir("bin")
    script = """
    for path in album//a.tif album/./b.tif bin/../album/c.tif; do ask $path $path; done
    ask "$(printf 'caf\\303...1.tif')" album/café_1.tif
    """
    seefirst("collect", "--in", "album", "sh", "-c", ASK + script)
    seefirst("rule", "yes", "*")
    seefirst("apply")
    assert replaced("album") == names, replaced("album")
