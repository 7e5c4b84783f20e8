#!/usr/bin/env python3
"""Both passes, with real tools and files."""
import gzip
import os
import shutil
import zipfile
from pathlib import Path
from unittest import mock

from harness import ASK, EXPORT, case, expect_in, make, output_of, replaced, seefirst


@case
def every_way_of_asking_gets_the_right_answers():
    names = ["a1.tif", "a2.tif", "a3.tif"]
    for style, options in [
        ("line", []),
        ("key", []),
        ("polling", []),
        ("editor", ["--enter"]),
        ("stubborn", ["--yes", "replace", "--no", "keep"]),
    ]:
        make("out", names)
        tool = [*EXPORT, style, *(f"out/{name}" for name in names)]
        seefirst("collect", "--start-over", "--whole-names", *options, *tool)
        seefirst("choose", "yes", "out/a2.tif")
        seefirst("apply")
        assert replaced() == ["a2.tif"], style


@case
def questions_are_matched_by_file_in_another_order_and_from_another_folder():
    names = [f"scan_{number}.tif" for number in range(1, 10)]
    make("in", names + ["fresh.tif"], "new")
    make("out", names)
    Path("export.sh").write_text("cp -i $(ls in/*) out")
    seefirst("collect", "sh", "export.sh")
    seefirst("rule", "yes", "*", "--numbers", "1-4")
    seefirst("rule", "no", "*", "--numbers", "3-9")
    seefirst("choose", "yes", "out/scan_4.tif")
    seefirst("choose", "no", "out/scan_1.tif")

    # Newer versions of cp exit with 1 when they're declined.
    Path("export.sh").write_text("cp -i $(ls -r in/*) out || true")
    os.chdir("in")
    printed = seefirst("--review", "../.seefirst", "apply")
    expect_in(printed, "fresh.tif'? n  (not in the review)", "scan_2.tif'? y  (rule 1)")
    assert replaced("../out") == ["fresh.tif", "scan_2.tif", "scan_4.tif"]


@case
def an_edit_during_the_second_pass_is_kept_though_its_size_and_date_are_the_same():
    make("in", ["a", "b"], "new")
    make("out", ["a", "b"])
    Path("between.sh").write_text("")
    seefirst("collect", "sh", "-c", "cp -i in/a out; sh between.sh; cp -i in/b out; true")
    seefirst("rule", "yes", "*")
    Path("between.sh").write_text("cp -p out/b was; printf OLD >out/b; touch -r was out/b")
    expect_in(seefirst("apply", code=1), "out/b  changed since the first pass")
    assert replaced() == ["a"]


@case
def a_shortened_name_gets_a_yes_only_if_it_fits_one_file():
    shown = {
        "gran_wedding_1.tif": "gran…1.tif",
        "gran_wedding_2.tif": "gran…2.tif",
        "1950/cover.tif": "cover.tif",
        "a_very_long_name_1.tif": "a_very_long_name",
        "b_very_long_name_1.tif": "b_very_long_name",
    }
    make("out", [*shown, "gran_birthday_1.tif", "1960/cover.tif", "a_very_long_name"])
    paths = [f"out/{name}={short}" for name, short in shown.items()]
    seefirst("collect", "--in", "out", "--cut-at", "16", *EXPORT, "line", *paths)
    expect_in(seefirst("rule", "yes", "*"), "2 to replace, 0 to keep, 3 always declined.")
    seefirst("choose", "yes", "gran_wedding_1.tif", code=2)
    seefirst("apply")
    assert replaced() == ["b_very_long_name_1.tif", "gran_wedding_2.tif"]


@case
def odd_names_survive_the_terminal():
    names = ["Ann's \"best\"", "café", "a\nb", "a'? b", "\x1b[2J", " a ", "a...", os.fsdecode(b"\xe9")]
    make("in", names + ["a"], "new")
    for locale in ["C", "C.UTF-8"]:
        make("out", names + ["a"])
        seefirst("collect", "--start-over", "sh", "-c", f"LC_ALL={locale} cp -ri in/. out; true")
        seefirst("choose", "yes", *(f"out/{name}" for name in names))
        seefirst("apply")
        assert replaced() == sorted(names)


@case
def gzip_is_understood_and_its_exit_code_is_reported():
    make(".", ["a", "b"], "new")
    make(".", ["a.gz", "b.gz"])
    seefirst("collect", "gzip", "-k", "a", "b")
    seefirst("choose", "yes", "b.gz")
    expect_in(seefirst("apply", code=1), "exited with code 2", "Typed 1 yes and 1 no.")
    assert Path("a.gz").read_text() == "old"
    assert gzip.decompress(Path("b.gz").read_bytes()) == b"new"


@case
def mv_and_unzip_are_understood():
    make("in", ["a", "b"], "new")
    with zipfile.ZipFile("in.zip", "w") as archive:
        archive.writestr("a", "new")
        archive.writestr("b", "new")

    scripts = ["mv -i in/a in/b out; true"] + (["unzip in.zip -d out"] if shutil.which("unzip") else [])
    for script in scripts:
        make("out", ["a", "b"])
        seefirst("collect", "--start-over", "sh", "-c", script)
        seefirst("choose", "yes", "out/a")
        seefirst("apply")
        assert replaced() == ["a"], script


@case
def an_edit_at_the_end_of_a_large_picture_is_kept():
    make("in", ["a"], "new")
    make("out", ["a"], "x" * 20_000_000)
    seefirst("collect", "sh", "-c", "cp -i in/a out; true")
    seefirst("rule", "yes", "*")
    was = os.stat("out/a")
    make("out", ["a"], "x" * 19_999_999 + "y")
    os.utime("out/a", ns=(was.st_atime_ns, was.st_mtime_ns))
    expect_in(seefirst("apply", code=1), "out/a  changed since the first pass")
    assert replaced() == []


@case
def a_rule_goes_by_her_own_midnight_and_by_decimal_sizes():
    midnight = 1_796_101_200  # the start of 1 December 2026, five hours west of Greenwich
    make("in", ["early", "late"], "new")
    for rule, expected in [
        (["--before", "2026-12-01"], ["early"]),
        (["--since", "2026-12-01"], ["late"]),
        (["--larger-than", "1kB"], ["late"]),
        (["--smaller-than", "1kB"], ["early"]),
    ]:
        for name, size, moment in [("early", 999, midnight - 1), ("late", 1001, midnight)]:
            make("out", [name], "x" * size)
            os.utime(f"out/{name}", (moment, moment))

        seefirst("collect", "--start-over", "sh", "-c", "cp -i in/* out; true")
        with mock.patch.dict(os.environ, TZ="EST5"):
            seefirst("rule", "yes", "*", *rule)
        seefirst("apply")
        assert replaced() == expected, rule


# Each thread prints its question, and then waits for its turn at the keyboard.
PARALLEL_EXPORT = r"""
import concurrent.futures, os, sys, time

def export(name):
    time.sleep(0.3)
    if name in "ab":
        # The first two go out together, so that neither is answered before the other is shown.
        os.write(1, b"Overwrite a? [y/n] Overwrite b? [y/n] " if name == "a" else b"")
        time.sleep(0.2 * "ab".index(name))
    else:
        os.write(1, f"Overwrite {name}? [y/n] ".encode())
    if sys.stdin.readline() == "y\n":
        with open(f"out/{name}", "w") as picture:
            picture.write("new")

list(concurrent.futures.ThreadPoolExecutor(2).map(export, "abcd"))
"""


@case
def a_yes_never_goes_to_an_earlier_question_that_is_still_waiting():
    make("out", "abcd")
    Path("export.sh").write_text('"$@" line out/a=a out/b=b out/c=c out/d=d')
    seefirst("collect", "--in", "out", "sh", "export.sh", *EXPORT)
    seefirst("choose", "yes", "c")
    Path("parallel.py").write_text(PARALLEL_EXPORT)
    Path("export.sh").write_text('"$1" parallel.py')
    printed = seefirst("apply", code=1)
    assert replaced() == [], replaced()
    expect_in(printed, "c? [y/n] n  (an earlier question got no answer", "several questions at once")


@case
def two_open_questions_with_the_same_name_do_not_make_the_answers_late():
    make("album", ["aunt.tif", "gran.tif", "1950/gran.tif", "cat.tif"])
    script = r"""
    take() { read a; if [ "$a" = y ]; then printf new >"album/$1"; fi; }
    printf 'Overwrite aunt.tif? [y/n] \rOverwrite aunt.tif? [y/n] '
    take aunt.tif
    printf 'Overwrite gran.tif? [y/n] \nOverwrite gran.tif? [y/n] '
    take gran.tif
    printf 'Overwrite cat.tif? [y/n] '
    take 1950/gran.tif
    """
    seefirst("collect", "--in", "album", "sh", "-c", script)
    ruled = output_of("rule", "yes", "*")
    applied = output_of("apply")
    assert replaced("album") == ["aunt.tif"], replaced("album")
    assert ruled == (
        "Rules\n  1  yes  named '*'  covers 1 file\n1 to replace, 0 to keep, 2 always declined.\n"
    )
    assert applied == "Typed 1 yes and 2 no.\nKept 1 original (3 B), for undo.\n"


@case
def a_yes_that_the_tool_rejects_is_reported():
    make("album", ["a.tif", "b.tif", "c.tif"])
    script = r"""
    ask() {
      while :; do
        printf 'Overwrite %s? [y/n] ' "$1"; read a
        case $a in
          "$2") printf new >"album/$1"; printf 'Overwrite %s? [y/n] done\n' "$1"; return;;
          n) return;;
        esac
        echo "Please type $2 in full."
      done
    }
    ask a.tif yes
    ask b.tif y
    ask c.tif y
    """
    seefirst("collect", "--in", "album", "sh", "-c", script)
    assert output_of("rule", "yes", "*") == (
        "Rules\n  1  yes  named '*'  covers 3 files\n3 to replace, 0 to keep.\n"
    )
    make("album", ["c.tif"], "retouched")
    applied = output_of("apply", code=1)
    assert applied == (
        "Approved, but not replaced\n  c.tif  changed since the first pass\n"
        "Approved, but perhaps not replaced\n  a.tif  asked about again after its yes\n"
        "Typed 2 yes and 2 no.\nKept 1 original (3 B), for undo.\n"
    ), applied
    assert replaced("album") == ["b.tif"]


@case
def a_question_that_comes_again_is_reported_though_it_no_longer_leads_to_its_file():
    for options, meanwhile in [
        (["--in", "out"], "rm a.tif"),
        (["--in", "out"], "mkdir backup; cp a.tif backup"),
        (["--in", "out"], "mkdir backup; mv a.tif backup"),
        (["--whole-names"], "mkdir gone; cd gone; rmdir ../gone"),
    ]:
        shutil.rmtree("out", ignore_errors=True)
        make("out", ["a.tif"])
        script = f"cd out; ask a.tif /dev/null; if [ $a = y ]; then {meanwhile}; ask a.tif; fi"
        seefirst("collect", "--start-over", *options, "sh", "-c", ASK + script)
        seefirst("rule", "yes", "*")
        expect_in(output_of("apply", code=1), "a.tif  asked about again after its yes")


@case
def a_name_keeps_its_first_letter_though_that_was_the_last_answer():
    make("out", ["a.tif", "n1950.tif", "1950.tif"])
    script = r"""
    for name in a.tif n1950.tif; do
      printf '\r\033[K%s already exists. Replace? (y/n) ' $name
      read -n1 key
      if [ $key = y ]; then printf new >out/$name; fi
    done
    """
    seefirst("collect", "--in", "out", "bash", "-c", script)
    seefirst("rule", "yes", "1950*")
    seefirst("apply")
    assert replaced() == [], replaced()
    seefirst("choose", "yes", "n1950.tif")
    seefirst("apply")
    assert replaced() == ["n1950.tif"]


@case
def a_picture_that_is_written_in_the_background_is_not_cut_off():
    make("out", ["a"])
    script = """
    printf 'Overwrite a? [y/n] '; read key
    if [ $key = y ]; then (printf n; sleep 0.5; printf ew) >out/a & sleep 0.1; fi
    """
    seefirst("collect", "--in", "out", "sh", "-c", script)
    seefirst("rule", "yes", "*")
    seefirst("apply")
    assert Path("out/a").read_text() == "new", Path("out/a").read_text()


@case
def a_pass_lasts_until_what_the_tool_left_on_its_terminal_has_finished():
    launchers = [
        ["sh", "-c", 'exec 3<&0; "$@" <&3 &', "sh"],
        [EXPORT[0], "-c", "import subprocess, sys; subprocess.Popen(sys.argv[1:])"],
    ]
    for launcher in launchers:
        for style in ["line", "polling"]:
            make("out", "ab")
            tool = [*launcher, *EXPORT, style, "out/a", "out/b"]
            expect_in(seefirst("collect", "--start-over", "--in", "out", *tool), "2 to keep.")
            assert replaced() == []
            seefirst("choose", "yes", "b")
            seefirst("apply")
            assert replaced() == ["b"]
