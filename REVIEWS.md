# Reviews

## 2027-01-08, at 5ccea71

I ran the built program with cp, mv, gzip, unzip and small shell tools. These went right:
- Names with quotes, `?`, line breaks or bytes that aren't UTF-8, and dates in 1931 and 2400, from `collect` through `refresh` and `apply` to `undo`.
- `refresh` after mv, `discard`, `--no-copies` and `undo`, from another folder, during another command, and as seefirst's own tool.
- Notes or a review cut short. The notes lose no original, and the review is refused.
- 60 rounds of killing `apply`, `refresh` and `undo` at random. A last `undo --all` brought back all 40 originals each time.
- 500 questions under `--in`, in an album of 50,000 files: 4 s to collect and 14 s to apply.

### Bugs, worst first

Unless it says otherwise, each starts with a.tif and b.tif holding `new` in src/ and `old` in out/, and with:

    seefirst collect sh -c 'cp -i src/* out/'

**1. Once the album has moved behind a link, `refresh` loses her no, and `apply` replaces that picture.**

    seefirst rule yes '*.tif'
    seefirst choose no out/a.tif
    printf retouched > out/b.tif
    mv out big; ln -s big out
    seefirst refresh; seefirst list; seefirst apply

- Right: both get no, or `refresh` refuses. They're the same files, and cp asks about them in the same words. Her choice beats any rule and survives a refresh (rules 4 and 16), and b.tif has changed since it was listed (rule 3).
- Seen: `refresh` adds big/a.tif and big/b.tif as new pictures with "yes, rule 1", and gives no warning. The list still shows `no  out/a.tif … your choice`. `apply` then shows `cp: overwrite 'out/a.tif'? y  (rule 1)`, replaces both and exits with 0. `undo out/a.tif` is refused as ambiguous, though `undo --all` works.
- The same happens with `--in out`, and when out was a link all along and is pointed at the album's new place.

**2. A picture that she chose to keep is overwritten through a hard link made after `collect`.**

    seefirst choose yes out/a.tif
    seefirst choose no out/b.tif
    ln -f out/a.tif out/b.tif      # as a tool that merges duplicates does
    seefirst apply; seefirst undo --all

- Right: b.tif keeps `old` (rule 4). The two are now one file that's asked about twice, which NOTES.md declines when the first pass sees it.
- Seen: `apply` shows `n  (your choice)` for b.tif and exits with 0, but b.tif holds `new`. It still does after `undo --all`, which also exits with 0.

**3. A tool that goes through the working folder takes the review with it, and `apply` reports success.** In a folder with a.tif, b.tif, a.tif.gz and b.tif.gz:

    seefirst collect gzip -r .
    seefirst rule yes '*'
    seefirst apply; seefirst undo --all

- Right: `undo` finds the originals (rule 13), or she's refused or warned. This is a built-in tool with the default review folder.
- Seen: gzip also compresses the review, its notes and the originals. `apply` prints "Kept 2 originals (58 B), for undo." and exits with 0. `undo` says "there's no review in .seefirst, so begin with `seefirst collect`". `refresh` in place of `apply` loses the review in the same way (rule 16). `gunzip -r .seefirst` got the originals back.

**4. After `refresh`, a picture can be listed as both yes and always declined, and `apply` may do either.** Collect with `--in out` and a tool that asks `Overwrite a.tif? [y/n]`, and then `choose yes a.tif`.

- Make out/1950/a.tif, and refresh. The list has `yes  a.tif … your choice` and "1 to replace", and also has a.tif under "Always declined". `apply` types no. Right: the row and the count say no (rule 7).
- Or have the tool log the line `Overwrite z.tif? [y/n]` first, during the refresh only. The list is again both, but now `apply` types yes. Right: no, since by NOTES.md "If it stays for her choice, that question still gets no."

**5. A replaced picture is credited to a rule that never settled it.** With b.jpg in place of b.tif:

    seefirst rule yes '*.tif'; seefirst apply
    seefirst unrule 1; seefirst rule no '*.jpg'; seefirst list

- Right: the row doesn't point to an unrelated rule (rule 7).
- Seen: `done  out/a.tif … replaced: rule 1`, above `1  no  named '*.jpg'`.

### For the owner to decide

README.md or NOTES.md allows each of these. I saw each one, and each could cost her a picture.

- **A half-written picture is `done`.** Press Ctrl-C while the tool writes a.tif. The report names only the pictures that got no yes. The next `apply` declines a.tif as already replaced and exits with 0, and `discard` then deletes its only whole copy.
- **Being dropped wipes out "changed since the first pass".** Retouch an approved picture. One `refresh` drops it, because the tool exits with 3 halfway (`refresh` still exits with 0), or because a backup in a subfolder makes its name ambiguous. The next adds it as "yes, rule 1", and `apply` replaces the retouching.
- **New scans change what `--numbers` means.** Start with roll1_1.tif to roll1_3.tif.
  - With `rule yes '*' --numbers 1`, adding rolls 2 to 4 turns roll1_2 and roll1_3 from undecided to yes. They're named only on standard error.
  - With `rule yes '*'` and `rule no 'roll1_*' --numbers 2-10`, add roll1_4.tif and rolls 2 to 5 of four frames each. roll1_4.tif counts as number 1 and is added as yes, though the list still has the series roll1_#.tif.
- **A write that comes after the pass has no original.** If the tool hands its work to a program that was already running, `apply` finds the picture unchanged, drops its copy and exits with 0. The picture is replaced a second later, and `undo` says "no original was kept".
- **A progress bar between two waiting namesakes moves a yes to the wrong file.** The yes for b.tif replaced y/a.tif, which was always declined and had no copy. `apply` exited with 0.

## 2027-01-08, second review, at e79d767

I looked where the first review didn't: how tools read their keys, what the names and patterns in her commands mean, and an album that goes away. The code is the same, so the bugs above still stand. These went right:
- Node's and Python's line editors and `script`, with `--enter`. Bash's `read -n1`, `-s` and `-t`, a tool under `timeout` or piped into tee, and `xargs -P3`, which is stopped.
- A tool's arguments that look like seefirst's options, its $PWD when `apply` runs from another folder, its limits, and a hangup under nohup.
- Patterns with accents, hidden files, braces and folders, and sizes in other units.
- Names with backslashes, outer spaces, 255 bytes or a question's own words, from `collect` to `undo`. A path with `..` after a link.
- Two reviews of one album, a review on another drive behind a link, 30 decisions at once, and two `undo`s at once.
- A 4.4 GB picture, kept and put back. 500,000 lines of log in 0.4 s. 5,000 Cyrillic names under `--in`: 14 s to collect and 33 s to apply.

I ran everything as root, so I didn't try files or folders that are closed to her.

### Bugs, worst first

Each starts with a.tif, b.tif and c.tif holding `new` in src/ and `old` in out/.

**1. If a tool takes a moment between its question and reading one key, a picture that she chose to keep is replaced, with no copy and no warning.** Here `pause` stands for something like showing a preview. This is export.sh:

    pause() { node -e 'setTimeout(() => {}, 500)'; }
    for f in a.tif b.tif c.tif; do
      printf "Overwrite $f? [y/N] "; pause; read -n1 key; echo
      if [ "$key" = y ]; then cp src/$f out/; fi
    done

And then:

    seefirst collect --in out bash export.sh
    seefirst choose yes b.tif; seefirst choose no c.tif
    seefirst apply

- Right: only b.tif is replaced (rules 2, 4 and 13), as it would be if she pressed one key at each question. The tool asks one at a time, in built-in words. README.md mentions the quarter-second wait, but not that it can cost a picture.
- Seen: `apply` shows `y` for b.tif and `n` for c.tif, prints only "Typed 1 yes and 2 no." and exits with 0. But b.tif holds `old` and c.tif holds `new`. `undo c.tif` says "no original was kept".
- **The first pass overwrites too** if the tool's default is yes, with `[Y/n]` and `"$key" != n`. `collect` shows `n` at each question, prints "0 to replace, 3 to keep." and exits with 0, but b.tif holds `new`. `refresh` does the same (rules 1 and 16).
- With `sleep .5` as the pause, that `collect` leaves the pictures alone.

**2. Choosing yes for an always-declined link overturns her no for another picture.**

    ln -sf b.tif out/a.tif
    seefirst collect sh -c 'cp -i src/* out/'
    seefirst choose no out/b.tif
    seefirst choose yes out/a.tif; seefirst apply

- Right: the second `choose` is refused, and b.tif keeps her no. The list has out/a.tif under "Always declined", and by NOTES.md "Not even an individual choice can approve" that.
- Seen: it exits with 0 and prints just the totals, without naming b.tif. `apply` types no for a.tif, shows `cp: overwrite 'out/b.tif'? y  (your choice)` and replaces b.tif. Its original is kept. `unchoose out/a.tif` likewise takes back her choice for b.tif.

**3. If the album is away when `apply` ends, `undo` refuses every picture once it's back.** The `mv` stands for a drive that drops out during an export.

    seefirst collect sh -c 'cp -i src/* out/; sleep 2'
    seefirst rule yes '*'
    (sleep 1; mv out away) & seefirst apply
    mv away out; seefirst undo --all

- Right: all three go back. Nothing has touched them since cp, and NOTES.md says of a file that can't be read when the pass ends that "its original goes back whatever has happened to it since".
- Seen: `apply` prints "Kept 3 originals (12 B), for undo." and exits with 0. `undo` lists each as "changed since it was replaced" and puts back none. An original did go back once I had moved its export away by hand.

**4. A question that's only shown once more after its answer is answered again, and the later pictures lose their yes.** With the same `pause`, and `rule yes '*'` after `collect --in out bash export.sh`:

    for f in a.tif b.tif c.tif; do
      read -p "Overwrite $f? [y/n] " key
      [ "$key" = y ] || continue
      printf "Overwrite $f? [y/n] "; pause; cp src/$f out/; echo done
    done

- Right: three yeses and exit code 0 (rule 9), as with `sleep .5` for the pause. README.md says "After its answer, a question may be shown once more in any way."
- Seen: `apply` types y and then n for a.tif. It reports a.tif as "asked about again after its yes", though it was asked once and replaced. b.tif and c.tif aren't replaced, and it exits with 1. Another `apply` gets just one picture further.

### For the owner to decide

README.md or NOTES.md allows each of these, or doesn't say. I saw each one.

- **Her shell's alias doesn't reach the tool.** With `alias cp='cp -i'`, `seefirst collect cp src/* out/` overwrites the album, prints "0 to replace, 0 to keep." and exits with 0. Nothing points out that no question came.
- **A copy of the job works on the real album.** After `cp -a job trial; cd trial`, `apply` replaces the pictures in job/out, and shows them only by their paths from job. In job, `undo --all` then says "Put back 0 pictures.", since the originals are in trial.
- **Renaming the job's folder stops `undo`.** It reports "no such file or folder", or "changed since it was replaced" if a link is left at the old name. The originals are named by a hash, so she can't easily pick them out herself.
- **The "moment" between the check and the write can be the whole export.** A tool asked all its questions first, and then wrote. I retouched b.tif while it was at work. The retouching was replaced and is in no copy, and `apply` exited with 0.
- **`--numbers` misses a picture with a second number.** With README.md's own two rules, scan_3.tif to scan_5.tif get no, but scan_4_v2.tif, `scan_5 (1).tif` and scan_6_600dpi.tif get yes.
- **A yes can remove a later question.** With `mv -i 2.tif 3.tif; mv -i 1.tif 2.tif`, yes for 3.tif and no for 2.tif, 2.tif ends up holding picture 1. `apply` exits with 0, and doesn't say that a picture chosen no has changed.
- **`undo` after mv loses a picture's comment,** if that's an extended attribute such as user.xdg.comment.
- **A damaged review also stops `collect --start-over`,** and the error doesn't say how to go on.
