# Reviews

## 2027-01-08, at 5ccea71

I ran the built program with cp, mv, gzip, unzip and small shell tools. These went right:
- Names with quotes, `?`, line breaks or bytes that aren't UTF-8, and dates in 1931 and 2400, from `collect` through `refresh` and `apply` to `undo`.
- `refresh` after mv, `discard`, `--no-copies` and `undo`, from another folder, during another command, and as seefirst's own tool.
- Notes or a review cut short. The notes lose no original, and the review is refused.
- 60 rounds of killing `apply`, `refresh` and `undo` at random. A last `undo --all` brought back all 40 originals each time.
- 500 questions under `--in`, in an album of 50,000 files: 4 s to collect and 14 s to apply.

### Bugs, worst first

Unless it says otherwise, each starts with a.tif and b.tif holding `new` in src/ and `old` in out/, and with:

    seefirst collect sh -c 'cp -i src/* out/'

**1. Once the album has moved behind a link, `refresh` loses her no, and `apply` replaces that picture.**

    seefirst rule yes '*.tif'
    seefirst choose no out/a.tif
    printf retouched > out/b.tif
    mv out big; ln -s big out
    seefirst refresh; seefirst list; seefirst apply

- Right: both get no, or `refresh` refuses. They're the same files, and cp asks about them in the same words. Her choice beats any rule and survives a refresh (rules 4 and 16), and b.tif has changed since it was listed (rule 3).
- Seen: `refresh` adds big/a.tif and big/b.tif as new pictures with "yes, rule 1", and gives no warning. The list still shows `no  out/a.tif … your choice`. `apply` then shows `cp: overwrite 'out/a.tif'? y  (rule 1)`, replaces both and exits with 0. `undo out/a.tif` is refused as ambiguous, though `undo --all` works.
- The same happens with `--in out`, and when out was a link all along and is pointed at the album's new place.

**2. A picture that she chose to keep is overwritten through a hard link made after `collect`.**

    seefirst choose yes out/a.tif
    seefirst choose no out/b.tif
    ln -f out/a.tif out/b.tif      # as a tool that merges duplicates does
    seefirst apply; seefirst undo --all

- Right: b.tif keeps `old` (rule 4). The two are now one file that's asked about twice, which NOTES.md declines when the first pass sees it.
- Seen: `apply` shows `n  (your choice)` for b.tif and exits with 0, but b.tif holds `new`. It still does after `undo --all`, which also exits with 0.

**3. A tool that goes through the working folder takes the review with it, and `apply` reports success.** In a folder with a.tif, b.tif, a.tif.gz and b.tif.gz:

    seefirst collect gzip -r .
    seefirst rule yes '*'
    seefirst apply; seefirst undo --all

- Right: `undo` finds the originals (rule 13), or she's refused or warned. This is a built-in tool with the default review folder.
- Seen: gzip also compresses the review, its notes and the originals. `apply` prints "Kept 2 originals (58 B), for undo." and exits with 0. `undo` says "there's no review in .seefirst, so begin with `seefirst collect`". `refresh` in place of `apply` loses the review in the same way (rule 16). `gunzip -r .seefirst` got the originals back.

**4. After `refresh`, a picture can be listed as both yes and always declined, and `apply` may do either.** Collect with `--in out` and a tool that asks `Overwrite a.tif? [y/n]`, and then `choose yes a.tif`.

- Make out/1950/a.tif, and refresh. The list has `yes  a.tif … your choice` and "1 to replace", and also has a.tif under "Always declined". `apply` types no. Right: the row and the count say no (rule 7).
- Or have the tool log the line `Overwrite z.tif? [y/n]` first, during the refresh only. The list is again both, but now `apply` types yes. Right: no, since by NOTES.md "If it stays for her choice, that question still gets no."

**5. A replaced picture is credited to a rule that never settled it.** With b.jpg in place of b.tif:

    seefirst rule yes '*.tif'; seefirst apply
    seefirst unrule 1; seefirst rule no '*.jpg'; seefirst list

- Right: the row doesn't point to an unrelated rule (rule 7).
- Seen: `done  out/a.tif … replaced: rule 1`, above `1  no  named '*.jpg'`.

### For the owner to decide

README.md or NOTES.md allows each of these. I saw each one, and each could cost her a picture.

- **A half-written picture is `done`.** Press Ctrl-C while the tool writes a.tif. The report names only the pictures that got no yes. The next `apply` declines a.tif as already replaced and exits with 0, and `discard` then deletes its only whole copy.
- **Being dropped wipes out "changed since the first pass".** Retouch an approved picture. One `refresh` drops it, because the tool exits with 3 halfway (`refresh` still exits with 0), or because a backup in a subfolder makes its name ambiguous. The next adds it as "yes, rule 1", and `apply` replaces the retouching.
- **New scans change what `--numbers` means.** Start with roll1_1.tif to roll1_3.tif.
  - With `rule yes '*' --numbers 1`, adding rolls 2 to 4 turns roll1_2 and roll1_3 from undecided to yes. They're named only on standard error.
  - With `rule yes '*'` and `rule no 'roll1_*' --numbers 2-10`, add roll1_4.tif and rolls 2 to 5 of four frames each. roll1_4.tif counts as number 1 and is added as yes, though the list still has the series roll1_#.tif.
- **A write that comes after the pass has no original.** If the tool hands its work to a program that was already running, `apply` finds the picture unchanged, drops its copy and exits with 0. The picture is replaced a second later, and `undo` says "no original was kept".
- **A progress bar between two waiting namesakes moves a yes to the wrong file.** The yes for b.tif replaced y/a.tif, which was always declined and had no copy. `apply` exited with 0.
