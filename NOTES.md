# Notes

## Open questions
- cp, mv, gzip, unzip and `--whole-names` are meant to need no `--in`. But if the tool's working folder can't be seen (it was removed, or the tool runs as another user), where a relative path leads is a guess. Rule 8 wins there, so it's declined unless she gives `--in`. Is that what she wants?
- If several of a tool's processes are polling and none is seen to read the terminal, /proc doesn't show which one asked. The working folder of the last one found is used. Should a relative path be declined if their folders differ?
- A memory card or an exFAT drive ignores case, but the search doesn't. If the tool says gran.tif for GRAN.TIF, and a subfolder has a gran.tif, the wrong one is listed and checked. Ignoring case everywhere would decline a.tif beside A.tif on other disks. Does she export to such a drive?
- The spec doesn't say which export tool she uses, so the wording of its question is unknown. Some common wordings are built in, and any other can be given on the command line.
- If the tool asks twice about what looks like one file, does it mean one file or two? The question doesn't tell, so that file is always declined.

## Rules that must always hold
1. The first pass never says yes.
2. Yes is typed only for a file that was on my list and that I approved, in whatever order the questions come.
3. Yes is never typed for a file that has changed since it was put on my list.
4. My choice for one picture beats any rule.
5. If my rules disagree about a picture, or nothing decides it, the answer is no.
6. A shortened name that could mean two files is always declined.
7. The list shows me the choice or the rules that really settled each picture.
8. Yes is never typed for a file whose folder was only guessed.
9. Once I've said where the files are, each approved, unchanged picture still gets its yes.

## Other rules that a user would notice
- "Changed" counts from the end of the first pass. `list` notices a new size, date or permissions, and only `apply` compares the contents.
- A file that the tool creates in the first pass isn't in the review, so it's declined in the second.
- Under `--in` alone, a name with no folder counts as shortened, unless it's from one of the tools that README.md names. So cover.tif is declined if two subfolders have one, whether or not the tool asked about both.
- An older review doesn't record which of its pictures were found by a guess, so its list may show a yes for one. `apply` declines the question, and reports that picture as approved but not replaced.
- If the folder after `--in` is reached through a link, a name may begin with the path that she gave or with the real one. Other paths to it aren't known.
- The search follows links to folders, and a file that it reaches by two paths counts as two. It goes round a loop of links once. If it meets a link again by another path over 1,000 times in all, it gives up, and the name is declined.
- A symbolic link, or a file that can't be read, is always declined. Two hard links that the first pass asks about count as one file asked about twice.
- Not even an individual choice can approve what's listed as always declined.
- A picture's number is the run of digits that puts it in the largest series, or else the last one before its extension.
- In a rule's pattern, case matters. One with no slash matches in every folder. Dates are local, and 1 MB is a million bytes.
- `--question` replaces the built-in questions.
- `profile 1.tif already exists` can also be read as "file 1.tif already exists". If a file fits the longer name, the question is always declined, until `--question` says which wording her tool uses.
- Nothing is typed at an unknown question, or while two processes are reading the terminal. A tool that's plainly waiting there is stopped after 2 seconds. If that isn't plain, she's told after 10 seconds, and the tool runs on.
- A tool that asks the same question over 1,000 times in a row is taken to be rejecting the answer, and is stopped.
- If the first pass ends early, what it collected is saved and marked as unfinished. After Ctrl-C, or a failure before any question, the earlier review stays. A tool's error code doesn't fail a `collect` that found questions.
- `collect` won't discard decisions without `--start-over`, and never carries them over to files that she hasn't seen.
- While a pass runs, its review can be listed but not changed.
