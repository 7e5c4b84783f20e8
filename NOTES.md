# Notes

## Rules that must always hold
1. A first pass, by `collect` or `refresh`, never says yes.
2. Yes is typed only for a file that's on my list, that I approved and that hasn't changed since it was first listed. That holds in any order of questions, however often I refresh.
3. A name that may mean another file gets no yes. That's a shortened one that fits two files, one whose folder was only guessed, or one that looks like a DOS alias and isn't taken as a whole path.
4. No key that's typed for one question answers another, earlier or later. README.md names the tools for which that can't be known.
5. Once I've said where the files are, each approved, unchanged picture gets its yes, unless it's already replaced, the last `refresh` didn't find it or no copy could be kept.
6. My choice beats any rule, and changes only the pictures that I named.
7. If my rules disagree about a picture, or nothing decides it, the answer is no.
8. The list shows me the choice or the rules that really settled each picture.
9. `refresh` never loses a rule or a choice. Even if it's killed, it leaves either the old review or the whole new one.
10. `apply` never exits with 0 if a picture was asked about again after its yes.
11. Unless I give `--no-copies`, yes is never typed until an exact copy of the reviewed picture is safely kept, where `undo` finds it even after a crash.
12. `undo` never loses a picture, old or new, even if it's killed, and puts back only that file's own original, exactly as I reviewed it.
13. Nothing but `undo` writes outside the review's folder, and nothing below its undone/ is ever overwritten or deleted.

## Other rules that a user would notice
- "Changed" counts from the end of the `collect` or `refresh` that first put the picture on the list. `list` notices a new size, date or permissions, and only `apply` compares the contents.
- A file that the first pass asks about twice is always declined, since the tool may mean two files.
- A file that the tool creates in the first pass isn't in the review unless it then asks about it, so it's declined in the second.
- Under `--in` alone, a name with no folder counts as shortened, unless it's from one of the tools that README.md names. So cover.tif is declined if two subfolders have one, whether or not the tool asked about both.
- An older review doesn't record which of its pictures were found by a guess or from a DOS alias, so its list may show a yes for one. `apply` declines the question, and reports that picture as approved but not replaced.
- If the folder after `--in` is reached through a link, a name may begin with the path that she gave or with the real one. Other paths to it aren't known. Once her path leads elsewhere, names from that folder are declined.
- A name that `--cut-at` counts as shortened isn't a whole path, so it may be a DOS alias even under `--whole-names`. An alias in a longer reading of the question counts too.
- On a drive that ignores case, GRAN.TIF counts as a twin of gran.tif. A name that only fits in another case isn't found.
- The search follows links to folders, and a file that it reaches by two paths counts as two. It goes round a loop of links once. If it meets a link again by another path over 1,000 times in all, it gives up, and the name is declined.
- A symbolic link, or a file that can't be read, is always declined. Two hard links that the first pass asks about count as one file asked about twice.
- Not even an individual choice can approve what's listed as always declined.
- A picture's number is the run of digits that puts it in the largest series, or else the last one before its extension.
- In a rule's pattern, case matters. One with no slash matches in every folder. Dates are local, and 1 MB is a million bytes.
- `--question` replaces the built-in questions.
- A word that reverses a question is a whole one, with only spaces or tabs after it, and "cannot" and "don’t" count too. Directly before a name that begins the question, it's part of the name. A reversed question that the tool leaves behind may still be waiting, so by rule 4 all later ones are declined.
- `profile 1.tif already exists` can also be read as "file 1.tif already exists". If a file fits the longer name, the question is always declined, until `--question` says which wording her tool uses. So is a quoted name, if a file has those quotes in its own.
- Nothing is typed at an unknown question, or while two processes are reading the terminal. A tool that's plainly waiting there is stopped after 2 seconds. If that isn't plain, she's told after 10 seconds, and the tool runs on. She's also told then of a known question whose tool isn't seen to wait for a key.
- A tool that polls for a whole line is answered after a quarter of a second of silence, or after 3 seconds if it has just taken a single key or left a line unread. An answer that's taken back unread doesn't count as typed.
- A redraw goes by what the tool's output does on the screen. A return to the margin on a new line moves nothing back, and clearing an empty line or the end of one erases nothing.
- The tool is started with SIGHUP ignored. One that restores that signal, as Node does, has to wait for its own background work.
- A picture counts as asked about again if a later question that's answered leads to it by any name, even after an unanswered one. So it does if that question reads the same as the one that got its yes, though the file has since been moved or has gained a twin.
- A tool that asks the same question over 1,000 times in a row is taken to be rejecting the answer, and is stopped.
- If the pass of `collect` ends early, what it collected is saved and marked as unfinished. After Ctrl-C, or a failure before any question, the earlier review stays. A tool's error code doesn't fail a `collect` that found questions.
- `collect` won't discard decisions without `--start-over`, and never carries them over to files that she hasn't seen.
- To `refresh`, a picture whose question is now always declined counts as no longer asked about.
- A picture that stays though the last `refresh` didn't find it gets no yes from a later choice or rule either. It's only listed as not found in place of a yes, and then even if it has changed or gone.
- A replaced picture with no kept original is dropped like any other. If it comes back, it's under "Added" as `done`.
- New or dropped names can change which run of digits is a picture's number. A picture keeps its old number and series if the new one would take it out of a rule that says no. Any other is renumbered, and `refresh` names it on standard error if that changes its answer.
- Only `collect --start-over` lets her approve a picture that has changed since it was listed.
- `refresh` looks for a moved folder both before and after it runs the tool, and a dropped picture's folder counts too. An older review only knows of the link in `--in`, until it has been refreshed.
- If the asking program changes its own working folder, and a link in the folder where the tool starts leads there, it's taken to have gone through that link.
- While a pass runs, its review can be listed but not changed.
- After `apply` is killed, a picture that got its yes, or was being checked for it, counts as replaced if it has changed by the time a command next changes the review. That command first waits up to 6 seconds for the killed pass's tool to end.
- A file that can't be read when the pass ends counts as replaced, and as one that `apply` couldn't note, so its original goes back whatever has happened to it since.
- If `apply` can't note what it replaced, it says so and exits with 1. With `--no-copies`, that never costs a picture its yes.
- A picture that's now a link or a folder counts as leading elsewhere, even if the pass left it so or was killed. Once that's moved away, `undo` puts the original back.
- A replaced picture that's already exactly its original, as after a killed `undo`, counts as put back by the next `undo`.
- `undo` leaves a file that some program has open for writing, and reports it as busy.
- `undo` refuses a link to a picture, as `choose` does. But it takes a path from her own folder to a picture that's now missing or a link.
- A picture that's put back is a new file, so its other hard links keep what the tool wrote. Its owner, group and extended attributes aren't kept, so it gets those of the export that it replaces, where the system allows.
- A killed `undo` may leave a hidden .seefirst-undo-… file beside a picture. The next `undo` of that picture removes it.
- `discard` counts the originals that the review says are kept, even one whose copy has gone.
