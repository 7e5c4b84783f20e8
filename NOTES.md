# Notes

## Rules that must always hold
1. A first pass, by `collect` or `refresh`, never says yes.
2. Yes is typed only for a file that's on my list, that I approved and that hasn't changed since it was first listed. That holds in any order of questions, however often I refresh.
3. A name that may mean another file gets no yes. That's a shortened one that fits two files, one whose folder was only guessed, or one that looks like a DOS alias and isn't taken as a whole path.
4. No key that's typed for one question answers another, earlier or later. README.md names the tools for which that can't be known.
5. Once I've said where the files are, each approved, unchanged picture gets its yes, unless it's already replaced, the last `refresh` didn't find it or no copy could be kept.
6. My choice beats any rule, and changes only the pictures that I named.
7. If my rules disagree about a picture, or nothing decides it, the answer is no.
8. The list shows me the choice or the rules that really settled each picture.
9. `refresh` never loses a rule or a choice. Even if it's killed, it leaves either the old review or the whole new one.
10. `apply` never exits with 0 if a picture was asked about again after its yes.
11. Unless I give `--no-copies`, yes is never typed until an exact copy of the reviewed picture is safely kept, where `undo` finds it even after a crash.
12. `undo` never loses a picture, old or new, even if it's killed, and puts back only that file's own original, exactly as I reviewed it.
13. Nothing but `undo` writes outside the review's folder, and nothing below its undone/ is ever overwritten or deleted.

## Other rules that a user would notice

### Running the tool
- In each pass the tool gets that pass's environment, including exported bash functions, apart from variables that begin with STET_. That takes /usr/bin/env and /usr/bin/nice from coreutils 8.31 or later. Without them she's warned, and it's started through /bin/sh, which may drop some variables.
- The tool is started with SIGHUP ignored. One that restores that signal, as Node does, has to wait for its own background work.
- seefirst may read the tool's terminal, to take back unread keys, and its $PWD, to see which links it took. The owner has approved both.
- While a pass runs, its review can be listed but not changed. A review can be moved with its whole folder.
- The exit code is 1 if the tool failed or was stopped, an approved picture got no yes or was asked about again after it, or `undo` left a picture. But a tool's error code doesn't fail a first pass that found questions.

### When it types
- Unless the tool is hidden, nothing is typed until it's seen to read or poll its terminal, so it may show a preview first. Enter is only added if the terminal then wants a whole line, or she gave `--enter`.
- A tool that polls, or is hidden, is answered after a quarter of a second of silence. That's 3 seconds if it wants a whole line, and has just taken a single key or left a line unread.
- A line that a polling tool leaves unread is taken back at once, and doesn't count as typed. Other unread keys are taken back when the next question appears.
- Nothing is typed at an unknown question, or while two processes are reading the terminal. A tool that's plainly waiting there is stopped after 2 seconds. If that isn't plain, she's told after 10 seconds, and the tool runs on. She's also told then of a known question whose tool isn't seen to wait for a key.
- A built-in wording after a word that reverses it counts as unknown. That word is a whole one, with only spaces or tabs after it, and "cannot" and "don’t" count too. Directly before a name that begins the question, it's part of the name.
- If a question, even a reversed one, is followed by another before its answer, all later ones are declined. That goes for the same question shown twice, unless it's redrawn. After its answer, it may be shown once more in any way.
- A redraw moves the cursor back or erases something on the screen. A return to the margin on a new line moves nothing back, and clearing an empty line or the end of one erases nothing.
- A tool that asks the same question over 1,000 times in a row is taken to be rejecting the answer, and is stopped.

### Which file a question is about
- A path from cp, mv, gzip or unzip starts from the asking process's working folder. If the system won't show that, or processes in different folders might have asked, a relative path needs `--in` whatever the tool.
- A name is a whole path only if one of those tools or `--whole-names` says so, or if it begins with `/` and has no `…`, `...` or `~`. One as long as `--cut-at` counts as shortened, unless it's such a tool's path.
- Any other name may lack its first folders. So under `--in` alone, cover.tif is declined if two subfolders have one, whether or not the tool asked about both. `apply` searches again for each question.
- A name looks like a DOS alias if any part between its slashes is up to eight characters that end in `~` and digits, alone or followed by a dot and one to three more. That holds even if a file is really called that, and an alias in a longer reading of the question counts too.
- `profile 1.tif already exists` can also be read as "file 1.tif already exists". If a file fits the longer name, the question is always declined, until `--question` says which wording her tool uses. So is a quoted name, if a file has those quotes in its own.
- If the folder after `--in` is reached through a link, a name may begin with the path that she gave or with the real one. Other paths to it aren't known. Once her path leads elsewhere, names from that folder are declined.
- On a drive that ignores case, GRAN.TIF counts as a twin of gran.tif. A name that only fits in another case isn't found.
- The search follows links to folders, and a file that it reaches by two paths counts as two. It goes round a loop of links once. If it meets a link again by another path over 1,000 times in all, it gives up, and the name is declined.
- The files that seefirst keeps, in any review's folder, never make a name ambiguous.
- A symbolic link, or a file that can't be read, is always declined. So is a file that the first pass asks about twice, even by two hard links, since the tool may mean two files.
- A file that the tool creates in the first pass isn't in the review unless it then asks about it, so it's declined in the second.
- An older review doesn't record which of its pictures were found by a guess or from a DOS alias, so its list may show a yes for one. `apply` declines the question, and reports that picture as approved but not replaced.

### Collecting and deciding
- If the pass of `collect` ends early, what it collected is saved and marked as unfinished. After Ctrl-C, or a failure before any question, the earlier review stays.
- `collect --start-over` carries no decision over, and deletes the originals only once the new review is saved. Only a new `collect` lets her approve a picture that has changed since it was listed.
- "Changed" counts from the end of the `collect` or `refresh` that first put the picture on the list. `list` shows no for a file with a new size, date or permissions, or one that it can't look at. Only `apply` compares the contents.
- Not even an individual choice can approve what's listed as always declined. But a question that followed an unanswered one in the first pass, and doesn't in the second, counts as a different question.
- A picture's number is the run of digits that puts it in the largest series, or else the last one before its extension.
- In a rule's pattern, case matters. One with no slash matches in every folder. Dates are local, and 1 MB is a million bytes.
- A path that she gives to `choose`, `unchoose` or `undo` may go through linked folders, but a link to a picture is refused. `undo` also takes a path from her own folder to a picture that's now missing or a link.

### Refreshing
- `refresh` uses the review's own command, options and working folder, and prints the pictures that it added and dropped. "Always declined" is worked out afresh.
- A picture that the tool no longer asks about, or whose question is now always declined, is dropped unless it has a choice or a kept original. If a replaced one comes back, it's under "Added" as `done`.
- A picture that stays though the last `refresh` didn't find it gets no yes, even from a later choice or rule. It's only listed as not found in place of a yes, and then even if it has changed or gone.
- A picture keeps its old number and series if a new one would take it out of a rule that says no. Any other is renumbered, and `refresh` names it on standard error if that changes its answer.
- `refresh` refuses if the tool's path to a listed or dropped picture's folder now leads to another folder, as after `mv out big; ln -s big out`. It looks both before and after it runs the tool. A folder that's merely missing doesn't count.
- It knows of the links in a question, in `--in`, and in a shell's `cd`. If the asking program changes its own working folder, and a link in the folder where the tool starts leads there, it's taken to have gone through that link. An older review only knows of the link in `--in`, until it has been refreshed.
- Where `collect` would save an unfinished review or none, `refresh` leaves hers as it was, prints nothing on standard output, and exits as `collect` would.

### Applying
- A picture counts as replaced if it got a yes and was left changed. Its row keeps its old size and date, and the reason that its yes had, even after `discard`.
- An approved picture that gets no yes is reported with the reason, such as "no copy could be kept", unless it was already replaced. Only the picture that got the last yes can be "perhaps not whole", and only if it has changed.
- A picture that's asked about again after its yes gets no, and is reported as "Approved, but perhaps not replaced". That takes a later question that's answered, and that either leads to it by any name, even after an unanswered one, or reads the same as the one that got its yes, though the file has since been moved or has gained a twin.
- After `apply` is killed, a picture that got its yes, or was being checked for it, counts as replaced if it has changed by the time a command next changes the review. That command first waits up to 6 seconds for the killed pass's tool to end.
- A file that can't be read when the pass ends counts as replaced.
- If `apply` can't note what it replaced, it says so and exits with 1. With `--no-copies`, that never costs a picture its yes.

### Undoing
- `undo` doesn't run the tool. It leaves a file that has changed since the pass left it, or that some program has open for writing, and lists it under "Not put back". A missing file is put back if its folder is still there.
- If `apply` was killed, or couldn't read the file as it ended, the original goes back even over a later edit, which is kept like an export.
- A picture whose path now leads elsewhere, or that's now a link or a folder, isn't put back, even if the pass left it so or was killed. Once that's moved away, it is.
- A replaced picture that's already exactly its original, as after a killed `undo`, counts as put back by the next `undo`.
- An export is kept under its whole path, below undone/seefirst-undo-1 for the first `undo`, and so on.
- A picture that's put back is a new file, so its other hard links keep what the tool wrote. Its owner, group and extended attributes aren't kept, so it gets those of the export that it replaces, where the system allows.
- A killed `undo` may leave a hidden .seefirst-undo-… file beside a picture. The next `undo` of that picture removes it.
- `discard` counts the originals that the review says are kept, even one whose copy has gone.
