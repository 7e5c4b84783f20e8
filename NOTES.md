# Notes

## Open questions
- The spec doesn't say which export tool she uses, so the wording of its question is unknown. Some common wordings are built in, and any other can be given on the command line.
- If the tool asks twice about what looks like one file, does it mean one file or two? The question doesn't tell, so that file is always declined.

## Rules that must always hold
1. The first pass never says yes.
2. Yes is typed only for a file that was on my list and that I approved, in whatever order the questions come.
3. Yes is never typed for a file that has changed since it was put on my list.
4. My choice for one picture beats any rule.
5. If my rules disagree about a picture, or nothing decides it, the answer is no.
6. A shortened name that could mean two files is always declined.
7. The list shows me the choice or the rules that really settled each picture.
