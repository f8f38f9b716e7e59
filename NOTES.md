# Notes

## Rules that must always hold
"Limits" in README.md says where text can't settle a case, and where the program falls short of these.

1. Inserting unrelated lines above a warning never loses its verdict, even one on a whole file. Any line is unrelated but a copy of the flagged one, which can make the match ambiguous.
2. One old verdict never excuses two new warnings.
3. If the flagged line changes beyond spacing, I'm asked again.
4. If it's unclear which warning a verdict belongs to, I'm asked again.
5. I'm asked about every warning that has no verdict or whose wait is over, and about no other.
6. Every warning that disappears is reported, and none that's still there.
7. A verdict that the screen has accepted isn't lost to a crash, a second copy of the program or an incomplete list. If a run skips a file, finds it missing or leaves out all of an unchanged line's warnings, they return just as they were, judged or not. The exception is a list with only some of a warning's repeats on one line, which looks just like one being fixed, so rule 4 applies.
8. Unless the edit only inserted lines, a verdict never follows a line that moved alone, or whose paragraph points two ways, even if that line is where it was. README.md says what those mean.
9. The code that I'm shown is the code that I judge, and so is the place.
10. Judging a set changes only the warnings that its question counted, never one that's hidden, altered or ambiguous, and undoing it puts each back as it was.
11. A filter only hides: it never loses a verdict, or changes the closing report.
12. With no filter, `--print queue` exits 0 only if every warning in the list has a verdict that still stands.
13. Renaming a file without changing it loses none of its verdicts, and has none of its warnings reported as gone. There are these exceptions:
    - Rules 2 and 4 come first if files with the same lines can't be told apart, which can happen even when one folder is renamed.
    - A warning is gone and new if its message has the file's name without its folder, or another renamed file's path.
    - The rename isn't seen if anything is left at the old name, even a link, or if the store keeps a deleted file's verdicts or reminders under the new one.
    - A deleted file with the same lines can be taken for the one that was renamed, whose own warnings are then gone.
14. An excuse never passes to a warning or a use that I didn't excuse, because of a rename, a short list or an added use.

## Other rules
**The list**
- A `note:` isn't a warning, unless it ends in a bracket as ShellCheck's do. Nor is a line of gcc's excerpt, or one that says how a template or a constant was reached, such as `required from`, `required by substitution of` or `in ‘constexpr’ expansion of`. They're in the Skipped tab, but don't make the list doubtful.
- An exact repeat of a warning counts once if it has a column, and twice if it doesn't. Warnings about different uses count separately, as repeats on the line that the checker flags, which for gcc is in the definition.
- A use is named by gcc's `in expansion of macro`, `inlined from` or `required from here`. If a warning has several such places, its macros' come first, and then its calls', each from the innermost.
- The calls or the template's use apply to each warning until gcc names another function, or gives a warning in another file or after including that file again. A warning in a macro counts as being where that's used.
- The calls that gcc names above a note are a warning's uses only if that's a `-Wformat-overflow` or `-Wformat-truncation`, which has none of its own.
- A warning is skipped if its file can't be read, its path leaves the working folder at any point, or the list names a line past that file's end or below a carriage return with no line feed, which checkers count in different ways.
- The screen and the report also warn of a list that `--print` would call doubtful.
- A line that isn't UTF-8 is read as Latin-1, except for a path in the list, which keeps its bytes.

**Matching**
- Spacing is any white space, including indentation, except inside quotes that close on the same line, between two words (`a b` isn't `ab`) and between two of the same operator sign (`- -` isn't `--`). How much there is matters only inside quotes.
- A changed message is asked about again, as when "90 > 79" becomes "94 > 79". Line numbers in it don't count, as in "line 12", "lines 3 to 5", "a.c:12:3" or "Makefile:12".
- Rule 8 covers every line, flagged or not, so it can make a paragraph new code. A blank line is in no paragraph, so it has moved alone if both its nearest landmarks differ. So has a moved function's only landmark, while its other lines are followed.
- A repeated line is told from its copies by the unique lines around it, then by order, then by its paragraph. If those don't settle it, it's ambiguous.
- Repeats of a warning on one line are matched from left to right, and within a column by the lines that they mention. If their number changes, all are ambiguous.
- Verdicts only go from one file to another in a rename. So a file's warnings are gone and new if the list starts naming it by a link.
- A warning on line 0 is matched by its message alone. Its verdict never goes to a warning on a line.
- A warning is altered or ambiguous if an unmatched old one was in the same place, and its message differs at most in numbers and quoted names. It's also ambiguous if it isn't in new code, and an unmatched old one had the same line and message, on a line that couldn't be followed. Otherwise it's new, and the old one is gone, as when a warning is fixed and a new function has the same fault. New code is a paragraph that has a line which the file didn't have, and no line that was followed there.
- A new warning stands for one old one at most. An equal one in the same place comes first, then the nearest equal one, then an altered one. The last run's warnings come before any that had already disappeared.

**Renamed files**
- An old name still exists if anything has it, even a folder or a broken link, or if that can't be found out. A deleted file's name is new again if that file had no verdict or reminder and its warnings have been reported as gone, unless its very text returns.
- Adding or removing the last line break is an edit. A rename is followed even if the list's warnings for the new name are skipped.
- Of several missing files with the same lines, each is paired with the new file whose path ends most like its own, counting whole names, unless there's a tie. The rest are unclear, even if one was deleted earlier or never judged. If one file has become several, their paths don't count.
- Among unclear files, a new one's warnings are ambiguous if an old one had them, and an old warning is only gone, under its old name, if no new one is left to stand for it. The old names keep their verdicts in case they return, and until the list names them again they aren't taken for renamed again.
- Where a warning mentions its own file's path, and that has a `.` or a `/`, the path is renamed too, unless the list still has the old message. In an unclear file, the new path makes it a changed message.
- The files of a line's uses are followed as other files are, and also if they trade names. If their lines have changed too, or an earlier release saved the uses, the missing ones are paired with the new ones by the ends of their paths, or if just one of each is left. A use in any other is ambiguous.
- A run on the screen saves its renames, all or none, before it shows anything, and stops if it can't.

**Verdicts and runs**
- Only a wait expires. An excuse and a "fix" last as long as their warning is matched.
- Dates are in UTC. A wait is over on the date that it names, and the queue goes by the date on which the run began.
- A disappearance is reported in the first run on the screen that sees it, whether or not the warning had been judged. If that run is killed or can't print, the next reports it again, unless it has come back.
- A warning that has disappeared is kept, with any verdict or reminder, until a run on the screen finds that its line has changed, even if the list no longer names the file. One on line 0 is kept for good. The store keeps the warnings and the text of a deleted file.
- A reminder has the first 1,000 bytes of the old line. A flagged line is shown without its start if its column wouldn't fit on the screen.
- A verdict that can't be saved is refused, and the question stays.
- The store gets ordinary permissions, so that a team can share it. So its copy of a source file may be readable by people who can't read the original.
- A damaged file in the store stops the run, and so does another run on the same store. Deleting the damaged file forgets one source file's verdicts.
- A run on the screen exits with 0 after `q`, even with warnings left to judge, 130 after Ctrl-C, 1 for a failure and 2 for a wrong option.

**Filters, sets and printing**
- A word is looked for in the message alone, without the place or the uses. Case counts in `in:` and its path, which is compared with the one that the screen shows. `in:./` and `in:/` are every file.
- `!!x` holds if the message doesn't contain `!x`, and `!in:` if it doesn't contain `in:`.
- Applying or clearing the filter picks the first row of each tab.
- A changed warning with no reminder, as when it changed before it was ever judged, is shown as new, so a set includes it.
- A set's verdicts are dated when `y` is pressed. While its question is open, a paste cancels it, and a click can't change the tab.
- An undo saves files in the rows' order, and goes to the first warning that it restored. If it fails partway, only what it has restored can clear the filter.
- `--print` takes a missing store to have no verdicts. While it reads the store, it keeps out a run on the screen, but not another that prints.
