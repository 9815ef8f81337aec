# Notes

## Open questions
None.

## Rules that must always hold
1. A file is one file, however reports spell its path and whichever folders they start from. Each of its
   lines counts once, however many suites reach it, and is covered only if a suite that's on ran it.
   The same goes for a branch, where the reports give its line the same numbers. Where they don't, the
   line never shows more taken than one suite that's on took.
2. A folder's percentage is its covered lines over all of its lines, never an average of its files'.
   Every percentage is less than a tenth of a point from the true value, and rounding affects only its
   text, never a count, mark, ranking, bar or fold. The heading and the Covered column never read 100%
   while a line is untested, though Branches and a suite's reach may.
3. A report that disagrees with a file's length is marked stale and adds nothing to that file's
   totals. It still counts for other files, and other reports still count for this one.
4. When a suite is switched off, every number follows. Exactly the lines that only it was running become
   untested, and no line leaves the totals, even one that only that suite lists. Whichever suites are
   on, a "no report" file's lines are never covered or revealed.
5. Folding never hides an untested line or an untaken branch.
6. Whatever has the most untested lines is listed first.
7. A report's starting folder never depends on the other reports, their order, the patterns, or which
   suites are on.
8. No source outside the root is read.
9. Patterns only choose files, and play no part in whether reports are refused. A file that's left out
   adds to no total, mark or suite's reach. Every other file counts once in each folder above it, however
   many patterns match it, and if a report names it, has exactly the numbers and marks that it has
   without them.
10. At 80 columns or more, the heading shows every mark whole.

## Other rules
### Reports and sources
- Reports and sources are read once, at the start.
- A report that's damaged, cut short, empty or given twice stops the program with exit code 1. So does
  a set of reports none of whose source files can be read, or a disk error while a path is resolved.
- A report's test names (`TN:`), lines with an unknown tag and entries for line 0 are ignored, and its
  records for one file are added together.
- A branch's block and branch numbers are compared as they're written, so `e0,1` isn't `0,1`.
- A source's lines end at LF or CR LF.

### Paths
- `--strip` takes off the first prefix that a path goes into, however either is spelled. So with
  `--strip .`, a path such as `src/a.c` starts at the root, wherever its report is.
- When a report's starting folder is chosen, paths that lead to one file count as one path. A report
  that's named through a link is in its target's folder, and one from an unnamed pipe starts at the root.
- A drive is one letter and a colon, as a path's whole first name. So `a:b.c` is a relative path.

### Patterns and the search
- In a pattern, `.` is the root, and a pattern that begins with `./` never matches a file outside it.
  Any later `.` name or repeated slash is ignored. A pattern of only slashes counts as empty.
- A path's leading `/` isn't a name, so `usr`, `/usr` and `**/usr` match `/usr/x.h`, but `*/usr` doesn't.
- For patterns, a path through a link that can't be followed is inside the root if it's shown there.
- If the search can't tell whether a name is a file or a folder, it stops, as it does at a folder that
  it can't list. A report that an `--include` matches is found and counted like any other text.

### Functions
- A line belongs to the innermost function around it, or else to "(outside any function)". An end that
  a report doesn't give is guessed from braces and indentation.
- Functions that start on one line are one row, and a mangled name is replaced by the function's first
  line.
- A file whose reports name no functions opens straight into its source.

### The screen
- Ties in a ranking go to the most untaken branches, then the most stale or unreadable files, and
  then the name.
- When a suite is switched, the selection stays on the same name or line.
- A suite is named after its report's file, or its whole path if two would share a name. Long names
  that would look alike on the screen are cut down to the words in which they differ, or if that
  wouldn't show it, to the parts of those words. A part begins at a capital or a separator.
- When the heading and its marks don't fit on one line, the marks go on the next, by themselves, and a
  page is one row less. A line of the heading that's still too wide ends in "…". Counts in marks have
  commas, in rows too.
- A file with no counted lines is never folded.
- `n` and `p` stop once in each stretch of gaps, which only a covered line ends, and go around at the
  ends of the file.
