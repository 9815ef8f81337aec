# Notes

## Open questions
- **How does a report say how long a file was?** SPEC.md names no format, so the program reads LCOV,
  which most coverage tools write. LCOV doesn't record a file's length. A plain report is therefore
  stale only if it names a line past the end, and a file that has *grown* goes unnoticed. A report
  may add `#LINES:120` to a file's record, and is then stale at any other length.
- **Do the lines that only a switched-off suite lists still count?** Here they do, as untested.
  Otherwise a file that only that suite loads would vanish instead of being revealed.

## Rules that must always hold
1. A line counts once, however many suites reach it, and it's covered only if a suite that's on ran
   it. The same goes for a branch.
2. A folder's percentage is its covered lines over all of its lines, never an average of its files'.
   I never see 100% while a line is untested.
3. A report that disagrees with a file's length is marked stale and adds nothing to that file's
   totals. It still counts for other files, and other reports still count for this one.
4. When I switch a suite off, every number follows. Exactly the lines that only it was running become
   untested, and no line leaves the totals.
5. Folding never hides an untested line or an untaken branch.
6. Whatever has the most untested lines is listed first.
