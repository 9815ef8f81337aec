# Untested Code Browser

Merges the coverage reports of several test suites, and lets you descend through folders, files and
functions to the lines that no test ran. Switch a suite off to see the code that only it exercises.

    stet build
    tmp/main --root demo demo/reports/*.info

```
 Project › src › checkout › payment.c
 56.2% of 16 lines covered, 7 untested
─ Source · line 5 of 26 · pay ─────────────────────────────────────────
  3     14 [12·]       │ int pay(struct account *account, int cents)
  4                    │ {
  5     14 [12·]   1/2 │     if (account->is_frozen)
  6    ✗ 0 [···]       │         return -1;
  7     14 [12·]   2/2 │     if (account->balance < cents) {
  8      1 [·2·]       │         account->declined++;
  ⋮        [12·]       │ ⋯ 7 lines folded, nothing untested
─ Suites · line 5 ─────────────────────────────────────────────────────
 1 [x] api      ran it 12 times, took 1 of 2 branches
 2 [x] browser  ran it 2 times, took 1 of 2 branches
 3 [x] unit     never ran it, took 0 of 2 branches
```

The margin has the line's number, its runs, the suites that reach it, and its branches taken.

| Key | What it does |
|-|-|
| ↑ ↓, Page Up, Page Down, Home, End | Move |
| Enter, ← | Open a folder, file, function or fold, and go back |
| n, p | Go to the next or previous untested line or untaken branch |
| z | Open every fold, or close them again |
| <, > | Scroll the source sideways |
| 1 to 9 | Switch a suite off or on. Tab and Space reach any suite |
| ?, q | Help, quit |

## Reports
Give it one LCOV file for each suite. `--root FOLDER` says where the sources are, if not in the
current folder. `--strip PREFIX` takes a folder off the front of the reports' paths, for reports made
on another machine. The program writes no files, and reads no source outside the root.

A report that names a line past the end of a file is marked **stale** and left out of that file's
totals. LCOV doesn't record a file's length, so to catch a file that has grown too, add each length
to the report straight after the tests run, in the folder that they ran in:

    awk '{ print } /^SF:/ { f = substr($0, 4); n = 0; while ((getline l < f) > 0) n++; close(f); print "#LINES:" n }' lcov.info > unit.info

Five reports on 3.5 million lines take about 6 seconds and 1.5 GB to load, and half a second to
switch a suite.

## What's proved
These are about the counting, from reports that have been read to the numbers that are drawn.
- A file's line or branch counts once, and is covered exactly when a suite that's on ran it.
- A report is marked stale for a file exactly when it states another length or names a line past the
  end, and then adds nothing to that file's lines or branches. Every other report's counts are kept.
- Each file's numbers are always those for the suites that are on. Switching one off uncovers as many
  of a file's lines as it was said to run alone, and takes none out of the total.
- A folder's lines and covered lines are the sums of its files'. A percentage is rounded down, so it's
  100% only if nothing is left.
- Ranking puts the most untested lines first, and loses no row.
- Folding puts every line in one row, in order, and no untested line or untaken branch in a fold.

## What's only tested
Reading LCOV, matching paths to files, deciding which folder a file is in and which function a line
is in, run totals, the keys, refreshing the screen after a switch, and drawing. One test compares
every table with a plain model, on generated reports. The scripts in test/ drive the built program,
once on a million lines. Indexes and arithmetic are checked at run time where they aren't proved.
