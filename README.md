# Untested Code Browser

This terminal program shows you the code that none of your tests run. It merges the coverage reports of
several test suites, and lets you descend through folders, files and functions, with the most untested
first, to the lines themselves. You can also switch a suite off, to see the code that only it exercises.

## Try the demo
Build the program, and open the three reports of a small shop. Run both commands in this folder.

    stet build
    tmp/main --root demo demo/reports/*.info

The first screen has the whole project's numbers, a table of what's in it, and the suites. It's shown
here without its blank rows.

```
 Project
 73.6% of 53 lines covered, 14 untested [1 stale]
 Name                         Untested      Lines  Covered             Branches
 src/ [1 stale]                     14         53    73.6% ■■■■■■■···     68.2%
─ Suites · src ─────────────────────────────────────────────────────────────────
 1 [x] api      reaches 28 lines (52.8%), 2 of them alone
 2 [x] browser  reaches 29 lines (54.7%), 3 of them alone
 3 [x] unit     reaches 28 lines (52.8%), 8 of them alone
 ↑↓ move  Enter open  ← back  1-9 switch a suite  Tab suites  ? help  q quit
```

1. Press **Enter** three times. That opens `src`, `checkout` and `payment.c`, and lists the file's functions.
2. Press **↓** to select `pay`, and **Enter** to go into its source. The cursor is on line 5, which has a
   branch that no suite took.
3. Press **↓** again. You're now on line 6, which no test ran, and the screen begins like this.

```
 Project › src › checkout › payment.c
 56.3% of 16 lines covered, 7 untested
─ Source · line 6 of 26 · pay ──────────────────────────────────────────────────
  1                    │ #include "shop.h"
  2                    │
  3     14 [12·]       │ int pay(struct account *account, int cents)
  4                    │ {
  5     14 [12·]   1/2 │     if (account->is_frozen)
  6    ✗ 0 [···]       │         return -1;
  7     14 [12·]   2/2 │     if (account->balance < cents) {
  8      1 [·2·]       │         account->declined++;
  ⋮        [12·]       │ ⋯ 7 lines folded, nothing untested
```

The margin has the line's number, how often it ran, the suites that reach it, and how many of its branches
were taken. So line 5 ran 14 times, in suites 1 and 2, and went one of its two ways. A ✗ marks an untested line.

4. Press **2** to switch the browser suite off. Only that suite ran lines 8 to 10, so they're now
   untested, and the heading counts them as **revealed**.

```
 Project › src › checkout › payment.c
 37.5% of 16 lines covered, 10 untested (3 revealed)
─ Source · line 6 of 26 · pay ──────────────────────────────────────────────────
  1                    │ #include "shop.h"
  2                    │
  3     12 [12·]       │ int pay(struct account *account, int cents)
  4                    │ {
  5     12 [12·]   1/2 │     if (account->is_frozen)
  6    ✗ 0 [···]       │         return -1;
  7     12 [12·]   1/2 │     if (account->balance < cents) {
  8    ✗ 0 [·2·]       │         account->declined++;
  9    ✗ 0 [·2·]       │         account->is_frozen = account->declined >= 3;
 10    ✗ 0 [·2·]       │         return -1;
```

5. Press **2** again to switch it back on, and **q** to quit.

## Keys
| Key | What it does |
|-|-|
| ↑ ↓, Page Up, Page Down, Home, End | Move the selection or the cursor |
| Enter, → | Open a folder, file, function or fold |
| ←, Esc | Go back |
| n, p | Go to the next or previous stretch of untested lines or untaken branches |
| z | Open every fold, or close them again |
| <, > | Scroll the source sideways |
| 1 to 9 | Switch a suite off or on. Tab and Space reach any suite |
| ? | Show the help, which has more keys |
| q | Quit |

## Use it on your project
Give the program one LCOV report for each suite. `--root FOLDER` says where the sources are, if they
aren't in the current folder. `--strip PREFIX` takes a folder off the front of the reports' paths, for
reports made on another machine. The program writes no files, and reads no source outside the root.

### Marks
A file can have one of three marks, and a folder counts those of the files below it.
- **Stale** means that a report names a line past the end of the file. That report is left out of the
  file's totals.
- **No source** means that the file is missing, unreadable or outside the root. It isn't counted.
- **No report** means that `--include` found a file that no report names. Each of its lines that holds
  more than spaces and tabs counts as untested.

To make a report stale whenever a file's length has changed, add the lengths to it straight after the
tests run, in the folder that they ran in:

    awk '{ print } /^SF:/ { f = substr($0, 4); n = 0; while ((getline l < f) > 0) n++; close(f); print "#LINES:" n }' lcov.info > unit.info

### Percentages and branches
Percentages are rounded to the nearest tenth of a point, once, from the two whole counts, and a half goes
up. So 2 of 3 reads 66.7%, and 1 of 16 reads 6.3%. The exception is that the heading and the Covered column
stop at 99.9% while a line is untested. The bar fills a cell for each whole tenth of the lines that's covered.

Some runners, such as Node's, number their branches afresh in each run. So each line is judged by the
reports that list a branch on it and aren't stale for the file, whether they're on or off. If they all list
the same block and branch numbers there, a branch is taken if any suite that's on took it. Otherwise the
line has as many branches as the most that any one of them lists, and as many taken as the most that any
one suite that's on took.

### Choosing the files
`--include PATTERN` and `--exclude PATTERN` say which files are the project. Each may be repeated, in
any order. This shows the demo without its folder `stock`:

    tmp/main --root demo --include ./src --exclude stock --exclude '*.test.c' demo/reports/*.info

A file that matches an `--exclude` is left out. If there's an `--include`, so is each file inside the
root that matches none. Only `--exclude` leaves out a file outside the root, since its mark may be the
only sign of a forgotten `--strip`. At the root, the top line counts the reports' files that are left out.

A pattern is matched against a file's path as the browser shows it, such as `src/a.c` or
`/usr/include/x.h`, however a report spelled it.
- `*` matches any characters within one name, or none. `**`, as a whole name, matches any number of
  names, or none. `\` is `/`. Every other character matches itself, and case differs.
- A final `/` is ignored. A pattern with no other `/` matches a name at any depth. Any other matches from
  the path's start, so `./test` is only the root's `test`.
- Matching a folder matches everything below it.

With an `--include`, the root is also searched for files that aren't left out and that no report names,
and each is marked "no report". A file that any report names never gets the mark, even if that report is
stale, lists no lines or is switched off.

The search passes over symbolic links, names that begin with a dot, anything but regular files and
folders, and files with a zero byte or no line to count. It doesn't enter an excluded folder, or one in
which no `--include` could match. A file that it can't read is marked "no source".

The program exits with 2 if a pattern is empty, or has `..` as a name. It exits with 1 if an `--include`
matches no file that would be shown, if the patterns leave no readable file, or if the search can't list
a folder. To get past such a folder, exclude it.

### How a report's paths are matched to files
LCOV doesn't say where a report's relative paths start, so the program chooses one folder for each
report. Of the folder that holds the report and those above it, up to the root, it's the one from which
most of the report's different relative paths lead to a file inside the root. A tie goes to the folder
nearest the report. If none leads to a file, or the report is outside the root, it's the root.
Absolute paths, and those that `--strip` shortens, play no part, and the latter start at the root.

Paths that lead to the same file through `.`, `..` or a symbolic link are one file. A `..` after a link
goes up from the link's target, and outside the root it goes by spelling. A link that's outside the root,
passes outside it or leads nowhere isn't followed, so a path through it is "no source", unless `--root` or
`--strip` names the link.

`--root` may name a link by a relative path or an absolute one, but a `--root` with `..` names it only if
its spelling alone leads to the root too. A relative `--root` starts at the current folder's real path.
So if your shell reached the project through a link, and its files are "no source", add `--root "$PWD"`.

In a report's paths and in `--strip`, `\` separates folders as `/` does. A path that begins with a drive is
absolute, and is "no source" unless `--strip` shortens it, as in `--strip 'C:\ci\job'`. Upper and lower
case differ, even in a drive.

## Limits
### Reports
- LCOV doesn't record a file's length, and dates play no part. So unless you add the lengths, an edit goes
  unnoticed if it leaves no reported line past the end. One that keeps the length always does.
- A report that's cut between two records loads with no mark. The files in its lost part vanish, so the
  project can read 100%. Only `--include` brings them back, as "no report".
- Lines that only a switched-off suite lists stay in the totals, as untested.

### Paths
- A file with a backslash in its own name can't be matched to a report's path.
- A report's **starting folder is chosen wrongly** if the tests ran in a folder that isn't the report's or
  above it, as when packages' reports are gathered in one folder. It also is if another of the folders has
  more of the paths, or a nearer one has as many. The lines then go to any file of the same name, with no
  warning. To mend the first, put the report back in the folder that its tests ran in. To mend either, make
  its paths absolute, by running this in that folder:

      sed "s|^SF:\([^/]\)|SF:$PWD/\1|" lcov.info > unit.info

### Files that no report names
- Without `--include`, such a file isn't shown or counted, so its folder can read 100%.
- With it, the file **overstates what's untested,** since comments and other lines that can't run count too.
- The search takes a UTF-16 file for binary, since it has zero bytes. If no report names it, it's neither
  shown nor counted as left out, even with `--include`. The same goes for a file in a dot folder.

### Functions
- Where a report doesn't say where a function ends, that's guessed, with no mark. If the guess is short,
  as with a `where` clause in Rust, the function can read 100% while its untested lines are listed under
  "(outside any function)". The file's totals aren't affected.
- Counts of calls aren't used. A function that was never called reads 100% if it's all on a line that ran,
  as a short lambda may be.
- A function whose name would be blank or begin with `)`, such as the body of an `async fn` in Rust, gets
  the name of the nearest function above that has one, and its own first line, as in "save (line 4)".
  With none above, it's "(line 4)". **That name is a guess.** A narrow table may cut its line off.

### Branches
- Branches on line 0 are skipped, so Branches can read 100% while one of those is untaken.
- Where reports number a line's branches differently, the line **can understate what the suites took
  together.** Numbers that agree by chance are still believed, and so are those of one report's several
  records for a file, so there a branch that no suite took can read as taken. Lines aren't affected.

### The screen
- The heading and the Covered column never read 100% while a line is untested, but the Branches column
  and a suite's reach may, since they round up to it from 99.95%. Anything under 0.05% reads 0.0%.
- At 80 columns, a folder's row may cut its marks short. Open it to see them in the heading, which from
  that width up always shows them whole.
- A suite's name gets a quarter of the screen's width. Long names that differ in more places than fit
  there, or only in how often something repeats, can still look alike.

### Time and memory
- Five reports on 3.5 million lines take about 6 seconds and 1.5 GB to load, and half a second to
  switch a suite.
- Each line keeps a count for every report, so hundreds of reports take a lot of memory. With one for each
  package of 2,500 lines, 200 take 1 GB. 400 take 4 GB, and over two seconds to switch a suite.
- Patterns without `*` are looked up, so one for each of 30,000 files loads in about a second. **Many
  patterns with `*` are slow,** since each may be tried on every path below the folder that it spells out
  before its `*`. A thousand such as `*f1.c` take 4 to 8 seconds on those files.

## What's proved
The proofs start once the reports have been read and matched to files, and stop before the screen is
drawn. They don't rule out a crash.
- **Counting.** A file's line counts once, and is covered exactly when a suite that's on ran it. Its run
  count is the sum over those suites.
- **Branches.** Where the reports list the same numbers on a line, each branch counts once, and is taken
  exactly when a suite that's on took it. Any other line has as many branches as the most that one report
  lists, and as many taken as the most that one suite that's on took, so never more than that suite did.
- **Stale reports.** A report is stale for a file exactly when it states another length or names a
  line past the end, and then adds no line, branch or function to that file. Every other report's
  lines keep their counts.
- **Leaving out.** A report's file is left out exactly when an `--exclude` matches it, or it's inside the
  root and there are `--include`s but none matches it. The count of those files is right, and the others
  are unchanged. The patterns never make the search skip a file that's included and not excluded. What a
  pattern matches is only tested.
- **No report.** A file with this mark counts exactly its lines that hold more than spaces and tabs, and
  has no functions or branches. Its lines stay untested, and no suite reaches them, whichever suites
  are on. Finding these files is only tested.
- **Folders.** Each of a folder's numbers is the sum over the files below it: lines, covered and
  revealed lines, branches, taken branches, each suite's reach, and the files with each mark. (A line is
  revealed if only suites that are off ran it.) Its table has exactly one row for each file or folder in
  it, and their untested lines add up to its own.
- **Functions.** Each counted line and branch of a file is in exactly one row of its table of
  functions, and each row's numbers are for its own lines. Which row gets a line is only tested.
- **Ranking.** Every table has the most untested lines first, and breaks ties as NOTES.md says.
- **Switching.** Switching a suite changes no other suite. Switching it off uncovers as many of a
  file's lines as it was said to run alone, and takes none out of the total. After any action, the
  folder's table and total, and the open file's functions and folds, are those for the suites that are
  on.
- **Percentages.** A percentage's text is the nearest tenth, with a half going up, except that the heading
  and the Covered column read 99.9% in place of 100% while a line is untested. Either way, it's less than
  a tenth of a point from the true value. That a suite's reach shows the right percentage is only tested.
- **Columns.** A row's Untested, Revealed, Lines, Covered and Branches are worked out correctly from its
  counts. The bar is never full while a line is untested, but how far it's filled is only tested.
- **Moving.** A move up or down goes its full distance, or stops at the first or last row. Only working
  out that row is proved. The size of a page, and putting the cursor there, are only tested.
- **Folding.** Each line of an open file is shown or folded, once and in order. An untested line or an
  untaken branch is never folded, nor are the two lines on each side of it. Every stretch of five or more
  other lines is folded, unless it's been opened. Opening and closing folds is only tested.

## What's only tested
- Tests check how LCOV is read, which folder a report starts at, which file each of its paths leads to,
  and whether that's inside the root.
- They check what a pattern matches, what the search of the root finds, which patterns are refused, and
  which `--include`s match nothing.
- They check which function a line is in, where a function with no stated end stops, and what a function
  is called.
- They check what each key does, and where the selection and the cursor go.
- They check the drawing: which row's numbers go where, the rest of the heading, the marks, the source's
  margin, the suites' names and notes, and the colors.

Three tests compare every table, and the text on the screen, with a plain model on generated reports.
Others compare paths with a plain walk through links, compare starting folders, patterns and the files
that they choose with plain models, make the disk fail while loading and searching, and compare guessed
ends with the real ones in generated programs. The scripts in test/ drive the built program, on a million
lines, on files of 50,000 functions, on 3,000 files that no report names, on a linked root and with
30,000 patterns too.

## What's checked at run time
Indexes and arithmetic are checked as the program runs, where they aren't proved. The limits in
package.stet stop it from writing a file or running a program.
