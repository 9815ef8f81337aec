# Reviews
The five bugs in the two reviews of 2027-01-07 are mended. The owner settled all of their questions as the
program behaves, and README.md warns of each gap.

## 2027-01-07, at affd183
I ran the built program in a terminal on the demo, on real reports from Node 22, and on made-up ones. I
tried 14 spellings of `--root`, links and loops, odd paths and source text, pipes, reports that were cut,
copied or gathered in one folder, README.md's `sed` and `awk` lines, patterns, resizing, a line of 8 MB,
30,000 files and 400 suites. Nothing panicked, and no load took over 7 seconds. I found three bugs.

### 1. Merged Node reports can show a branch that no suite took as taken, and fold it away
`lib.js` is:

    const one = () => 1;
    const double = xs => (xs ?? []).map(x => x * 2);
    const a = 1;
    const b = 2;
    module.exports = { one, double };

`a.test.js` is `require('./lib').double([1]);`, and `b.test.js` is the same with `require('./lib').one();`
before it. Make `a.info`, and `b.info` likewise, then run the program and open `lib.js`:

    node --test --experimental-test-coverage --test-reporter=lcov --test-reporter-destination=a.info a.test.js
    tmp/main --exclude '*.test.js' a.info b.info

For line 2, `a.info` has `BRDA:2,1,0,1`, `BRDA:2,2,0,0` and `BRDA:2,3,0,1`, and `b.info` has `BRDA:2,2,0,1`,
`BRDA:2,3,0,0` and `BRDA:2,4,0,1`.
- **Right:** line 2 stays in view with an untaken branch, since neither suite takes `?? []`. Either report
  alone shows 2/3 there. See rules 1 and 5 in NOTES.md.
- **Seen:** `double` reads 100.0% for branches, and the source is "5 lines folded, nothing untested".

This follows NOTES.md's line on which branches are the same. But README.md's limit on Node warns only of
the harmless error, a taken branch shown as untaken. This one hides untested code, with no warning.

### 2. A link that `--root` names by a relative path isn't followed
In the current folder, `proj` is a link to `real`, and `real/src/a.c` has two lines. `real/unit.info` has
`SF:src/a.c`, `DA:1,1` and `DA:2,0`. `real/api.info` has `SF:$PWD/proj/src/a.c`, with `$PWD` written out,
`DA:1,0` and `DA:2,1`. README.md's `sed` line writes such a path when it's run in `proj`.

    tmp/main --root proj proj/unit.info proj/api.info

- **Right:** "100.0% of 2 lines covered, 0 untested", as with `--root "$PWD/proj"`. README.md and NOTES.md
  say that a link outside the root is followed if `--root` names it, and rule 7 makes these one file.
- **Seen:** "50.0% of 2 lines covered, 1 untested [1 no source]". The file is listed twice, and `api` reaches
  nothing in `src`. A root written as `./proj` does the same. With `api.info` alone, it exits with 1 and
  says that the file is "outside the root. Try --root or --strip".

### 3. At 80 columns, the heading cuts a folder's marks off too
`src/` has 100 files of 120 lines, of which `u.info` ran 90 each. It also has 12 stale files, 12 missing ones,
and 120 of one line that no report names. `v.info` ran one line. Run `tmp/main --include src u.info v.info`
at 80 columns, open `src`, and press 1.
- **Right:** the heading shows "[12 stale, 12 no source, 120 no report]". README.md says of a row whose marks
  are cut short, "Open it to see them in the heading".
- **Seen:** it ends in "[12 stale, 12 no source, 120 no r", with no ellipsis. With `u` off it ends in
  "(8,999 revealed) [12 stale, 12 no", so the folder's count of "no report" files is nowhere on the screen.

### For the owner to decide
README.md or NOTES.md names each of these gaps but the last. I saw each happen, and each could hurt a user.
- **Should a doubtful starting folder get a warning?** With `reports/root.info` and `reports/pkg.info` both
  naming `src/index.js`, the package's runs went to the root's file. That file never ran, and read 100.0%.
- **Should a report that's older than its source be marked?** After 20 lines were added at the top of a covered
  file, it read 100.0% and "22 lines folded, nothing untested". Without `#LINES:`, a file that grows is never stale.
- **Is it acceptable that a report cut between two records loads without a mark?** A project at 50.0% read
  100.0%, since its untested file was in the lost part. `--include` is the only guard.
- **May Branches read 100.0% with a branch untaken?** It does for 1,999 of 2,000. Also, 2,999 of 3,000 lines
  read 99.9% in the heading and 100.0% in the suite's reach, which is the open question in NOTES.md.
- **Should a repository with hundreds of reports be supported?** With one report for each package of 2,500 lines,
  200 packages took 1 GB. 400 took 4 GB, 6 seconds to load and 2.4 seconds to switch a suite.

## 2027-01-07, second review, at 01370b1
The code is the same as in the review above, so I looked elsewhere, and didn't try its bugs again. I ran the
built program in a terminal on C++ measured by gcc 12, whose JSON I rewrote as LCOV, and on Rust 1.95 exported
by `llvm-cov` 14, after converting the profile to that version's format. I also tried odd file names in the search
and in patterns, links within the root, tabs and wide characters while scrolling, every suite off, small screens,
the help, typing ahead, Ctrl-Z, a closed terminal, 50,000 files in one folder, 300 nested folders, 100,000 branches
on one line and an unreported file of 5 million lines. Nothing panicked, and I saw no wrong total for a file or
a folder. I found two bugs.

### 1. A function can be listed with no name
`s.rs` is:

    pub async fn save<T>(x: T) -> usize
    where
        T: AsRef<str>,
    {
        x.as_ref().len()
    }

Its report is cut down from what `llvm-cov` wrote when `save` was called and never awaited. The second function
is the body of the `async fn`. Run this, and open `s.rs`:

    printf '%s\n' SF:s.rs FN:1,_RINvC1m4saveReE FN:4,_RNCINvC1m4savepE0 \
      DA:1,1 DA:2,1 DA:3,1 DA:4,0 DA:5,0 DA:6,0 end_of_record > unit.info
    tmp/main unit.info

- **Right:** the row with the three untested lines says which function it is. SPEC.md has the user choose among
  ranked functions, and both the report and the source name `save`. NOTES.md replaces a mangled name with the
  function's first line, which here is `{`, and even that isn't shown.
- **Seen:** the top row, with 3 untested and 0.0%, has a blank name, and so do the titles "Source · line 4 of 6 ·"
  and "Suites ·". The only row that names `save` reads 100.0%, with 0 untested. Two such functions give two blank
  rows. An `async fn` with a parameter on each line has its body listed as `) -> usize`.

### 2. An `--include` for each file of a large project takes over a minute and a half
There are 30,000 files of 20 lines, `src/m0/f0.c` to `src/m299/f29999.c`, and `u.info` names them all. `list` has
their paths, one on each line, as `git ls-files` prints them. That's how a user would keep just the tracked files.

    tmp/main $(sed 's/^/--include=/' list) u.info

- **Right:** it loads in seconds. README.md sets no limit on patterns, and `--include src` shows the same files
  and numbers in 0.8 seconds.
- **Seen:** nothing was drawn for 102 seconds. 10,000 files took 11 seconds, and 2,000 took 0.6.

### For the owner to decide
NOTES.md or README.md names or implies each of these gaps. I saw each one give a 100% that could mislead.
- **Should a function whose end was guessed be marked?** `llvm-cov` gives no ends. A plain Rust function with a
  `where` clause, laid out as above, read 100.0% of 1 line, and its untested line went to "(outside any function)".
  With no ends given, so did those of a C++ constructor whose `: a(x),` isn't indented.
- **Should a function that the report says was never called be marked?** In `std::sort(v.begin(), v.end(), [](int p,
  int q) { return p > q; });` on an empty vector, gcc counts no calls of the lambda (`FNDA:0`). Its row reads 100.0%,
  since the line ran. Counts of calls are never shown.
- **Should an untaken branch on line 0 count for its file?** With `BRDA:0,0,0,-` and `BRDA:3,0,1,1`, the report has
  one branch of two taken, and Branches reads 100.0%, with no mark.
- **Should the search enter a dot folder that an `--include` names, and read UTF-16?** With `--include src --include
  .tools`, and a report on one file in each, the project read 100.0%. The untested `.tools/b.js` and `src/win.c`,
  which is UTF-16, were neither shown nor counted as left out.
