# Reviews

## 2027-01-08: after replacements (172267d)
One bug was found, which costs time but gives no wrong answer. No wrong answer, lost data or panic was found.

### What was tried
- 10,000 random projects of 70 calls each, through the C interface, against a separate model in Python. They had overlapping lots, up to three welders to a weld, debts, look backs, findings, replacements, resuming, names outside ASCII, and the largest seeds and step sizes. Every report agreed, and valgrind found no error or leak in 60 of them.
- 240 plans from four earlier builds. Each opened with the same report, took its lots again, and answered replacements. The 180 from the last three builds also went on as in their own build.
- The records program, with a plan cut short or changed at every byte, and with 693 replacements and results racing for the same welds, some through a link. Each damaged plan was refused, and no weld was both passed and unreachable, or had two stand-ins.
- 100,000 welds in lots of several sizes, with 1 to 2,000 welders and each kind of step. The library's slowest case was a lot of the whole project, all by one welder, added after 1,000 findings, which took 10 to 27 s.

### Bugs
**1. `records lots` takes minutes on a register with very many small lots.** It's minor, since it needs about 100,000 lots, but README.md gives a time for a project of this very size.
```sh
awk 'BEGIN { for (i = 0; i < 200000; i++) print "L" int(i / 2), "W" i, "WPS-1 Ann" }' > register
records start plan 7
records lots plan register
```
- **Right answer:** a few seconds. The library adds, saves and resumes these same lots in 1.7 s, and the records program takes the same welds in lots of 100 in 0.6 s.
- **What it did:** it took 79 and 84 s. Half of that register took 14 s, and a quarter 3 s. 100,000 lots of one weld took about two and a half minutes.

### For the owner to decide
README.md or NOTES.md names each of these gaps, and each could hurt a user. The cases use seed 7 and the records program, with welds by Ann under WPS-1 unless it says otherwise. D1 has W1 to W4, D2 has W5, and D4 has W8 to W13.

1. **May a found weld let a lot's only sample be replaced?** Add D1, and T with W4 and W5, whose sample is W4. Enter the finding `W5 0`, replace W4, and pass W5's repair. T is accepted, though none of its welds passed as made, and the only one that was looked at was defective. Rule 2 says that a found weld counts toward no quota, but it does count in deciding whether W4 can be spared. Either that replacement should be refused, or rule 2 should allow it.
2. **May a weld be replaced after a step has asked for all of its welder's work?** Lot K has W4 (Ann), W1 and W2 (Bo) under WPS-2, and W8 to W17 (Ann) and W20 to W23 (Bo) under WPS-1. Reject W17, W15 and W14, which calls for all of Ann's work. Replacing her W12 is refused, so it has to be dug up. But her W4 was drawn for WPS-2, so Bo's W2 takes its place. Once the rest pass, K is accepted with W4 unexamined, and no debt.
3. **What about an unreachable weld that's uncovered and proves sound?** Add D1 and replace W4. A later lot of just W4 is refused, with no weld named, and so is the rest of its register. `W4 0 passed` is refused too. So the only way to add that lot is a finding, which is false if the weld is sound.
4. **Should replacements be limited?** Add D1, replace W4, W2 and W3, and pass W1. D1 is accepted on the weld that the caller stopped at. The marks are on record, but the line `accepted D1` is like any other.
5. **Should a lot that an early build sampled too thinly be made up, or flagged?** In a38a211, add D4, reject W9, and add Z with W8 to W37. Today's build accepts Z on W9's repair, W13 and W12. Had it added Z itself, it would also have asked for W17 and W26.
6. **Should an out-of-date plan be noticed?** Add D1, copy or hard-link the plan, and reject W4. The copy takes `W4 0 passed` and accepts D1, with no warning.
7. **Should the records program doubt a register?** A lot can't be corrected once it's added, and each of these is taken without warning:
   - The example's register, cut short after `Ann` in W6's line. KP-01 is closed without Bo. A register that was cut short can't be followed by the whole one.
   - `ann`, `Ann` with a no-break space after it, and `#tie-in` after a welder. Each becomes another welder, so some of Ann's work can fall outside her steps.
   - A second lot that gives W4 to Bo, though D1 gives it to Ann.
   - A line of headings, or the program's own report. Each makes lots of welds that don't exist.
8. **Should a mistaken entry be correctable, or warned of?** A rejection that was entered wrongly stays for good. And after W5 is rejected and its repair passes, the finding `W5 0` is taken in silence and D2 stays accepted, which misleads someone who meant the repair.

Three more gaps behave as earlier tickets decided: hand-picked lots meet other lots' quotas, an unmarked step stays inside its lot, and a debt holds no lot and can stay listed after all of a welder's work is examined.

## 2027-01-08: a second look at the same code (5735f07)
One bug was found, in how the records program reads a register. It can lose welds without warning, but only from a rare kind of file. No wrong answer, lost data or panic was found in the library. The bug and the questions above are still open.

### What was tried
- 5,000 random projects from C, with names that are empty, hold zero bytes or share 299 of their 300 bytes. Each ran twice, the second time with its lists shuffled, entries repeated, and a resume after every call. The caller's memory was overwritten and freed after each call. The saved bytes agreed at every step, and valgrind found no error or leak in 100 of them.
- 5,000 runs under a limit on memory, inside `welds_TRY`. Each stopped cleanly or gave the usual answer.
- Four threads on stacks of 128 KB, which read one plan while each changed its own. The answers agreed, and helgrind found no race.
- The records program, killed at a random moment 300 times. The plan was always the old one or the new one, nothing was reported before it was stored, and running the command again gave the same plan. Closed or full outputs, a limit on a file's size, and a plan or a folder given as the register did no harm.
- Today's plan in four earlier builds. Each refused it and left it alone.
- README.md's example, registers with odd line ends and columns, and ten shapes of season with steps that carry.

### Bugs
**1. A register with a control character from U+0080 to U+009F is taken, and can lose welds.** U+0085 is the line end of a file that's converted from a mainframe's EBCDIC.
```sh
printf 'D1 W1 WPS-1 Ann\302\205D1 W2 WPS-1 Bo\302\205' > register
records start plan 7
records lots plan register
records result plan W1 0 passed
```
- **Right answer:** the register is refused, and no lot is added. NOTES.md says that lines may end in LF, CR LF or CR, and that a register with "any other control character but a tab is refused".
- **What it did:** it closed D1 with W1 alone, and printed `accepted D1` with none of Bo's work examined. The finding `W2 0` was then refused, since W2 "isn't in any lot", and so was the register with its line ends mended. With these line ends, the example's register adds no lot, prints nothing and exits with 0. All 32 of the characters are taken in a welder's name.

### For the owner to decide
These go on from the eight above.

9. **Should these registers be doubted too?** They add to question 7, and each is taken without warning.
   - Two files joined by `cat`, where the first has no final line end. `D1 W1 WPS-1 Ann` and `D1 W2 WPS-1 Bo` become one weld by `AnnD1`, `W2`, `WPS-1` and `Bo`. D1 is accepted on W1, and W2 is in no lot. Lines that end in U+2028 run together too.
   - A lot named `#1`. Its lines are comments, as NOTES.md says, so none of its welds is ever chosen.
   - Columns between tabs, with a space in a cell or an empty cell. `WPS 1` makes a welder named `1`, and with no procedure, the first of two welders is taken for it.
10. **Should `records start` refuse a small seed, or make one itself?** README.md warns of this, but the program doesn't. With the seed 482913 and a lot of 100 welds, a short script found the seed from the ten chosen welds in 3 s, and named the two that a rejection then chose.
11. **Should a refused rejection point to `records finding`?** Add D1 and replace W4, which the crew has in fact just rejected. `W4 0 rejected` is refused, as the ticket asks, with "that weld is unreachable, and has been replaced". Nothing says that a finding would be taken, and once W2 passes, D1 is accepted with a known defect.
12. **Should a save keep the plan's permissions?** A plan with mode 660 has mode 600 after the next change, which would shut out a second clerk. One that was made read-only is changed all the same. That guards the seed, but neither README.md nor NOTES.md mentions it.
13. **Are thousands of open debts, or of overlapping lots, to be expected?** README.md says how the time grows, but these are well above its figures.
    - Through the library, add 200,000 welds in marked lots of 40, one by each of 40 welders, and reject every 21st. That leaves 9,524 debts. `records lots` then took 55 s for 30,000 more welds by those welders, and 0.4 s for the same welds by others. Half of that project took 11 s.
    - With marked lots of 100 that begin every ten welds, and one result in twenty a rejection, a season of 10,000 welds took 2 s and one of 20,000 took 9 s. One of 100,000 was stopped after 170 s, as was one of 100,000 marked lots of one weld.
    - A lot of the whole project, added after a season of 100,000 welds by one welder in marked lots of two, took 87 s.
