# Notes

README.md explains the terms.

## Open questions about the spec
None.

## Rules that must always hold
1. A lot is never accepted while an examination of one of its welds is pending, or a defect in one has no passed repair, whether a result or a finding reported it.
2. No lot gets by on a smaller sample than its quotas ask for. A shared weld in its sample is examined once, and counts toward each of them. A found, carried or unreachable weld counts toward no quota, even in a later lot, so it never makes a sample smaller or lets a lot do without an unreachable weld.
3. Every defect in a weld as made widens the sample as the project's steps say, however it was found, on top of the quotas, until the related work runs out.
4. No verdict is erased. Only a finding overrules a pass, nothing overrules a rejection, and a repair never counts as a new sample.
5. A weld that was chosen stays chosen, for the same reason, even after a finding or a replacement. Resuming never redraws it.
6. The same seed and calls, in the same order, choose the same welds.
7. A call that's refused changes nothing.
8. A lot, a result, a finding or a replacement that was taken changes nothing if it's sent again.
9. Each build goes on from the plans that earlier builds saved, even with calls that those builds lacked. The library takes again any lot or replacement that they took.
10. The records program tells nobody of a choice until it's stored.
11. Every weld that a marked step asks for has been drawn or is listed as a debt, and no debt stays open while a later lot has an unchosen weld that would pay it. Without a marked step there's no debt and no carried weld.
12. An unreachable weld is never shown as passed as made. It has a stand-in, which the seed picks, never the caller.
13. No weld is replaced after a step has asked for all of a group that has it.

## Other rules that a user would notice
### Plans
- A plan covers one method of examination. A project that samples by radiography and by ultrasound keeps two plans.
- A weld's name identifies it across the whole plan, and names are compared byte for byte. A weld that's cut out and made again is reported as a repair.
- A weld has one reason, the first that it was chosen for.
- What was refused may be taken if it's sent again later, so a caller that replays its log should leave it out.
- A lot in an earlier build's plan keeps its sample, even if this build would draw a larger one. It draws what it lacks if one of its welds is replaced, or if it's added again under another name.

### Lots
- A lot needs at least one weld, one quota and one step. Each quota and step has to ask for something, and a quota's fraction is from 0 to 1. Only a step that asks for so many more, by welder or by procedure, may be marked.
- A new lot is refused if its own name is empty, or that of one of its welds, welders or procedures. The refusal names the first kind in that order, and only a fault in the rules comes before it.
- A weld that's twice in a lot is refused, as is a welder or a procedure with two lists of work, or a list with a weld from outside the lot. A weld that's twice in one list counts once.
- If a rule looks at welders or procedures, every weld has to be listed under one. Two lots may name different welders for one weld.
- The order of a lot's welds and work doesn't matter. If it's sent again, its quotas and steps have to be in the same order, with the same marks.

### Rejections and findings
- Two rejections never share extra welds, so which gets which depends on the order of the results. An extra weld counts for every welder and lot that it shares with the rejected one.
- A step that isn't marked stays inside its lot, however much related work is in other lots.
- A repair that fails or is overruled calls for another, with no limit on their number.
- An overruled attempt stands rejected, and owes the next. Either verdict for it is taken again. An overruled attempt 0 takes the step that its rejection would have, from the welds that are unchosen now.
- A found weld is rejected as made, owes attempt 1, and takes the first step of each lot that has it.
- An accepted lot is held again if one of its welds is chosen later.

### Debts
These say "welder", and hold for a procedure too.
- A lot has a debt for each welder and rejection. Its size is the step's number, less that welder's welds, in any lots, that were drawn for this rejection and aren't unreachable. A weld is a welder's if any lot lists it under them.
- A shared weld pays each of its welders' debts for one rejection. If two lots owe for one welder and rejection, both debts are listed, and a weld pays both.
- Later lots pay one by one, in the order that they were added, whatever their rules. Each pays only from its own list of that welder's work.
- A call makes its other draws first, and then pays debts, oldest first. Debts that arise in one call are in the order in which their steps were taken.
- A carried weld holds every lot that has it. If it's rejected as made, each of those takes the step after the one that drew it, or else its own last step, and further rejections count on from there.
- A look back pays the weld's debts that are open then, oldest first, from the lots before the owing lot, newest first. With nothing to draw, it changes nothing. If the weld runs up another debt later, another look back may draw more.

### Replacements
- A stand-in is treated like any weld that was chosen for its reason, and may be replaced in its turn.
- After the stand-in, each lot that has the unreachable weld draws what its quotas now lack, oldest lot first. If the weld was drawn for a rejection, that rejection's steps and debts are then made up. These further welds name no weld that they replace.
- A step whose group has run out does without an unreachable weld, and runs up a debt if it's marked. A debt that grows keeps its place. One that opens, even if it had been paid, is the newest, and earlier lots pay it only by another look back.
- A step for all of a group bars a replacement whatever the weld was chosen for, and even if the step drew nothing. Any other refusal comes first. If several lots stand in the way, the oldest is named.
- After a finding, an unreachable weld keeps its stand-in, counts as a found weld does, and has its repair examined as usual. The result that rejects its attempt 0 is then on record.

### The records program
- Blanks separate the words of a register. A line that begins with # is a comment, so a lot's name can't begin with one. So is whatever follows a # that stands by itself.
- A register's lines may end in LF, CR LF or CR, and begin with a byte order mark. It's refused if it has any other control character but a tab, even in a comment. That includes U+0080 to U+009F, U+2028 and U+2029.
- A register is refused if a welder has the name of any of its procedures, even if the plan has its lots already. The refusal names the first such line, unless there's a line that can't be read.
- The program follows a symbolic link to a plan. A hard link is a copy, which the next save leaves behind.
- If it fails as it saves, the change may or may not have been stored, so run the command again. If it's killed, it may leave a file PLAN.draft-…, which can be deleted.
