# Notes

## Open questions about the spec
None.

## Rules that must always hold
1. A lot is never accepted while an examination of one of its welds is pending, or has failed without a passed repair.
2. No lot gets by on a smaller sample than its quotas ask for, and a shared weld in its sample is examined once and counts toward each of them. A weld that was found outside the sample, carried or unreachable counts toward no quota, even in a later lot, so it never makes a lot's own sample smaller.
3. Every defect in a weld as made widens the sample as the project's steps say, however it was found, on top of the quotas, until the related work runs out.
4. A repair never erases the original rejection, and never counts as a new sample.
5. A weld that was chosen stays chosen, for the same reason. Resuming never redraws it.
6. The same seed, lots, results, findings, look backs and replacements, given in the same order, choose the same welds.
7. A call that's refused changes nothing.
8. A lot, a result, a finding or a replacement that was taken changes nothing if it's sent again.
9. Each build goes on from the plans that earlier builds saved, and the library takes again any lot or replacement that they took.
10. The records program tells nobody of a choice until it's stored.
11. After a finding, no lot that has the weld is accepted until that attempt's defect has a passed repair.
12. A finding erases no verdict and no choice. Only a finding overrules a pass, and nothing overrules a rejection.
13. Every weld that a marked step asks for has been drawn or is listed as a debt, and no debt stays open while a later lot has an unchosen weld that would pay it.
14. A project with no marked step has no debt and no carried weld, and gets the answers that it did before steps could carry. A plan that was saved before then can pay a look back.
15. An unreachable weld stays on record, and is never shown as passed as made.
16. Every unreachable weld has a stand-in, which the seed picks, never the caller.
17. A project that replaces nothing gets the answers that it did before welds could be replaced. A weld can be replaced in a plan that was saved before then.
18. No lot does without an unreachable weld by counting a found or a carried one toward a quota.
19. No weld is replaced after a step has asked for all of a group that has it.

## Other rules that a user would notice
- A plan covers one method of examination. A project that samples by radiography and by ultrasound keeps two plans.
- A lot is closed once it's added. Later welds go in a new lot, and the same name with other welds, work or rules is refused. Its welds and work may be sent again in any order, but its quotas and steps may not.
- A weld's name identifies it across the whole plan, and names are compared byte for byte. A weld that's cut out and made again is reported as a repair of the old one.
- A result can't overrule a pass, or bring in a weld that wasn't chosen, so whoever enters results can't meet a quota with welds of their own choosing.
- A finding says that one attempt of one weld is defective. If that attempt is awaited, it's an ordinary rejection. If it already stands rejected, the finding is taken and changes nothing.
- A finding overrules a pass, which stays on record, marked as overruled. The attempt stands rejected from then on, so the weld keeps its reason and owes the next attempt. Either verdict for that attempt is then taken again, and changes nothing.
- An overruled attempt 0 widens each lot that has the weld by the step that its rejection would have taken, from the welds that are unchosen now.
- A finding for attempt 0 of a weld that's in a lot but wasn't chosen adds it to the chosen welds, as rejected and found outside the sample. It owes attempt 1, and widens each lot that has it by that lot's first step.
- A finding is refused if its weld is in no lot, or its attempt hasn't come up.
- A lot that's added later treats a finding's rejection like any other.
- A rejection or a finding that was entered wrongly can't be taken back.
- A repair that fails or is overruled doesn't widen the sample. It calls for another repair, with no limit on their number.
- The last escalation step repeats. If it's "all of the welder's work", a rejected weld that two welders share brings in all of the second welder's work too.
- Unless a step is marked to carry, related work stays inside the lot. So if a welder has only the rejected weld in a lot, an unmarked step for welders examines nothing more, however much of their work is in other lots.
- Only a step that asks for so many more, by welder or by procedure, may be marked. The mark is part of a lot's rules, so it can't be put on or taken off a lot that was added. The lines below say "welder", and hold for a procedure too.
- When a marked step runs out of a welder's work in its lot, that lot has a debt for that welder and rejection. Its size is the step's number, less that welder's welds, in any lots, that were drawn for this rejection and aren't unreachable. A weld is a welder's if any lot lists it under them.
- A shared weld pays each of its welders' debts for one rejection, but never two rejections'. If two lots owe for one welder and rejection, both debts are listed, and a weld pays both.
- A debt is paid from the welder's unchosen welds in the lots that were added after the owing lot, whatever their rules, lot by lot, and in the usual order within each. A lot pays only from its own list of that welder's work, so one that lists no work pays nothing.
- A call makes its other draws first, and then pays debts, oldest first. Debts that arise in one call are in the order in which their steps were taken.
- A weld that a later lot takes for itself pays no debt. So a debt can stay listed although all of that welder's work is examined.
- A debt holds no lot. A weld that's drawn for one is carried, and holds every lot that has it.
- If a carried weld is rejected as made, each lot that has it takes the step after the one that drew it, or else its own last step. Further rejections count on from there, in the lots that have the carried weld.
- A look back pays one rejected weld's open debts, oldest first, from the lots that were added before the owing lot, newest lot first. What's still lacking stays a debt. It's refused unless the weld's attempt 0 stands rejected, and with nothing to draw, it's taken and changes nothing.
- A look back pays only the debts that are open when it's made. If a later lot has the same rejected weld and runs up a debt of its own, another look back may draw more.
- A chosen weld that has no verdict may be replaced. It's marked unreachable and keeps its reason, but its examination is no longer owed, and a result for it is refused. The mark can't be taken off.
- Its stand-in is the first unchosen weld, in the usual order, of the lot and group that its reason names. The stand-in has the same reason, names the weld that it replaces, and is treated like any weld that was chosen for that reason. It may be replaced in its turn.
- A replacement is refused if the weld isn't chosen, if it has a verdict, if that group has no unchosen weld, or if any group that has it, in any lot, would have fewer welds left than its quotas ask for.
- Found, carried and unreachable welds aren't left, even an unreachable one with a finding. All others are, including a rejection's extra welds.
- If no other refusal applies, a replacement is refused once a rejection has taken a step that asks for all of a group that has the weld, in any lot, whatever the weld was chosen for, and even if the step drew nothing. The refusal names the oldest such lot.
- An unreachable weld counts toward no quota, step or debt. After its stand-in, each lot that has it draws what its quotas now lack, oldest lot first. If it was drawn for a rejection, that rejection's steps and debts are then made up. These further welds have ordinary reasons, and name no weld that they replace.
- A step whose group has no unchosen weld left does without an unreachable one. If it's marked, it runs up a debt. If it asks for all of the work, a weld that was replaced before it stays replaced, and holds no lot.
- A replacement can make a debt larger, and it keeps its place. If it opens a debt, even one that had been paid, that's the newest, and earlier lots pay it only by another look back.
- A finding for an unreachable weld is taken as for any chosen weld. It keeps its mark and its stand-in, and its repair is examined as usual. From then on it counts as a weld that was found outside the sample does, and the result that rejects its attempt 0 is on record, so it's taken and changes nothing.
- A refusal leaves no trace, so what was refused may be taken if it's sent again later. A caller that replays its log should leave it out.
- A rejection's extra welds come on top of the quotas of any lot that has the rejected weld, and count toward other lots' quotas.
- A hand-picked lot's welds count toward overlapping quotas. Add two good welds as lots of one weld each and pass them, and the example's KP-01 is accepted as soon as it's added, with nothing drawn at random.
- An accepted lot is held again if one of its welds gets a finding or is chosen later, until that weld is cleared.
- An out-of-date or forged plan is the caller's to prevent.
- Each lot's lists of work stand alone, so two lots that name different welders for one weld are both taken.
- A lot that's already in a plan keeps the sample that it was given, even if an earlier build counted its extra welds toward its quotas. It draws what it lacks if one of its welds is replaced, or if you add it again under another name.
- A lot needs at least one weld, one quota and one step, and each quota and step has to ask for something.
- A new lot is refused if its own name is empty, or that of one of its welds, welders or procedures. The refusal says which kind, the first in that order. Only a fault in the lot's rules is named before it.
- If a rule looks at welders or procedures, every weld in the lot has to be listed under one.
- A new lot is refused if one of its groups has too few welds left for its quotas, and has an unreachable weld with no finding. A group whose welds can all be examined just runs out.
- A weld that's twice in a lot is refused, as is a welder or a procedure with two lists. A weld that's twice in one list of work counts once.
- A weld has one reason, which is the first that it was chosen for, however many quotas it then counts toward.
- Which rejection gets which extra welds depends on the order in which results arrive.
- Each line of the records program's register has a lot, a weld, a procedure and one or more welders, with blanks between them. A line that begins with # is a comment, so a lot's name can't begin with one. So is whatever follows a # that stands by itself.
- The records program can't tell that a register was cut short, and closes its lots as they stand. That's the caller's to prevent.
- A register's lines may end in LF, CR LF or CR, and begin with a byte order mark. One that has any other control character but a tab is refused, even in a comment. That includes U+0080 to U+009F, U+2028 and U+2029.
- A register is refused if a welder has the name of any of its procedures, even if the plan has its lots already. The refusal names the first line with such a welder. A line that can't be read is refused first.
- The records program follows a symbolic link to a plan. A hard link is a copy, which the next save leaves behind.
- If the records program fails as it saves, the change may or may not have been stored. Run the command again. If it's killed, it may leave a file PLAN.draft-…, which can be deleted.
