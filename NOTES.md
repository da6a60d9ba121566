# Notes

## Open questions about the spec
- **Does "sending any earlier lot, result or finding again changes nothing" cover one that was refused?** Here it doesn't, since a refusal leaves no trace. A finding that was refused because its attempt hadn't come up is taken if it's sent again once it has, just as a result is. So a caller that replays its log should leave out what was refused.

## Rules that must always hold
1. A lot is never accepted while an examination of one of its welds is pending, or has failed without a passed repair.
2. No lot gets by on a smaller sample than its quotas ask for, and a shared weld in its sample is examined once and counts toward each of them. A weld that was found outside the sample counts toward no quota, even in a later lot.
3. Every defect in a weld as made widens the sample as the project's steps say, however it was found, on top of the quotas, until the related work runs out.
4. A repair never erases the original rejection, and never counts as a new sample.
5. A weld that was chosen stays chosen, for the same reason. Resuming never redraws it.
6. The same seed, lots, results and findings, given in the same order, choose the same welds.
7. A call that's refused changes nothing.
8. A lot, a result or a finding that's sent again changes nothing.
9. Each build goes on from the plans that earlier builds saved.
10. The records program tells nobody of a choice until it's stored.
11. After a finding, no lot that has the weld is accepted until that attempt's defect has a passed repair.
12. A finding erases no verdict and no choice. Only a finding overrules a pass, and nothing overrules a rejection.

## Other rules that a user would notice
- A plan covers one method of examination. A project that samples by radiography and by ultrasound keeps two plans.
- A lot is closed once it's added. Later welds go in a new lot, and the same name with other welds, work or rules is refused. Its welds and work may be sent again in any order, but its quotas and steps may not.
- A weld's name identifies it across the whole plan, and names are compared byte for byte. A weld that's cut out and made again is reported as a repair of the old one.
- A result can't overrule a pass, or bring in a weld that wasn't chosen, so whoever enters results can't meet a quota with welds of their own choosing.
- A finding says that one attempt of one weld is defective. If that attempt is awaited, it's an ordinary rejection. If it already stands rejected, the finding is taken and changes nothing.
- A finding overrules a pass, which stays on record, marked as overruled. The attempt stands rejected from then on, so the weld keeps its reason and owes the next attempt. Either verdict for that attempt is then taken again, and changes nothing.
- An overruled attempt 0 widens each lot that has the weld by the step that its rejection would have taken, from the welds that are unchosen now.
- A finding for attempt 0 of a weld that's in a lot but wasn't chosen adds it to the chosen welds, as rejected and found outside the sample. It owes attempt 1, and widens each lot that has it by that lot's first step.
- A finding is refused if its weld is in no lot, or its attempt hasn't come up.
- A lot that's added later treats a finding's rejection like any other.
- A rejection or a finding that was entered wrongly can't be taken back.
- A repair that fails or is overruled doesn't widen the sample. It calls for another repair, with no limit on their number.
- The last escalation step repeats. If it's "all of the welder's work", a rejected weld that two welders share brings in all of the second welder's work too.
- Related work stays inside the lot. So if a welder has only the rejected weld in a lot, a step for welders examines nothing more there, however much of their work is in other lots.
- A rejection's extra welds come on top of the quotas of any lot that has the rejected weld, and count toward other lots' quotas.
- A hand-picked lot's welds count toward overlapping quotas. Add two good welds as lots of one weld each and pass them, and the example's KP-01 is accepted as soon as it's added, with nothing drawn at random.
- An accepted lot is held again if one of its welds gets a finding or is chosen later, until that weld is cleared.
- An out-of-date or forged plan is the caller's to prevent.
- Each lot's lists of work stand alone, so two lots that name different welders for one weld are both taken.
- A lot that's already in a plan keeps the sample that it was given, even if an earlier build counted its extra welds toward its quotas. To draw what it lacks, add it again under another name.
- A lot needs at least one weld, one quota and one step, and each quota and step has to ask for something.
- If a rule looks at welders or procedures, every weld in the lot has to be listed under one.
- A weld that's twice in a lot is refused, as is a welder or a procedure with two lists. A weld that's twice in one list of work counts once.
- A weld has one reason, which is the first that it was chosen for, however many quotas it then counts toward.
- Which rejection gets which extra welds depends on the order in which results arrive.
- Each line of the records program's register has a lot, a weld, a procedure and one or more welders, with blanks between them. A line that begins with # is a comment, so a lot's name can't begin with one. So is whatever follows a # that stands by itself.
- The records program can't tell that a register was cut short, and closes its lots as they stand. That's the caller's to prevent.
- A register's lines may end in LF, CR LF or CR, and begin with a byte order mark. One that has any other control character but a tab is refused.
- The records program follows a symbolic link to a plan. A hard link is a copy, which the next save leaves behind.
- If the records program fails as it saves, the change may or may not have been stored. Run the command again. If it's killed, it may leave a file PLAN.draft-…, which can be deleted.
