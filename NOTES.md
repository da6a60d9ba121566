# Notes

## Open questions about the spec
The spec is a brief, so these were decided here. The project's welding engineer should confirm them.

- **May a lot that's made of hand-picked welds meet another lot's quota?** Here it may, since a shared weld counts toward every quota. So whoever may add lots can choose the sample. Add two good welds as lots of one weld each and pass them, and the example's KP-01 is accepted as soon as it's added, with nothing drawn at random. The alternative is to mark such a lot as directed, and count its welds toward no other.
- **Can a weld that has passed be rejected after all?** Here it can't, whether the pass was a typing mistake or a second reading finds a defect. The rejection is refused and the lot stays accepted, even if the weld is added to a new lot. The alternative is a call that overrules a pass, keeps both on record, and widens the sample.
- **May related work reach outside the lot?** Here it can't. A rejection widens the sample in each lot that has the weld, among that lot's own welds. So if a welder has only that weld in the lot, a step for welders examines nothing more, however much of their work is in other lots.
- **Does a failed repair widen the sample?** Here it doesn't, since a repair isn't a sample. It calls for another repair, with no limit on their number.
- **What follows the last escalation step?** Here it's applied again, so that every rejection widens the sample. If that step is "all of the welder's work", a rejected weld that two welders share brings in all of the second welder's work too.
- **Is acceptance final?** Here it isn't. If an overlapping lot later chooses one of an accepted lot's welds, that lot is held again until the weld is cleared.
- **Does a weld that was drawn after a rejection count toward the quota of a lot that's added later?** Here it does, unless that lot has the rejected weld too. Then it counts toward the lot's step and not its quota, since counting it for both would leave the lot's sample no wider than if nothing had failed.
- **What about a result for a weld that wasn't chosen?** Here it's refused, so that whoever enters results can't meet a quota with welds of their own choosing. A defect that's found outside the sample is the caller's to follow up, and until then its lot can be accepted. To bring that weld in, add a lot that has just that weld.

## Rules that must always hold
1. A lot is never accepted while an examination of one of its welds is pending, or has failed without a passed repair.
2. No lot gets by on a smaller sample than its quotas ask for, and a shared weld in its sample is examined once and counts toward each of them.
3. Every rejection widens the sample as the project's steps say, on top of the quotas, until the related work runs out.
4. A repair never erases the original rejection, and never counts as a new sample.
5. A weld that was chosen stays chosen, for the same reason. Resuming never redraws it.
6. The same seed, lots and results, given in the same order, choose the same welds.
7. A call that's refused changes nothing.
8. A lot or a result that's sent again changes nothing.
9. Each build goes on from the plans that earlier builds saved.
10. The records program tells nobody of a choice until it's stored.

## Other rules that a user would notice
- A plan covers one method of examination. A project that samples by radiography and by ultrasound keeps two plans.
- A lot is closed once it's added. Later welds go in a new lot, and the same name with other welds, work or rules is refused. Its welds and work may be sent again in any order, but its quotas and steps may not.
- A weld's name identifies it across the whole plan, and names are compared byte for byte. A weld that's cut out and made again is reported as a repair of the old one.
- A verdict that was entered wrongly can't be corrected.
- Each lot's lists of work stand alone, so two lots that name different welders for one weld are both taken.
- A lot that's already in a plan keeps the sample that it was given, even if an earlier build counted its extra welds toward its quotas. To draw what it lacks, add it again under another name.
- A lot needs at least one weld, one quota and one step, and each quota and step has to ask for something.
- If a rule looks at welders or procedures, every weld in the lot has to be listed under one.
- A weld that's twice in a lot is refused, as is a welder or a procedure with two lists. A weld that's twice in one list of work counts once.
- A weld has one reason, which is the first that it was chosen for, however many quotas it then counts toward.
- Which rejection gets which extra welds depends on the order in which results arrive.
- Each line of the records program's register has a lot, a weld, a procedure and one or more welders, with blanks between them. A line that begins with # is a comment, so a lot's name can't begin with one. So is whatever follows a # that stands by itself.
- The records program can't tell that a register was cut short, and closes its lots as they stand.
- A register's lines may end in LF, CR LF or CR, and begin with a byte order mark. One that has any other control character but a tab is refused.
- The records program follows a symbolic link to a plan. A hard link is a copy, which the next save leaves behind.
- If the records program fails as it saves, the change may or may not have been stored. Run the command again. If it's killed, it may leave a file PLAN.draft-…, which can be deleted.
