# Notes

## Open questions
None.

## Rules that must always hold
1. The accepted stories never contradict each other, however commands are timed: some assignment of whole days satisfies every statement.
2. When I'm refused for a contradiction, the statements that are cited really can't all be true.
3. An order of events is called certain only when the reverse is impossible.
4. The dates that I'm given leave out no possible day, and offer no impossible one.
5. The lists of who could be alive, and of whose stories I'd constrain, miss nobody and name nobody wrongly.
6. What the server has confirmed is never lost. An accepted story changes only by its own writer's SUBMIT or WITHDRAW, wholly or not at all, even through a crash.
7. Nobody else can read, change or submit my draft, or tell that my revision exists.
8. After a slip, a plain SUBMIT never accepts a draft and a plain DISCARD never deletes one, however the lines are timed or grouped. README.md says what a slip is.
9. A cursor that stays open gives every row of its list once, in order.
10. All that the accepted stories mention is declared in one of them, however commands are timed.
11. Once a revision or a withdrawal is confirmed, nothing that it removed affects any new answer about the accepted stories.
12. MENTIONS changes nothing that's saved, and each row quotes a statement just as it stands when I ask.
13. My story's MENTIONS has an `accepted` row exactly when WITHDRAW would reply `ERR in-use`.
14. Each number that STATE gives me holds my sentence in my own words.
15. A plain WITHDRAW that succeeds leaves me a draft with every statement that the accepted story had.

## Other rules
- There's no editor. A writer submits their own draft, and the server accepts it if it fits, even when it constrains someone else's story.
- A revision is a draft that has the name of its writer's accepted story. It stands in for that story only on a connection that has it open.
- REVISE and WITHDRAW reply `ERR missing` or `ERR not-yours` before any other refusal, unless the name is badly formed. WITHDRAW then replies `ERR in-use` before `ERR full` or `ERR incomplete`.
- A withdrawn story is its writer's draft again, unless it has a revision, which is then that draft.
- A plain WITHDRAW is held up by an accepted statement that the revision has retracted, even if it has been stated again, and cites the lowest-numbered one. Like any refused WITHDRAW, that's a slip.
- What another accepted story mentions can't go, even if both stories have one writer, and can't become another kind of thing. WITHDRAW or RETRACT cites that story's statement, in preference to one of the draft's own.
- If a story that's accepted later mentions what a revision has dropped, then STATE, SUBMIT and questions about dates reply `ERR in-use`, until one STATE declares all of it again, as the same kind.
- Drafts never hold up a revision or a withdrawal. While a draft mentions what's gone, STATE, SUBMIT and questions about dates reply `ERR missing`, citing the statement. Whatever is accepted later under that name brings it back, if it's of a kind that the statement can use.
- That `ERR in-use` comes before that `ERR missing`, and both before a CONFLICT. `ERR empty`, and a STATE's `ERR syntax` or `ERR full`, come before all three. `ERR taken`, for a name that's declared twice, comes between the first two.
- MENTIONS lists each statement that uses a name with that story in front, whether or not the story still declares it. It looks in every other accepted story, and in the asker's other drafts and revisions, open or not. It says nothing of other writers' drafts, not even a count.
- MENTIONS replies `ERR missing` for any name but an accepted story's, even the asker's own draft's, and `ERR syntax` for one that's badly formed. The open draft makes no difference to it, and a refused one isn't a slip.
- A draft constrains a story when it rules out some way of dating the events that the story declares or mentions. A new link between two stories that leaves each of them, taken alone, as free as it was constrains neither.
- A revision constrains another story when it rules out a way of dating those events that's possible now. So loosening alone constrains nobody, and the revised story is never listed.
- The writers trust one another. So they share the quota of accepted statements, and nothing limits a writer's connections or the time of a CONSTRAINS.
- A writer may have 50 drafts, a story 1,000 statements, and the accepted stories 50,000 in all. A draft that would pass that total can still be written and questioned, but not submitted. A revision is one of the 50 drafts, and counts toward the 50,000 in place of its accepted version.
- A line may have 512 KiB, or 1 KiB before LOGIN, and a sentence 300 bytes. A year or a length in years can be at most 999,999.
- The calendar has no ends. A date that's worked out may be later than that, or before the year 0, and then it has a minus sign.
- There are no leap days, so every year has 365 days.
- Lengths can't be in months, since those differ. "At most 3 days before" includes the same day, and never means after.
- Commands can be in any case. Sentences, names and the writers' names in WRITERS are in lower case.
- A draft reserves its name, so other writers can tell that the name is in use. For a revision, they get `ERR accepted`, as they would without it.
- Stating a sentence that the draft already has in the same words, spacing aside, adds nothing, and replies with the existing number. So a STATE can be sent again after a lost reply. Other words get a new number and count toward the quotas, even if they mean the same.
- A statement's number is never reused, unless only a discarded revision had it. A refused statement is cited by the number that it would have had.
- A declaration can't be retracted while another statement uses it. An empty draft can't be submitted.
- A refusal cites one contradiction, though there may be more.
- A story that's accepted can contradict someone's draft. Until they retract enough of it, STATE, SUBMIT and each question about dates reply with the contradiction.
- A refused OPEN or REVISE leaves no draft open, and so does a SUBMIT or DISCARD that succeeds. WITHDRAW doesn't change which draft is open.
- After a slip, a plain SUBMIT or DISCARD replies `ERR no-draft` if the draft is gone, and otherwise `ERR incomplete`, before any other refusal. Every other command behind a slip is carried out as usual.
- A slip belongs to its connection, and isn't saved. Only that connection's next OPEN or REVISE clears it, even of the same draft. A line that's refused while another connection has removed the open draft is a slip too, in case the draft is started again.
- A connection knows its open draft by name. If another connection submits or discards it, changes and questions about dates reply `ERR no-draft`, until LEAVE, OPEN or REVISE, or until the writer has a draft of that name again.
- SHOW can name any of the writer's drafts, but DATES only the open one. For a revision that isn't open, both use the accepted version.
- DATES is in order of earliest date and then of name, SHOW of number, and the other lists of name. Within a name, MENTIONS has the accepted version before the draft, and each in order of number.
- A connection keeps up to eight cursors, whose lists may have 100,000 rows in all, fetched or not. A new cursor that would pass either limit closes the others, from the one that was used longest ago, until it fits or is alone. It's always kept itself, and a list that ends in its first reply closes nothing.
- A cursor also closes after its last row, or with its connection.
- The server closes a connection after a failed LOGIN, a line that's too long or takes over 30 s to arrive, `ERR down` or an hour of silence. `ERR down` says whether the change may have been saved.
