# Notes

## Open questions
There are none.

## Rules that must always hold
1. The accepted stories never contradict each other: some assignment of whole days satisfies every statement.
2. When I'm refused for a contradiction, the statements that are cited really can't all be true.
3. An order of events is called certain only when the reverse is impossible.
4. The dates that I'm given leave out no possible day, and offer no impossible one.
5. The lists of who could be alive, and of whose stories I'd constrain, miss nobody and name nobody wrongly.
6. What the server has confirmed is never lost, and an accepted story never changes.
7. Nobody else can read, change or submit my draft.
8. A plain SUBMIT never accepts a draft after a slip, however the lines are timed or grouped. README.md says what a slip is.
9. A cursor that stays open gives every row of its list once, in order.

## Other rules
- There's no editor. A writer submits their own draft, and the server accepts it if it fits, even when it constrains someone else's story.
- An accepted story can't be withdrawn, since later stories may rest on it.
- A draft constrains a story when it rules out some way of dating the events that the story declares or mentions. A new link between two stories that leaves each of them, taken alone, as free as it was constrains neither.
- The writers trust one another. So they share the quota of accepted statements, and nothing limits a writer's connections or the time of a CONSTRAINS.
- A writer may have 50 drafts, a story 1,000 statements, and the accepted stories 50,000 in all. A draft that would pass that total can still be written and questioned, but not submitted.
- A line may have 512 KiB, or 1 KiB before LOGIN, and a sentence 300 bytes. A year or a length in years can be at most 999,999.
- The calendar has no ends. A date that's worked out may be later than that, or before the year 0, and then it has a minus sign.
- There are no leap days, so every year has 365 days.
- Lengths can't be in months, since those differ. "At most 3 days before" includes the same day, and never means after.
- Commands can be in any case. Sentences, names and the writers' names in WRITERS are in lower case.
- A draft reserves its name, so other writers can tell that the name is in use.
- Stating what the draft already says adds nothing, and replies with the existing number. So a STATE can be sent again after a lost reply.
- A statement's number is never reused. A refused statement is cited by the number that it would have had.
- A declaration can't be retracted while another statement uses it. An empty draft can't be submitted.
- A refusal cites one contradiction, though there may be more.
- A story that's accepted can contradict someone's draft. Until they retract enough of it, STATE, SUBMIT and each question about dates reply with the contradiction.
- A refused OPEN, a SUBMIT that succeeds and a DISCARD each leave no draft open.
- After a slip, a plain SUBMIT replies `ERR no-draft` if the draft is gone, and otherwise `ERR incomplete`, before any other refusal. Every other command behind a slip is carried out as usual.
- A slip belongs to its connection, and isn't saved. Only that connection's next OPEN clears it, even of the same draft. A line that's refused while another connection has removed the open draft is a slip too, in case the draft is started again.
- If another connection submits or discards the open draft, changes and questions about dates reply `ERR no-draft`, until LEAVE or OPEN.
- SHOW can name any of the writer's drafts, but DATES only the open one.
- DATES is in order of earliest date and then of name, SHOW of number, and the other lists of name.
- A connection keeps up to eight cursors, whose lists may have 100,000 rows in all, fetched or not. A new cursor that would pass either limit closes the others, from the one that was used longest ago, until it fits or is alone. It's always kept itself, and a list that ends in its first reply closes nothing.
- A cursor also closes after its last row, or with its connection.
- The server closes a connection after a failed LOGIN, a line that's too long or takes over 30 s to arrive, `ERR down` or an hour of silence. `ERR down` says whether the change may have been saved.
