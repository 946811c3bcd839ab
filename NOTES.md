# Notes

## Rules that must always hold
1. The accepted stories never contradict each other, however commands are timed: some assignment of whole days satisfies every statement.
2. When I'm refused for a contradiction, the statements that are cited really can't all be true.
3. An order of events is called certain only when the reverse is impossible.
4. The dates that I'm given leave out no possible day, and offer no impossible one.
5. The lists of who could be alive, and of whose stories I'd constrain, miss nobody and name nobody wrongly.
6. What the server has confirmed is never lost. An accepted story changes only by its own writer's SUBMIT or WITHDRAW, wholly or not at all, even through a crash.
7. Nobody else can read, change or submit my draft, or tell that my revision exists.
8. After a slip, a plain SUBMIT never accepts a draft and a plain DISCARD never deletes one, however the lines are timed or grouped. README.md says what a slip is.
9. A cursor that stays open gives every row of its list once, in order.
10. All that the accepted stories mention is declared in one of them, however commands are timed.
11. Once a revision or a withdrawal is confirmed, nothing that it removed affects any new answer about the accepted stories.
12. MENTIONS changes nothing that's saved, and each row quotes a statement just as it stands when I ask.
13. My story's MENTIONS has an `accepted` row exactly when WITHDRAW would reply `ERR in-use`.
14. Each number that STATE gives me holds my sentence in my own words.
15. A plain WITHDRAW that succeeds leaves me a draft with every statement that the accepted story had.

## Other rules
These are the ones that neither SPEC.md nor README.md gives.

### Stories and statements
- There's no editor. The server accepts a writer's draft if it fits and isn't empty, even when it constrains someone else's story.
- Two sentences are in the same words if only their spacing differs. Other words are a new statement, even if they mean the same.
- A statement's number is never reused, unless only a discarded revision had it. A refused statement is cited by the number that it would have had.
- A declaration can't go, or become another kind of thing, while its own story or another accepted one uses it, even one by the same writer. `ERR in-use` cites the other story's statement if there's a choice.
- A plain WITHDRAW is held up by an accepted statement that the revision has retracted, even if it has been stated again, and cites the lowest-numbered one.
- A draft that would pass the shared quota can still be written and questioned, but not submitted. A revision is one of its writer's drafts, and counts toward the shared quota in place of its accepted version.

### Refusals
- Changes to the accepted stories can leave a draft stuck. STATE, SUBMIT and each question about dates then reply:
  - `ERR in-use`, if another story has come to mention what a revision has dropped, until one STATE declares all of it again, as the same kind.
  - `ERR missing`, if it mentions what's gone. Whatever is accepted later under that name brings it back, if it's of a kind that the statement can use.
  - `CONFLICT`, if they contradict it, until enough of it is retracted.
- A CONFLICT cites one contradiction, though there may be more.
- If several refusals apply, the reply is the first in its command's list:
  - STATE and questions about dates: `syntax`, `full`, `in-use`, `taken` for a name that's declared twice, `missing`, CONFLICT.
  - SUBMIT and DISCARD: `no-draft`, `incomplete`, and then for SUBMIT `empty`, `in-use`, `missing`, CONFLICT, `full`.
  - REVISE and WITHDRAW: `syntax`, `missing`, `not-yours`, `in-use`, and then `full` or `incomplete`.
  - MENTIONS: `syntax`, and then `missing` for any name but an accepted story's.
  - OPEN: `syntax`, `accepted` for a story that the writer isn't revising, `taken` for another writer's draft, `full`.

### Answers
- A draft or a revision constrains another story when it rules out a way, possible now, of dating the events that the story declares or mentions. So loosening alone constrains nobody, and nor does a new link between two stories that leaves each of them, taken alone, as free as it was. A revised story is never listed itself.
- SHOW can name any of the writer's drafts, but DATES only the open one. For a revision that isn't open, both use the accepted version.
- DATES is in order of earliest date and then of name, SHOW of number, and the other lists of name. Within a name, MENTIONS has the accepted version before the draft, and each in order of number.
- A cursor closes after its last row, or with its connection. Until then its whole list counts toward the limit on rows, fetched or not. A list that ends in its first reply has no cursor, so it closes no other.

### Sentences and dates
- Commands can be in any case. Sentences, names and the writers' names in WRITERS are in lower case.
- A line may have 512 KiB, or 1 KiB before LOGIN, and a sentence 300 bytes.
- A year or a length in years can be stated only up to 999,999, but the calendar has no ends. A date that's worked out may be later than that, or before the year 0, and then it has a minus sign.
- Lengths can't be in months, since those differ. "At most 3 days before" includes the same day, and never means after.

### Connections
- A draft stays open until LEAVE, a SUBMIT or DISCARD that succeeds, or the next OPEN or REVISE, even a refused one.
- A connection knows its open draft by name. If another connection submits or discards it, changes and questions about dates reply `ERR no-draft`, until LEAVE, OPEN or REVISE, or until the writer has a draft of that name again.
- A slip belongs to its connection, and isn't saved. Opening the same draft again there clears it too. A line that's refused while another connection has removed the open draft is still a slip, in case the draft is started again.
- The server closes a connection after a failed LOGIN, a line that's too long or takes over 30 s to arrive, `ERR down` or an hour of silence. `ERR down` says whether the change may have been saved.
