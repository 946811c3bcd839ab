# Reviews

## 2027-01-07, at c247ce1
One bug was found, of speed. No wrong answer, panic or leak of a draft was found.

### Bug: CONSTRAINS takes minutes for a draft of one line
**Input.** Accept these 58 stories, which have 47,508 statements. K runs from 0 to 18. In each story, I runs from 0 to 499, and Y is 20 + I mod 50.
- `world`: `event war; event peace; event envoy; event treaty; peace 5 to 9 years after war; envoy after war; treaty before peace; war between 2200 and 2300`
- `oldK`: `character cI; cI.birth at most Y years before world/war`
- `youngK`: `character cI; cI.birth at most Y years after world/peace`
- `kinK`: `youngK/cI.birth at least 20 years after oldK/cI.birth`

Then send `OPEN d`, `STATE world/envoy before world/treaty` and `CONSTRAINS`.

**The right answer** is the one row `world ann dates world/envoy`, within seconds. README.md warns of a long wait only for a draft that mentions hundreds of accepted events, or a revision among thousands of stories. This draft mentions two. And the answer doesn't need that long: accept one more story, `aside`, with just `world/war before world/peace`, which was true already, and the same question gets the same row in 0.17 s.

**What it did.** It gave the right row after 118 s in one run, and 214 s in another. WHEN took 20 ms there. It took 83 s with `world` named `founding`, 98 s with no date for the war, and 21 s with K only up to 7.

### For the owner to decide
README.md or NOTES.md allows each of these. Each was tried, and could hurt a writer.
- **WITHDRAW loses the accepted text if the story has a revision,** even a forgotten or empty one. After `REVISE k`, `RETRACT 2`, `LEAVE` and `WITHDRAW k`, statement 2 is gone for good, and the reply is just `OK withdrawn`.
- **A slip doesn't stop DISCARD.** With `b` open, the misspelled `OPN c` and then `DISCARD` delete `b`. Nothing brings it back.
- **MENTIONS doesn't warn of other writers' drafts.** ann got `ROWS 0 END` and withdrew her story, and bo's draft then got `ERR missing`. It's the open question in NOTES.md.
- **A draft can come to lean on a different story, with no warning.** ann withdrew and discarded `f`, and cy submitted an unrelated `f` with an event of the same name. bo's draft then took its dates from cy's.
- **A slip is forgotten with its connection.** After a refused STATE and a new connection, OPEN and a plain SUBMIT accept the story without that line.
- **One writer can use up the 50,000 statements,** which took 1.3 s. Others' SUBMITs then get `ERR full`. A writer with 50 drafts also has to discard one before they can revise or withdraw a story.
- **Nothing limits the time of a CONSTRAINS,** which makes the bug above worse. With six long ones abandoned at once, another writer was still answered within 25 ms.

### What was tried
- 1,641 random sessions of two writers, with kills and restarts, against a new model that works out every gap. All 2.5 million replies agreed. They cover STATE, RETRACT, SUBMIT, REVISE, WITHDRAW, DISCARD, SHOW, `DATES *`, ORDER, ALIVE, CONSTRAINS with its examples, MENTIONS with its order, and whether each CONFLICT's statements really contradict.
- Odd text: tabs, CR LF, bad UTF-8, names such as `in` and `epoch`, stories whose names begin alike, the largest dates and numbers, a line that's cut off, and lines on both sides of 512 KiB.
- A stranger, a wrong token, a second server on one folder, and 300 races of a SUBMIT against a WITHDRAW or a revision. Just one side won each race.
- 25 kills during writes, which lost no confirmed story. A journal that's cut short after a clean stop is refused, with exit code 4. If it's cut short by hand after a kill, the server logs that and starts with what's left.
- The largest lists: 98,000 dates, about 100,000 mentions, a CONFLICT of 49,000 statements, and a cursor whose story is withdrawn.

## 2027-01-07, again, at 7357f1d
One more bug was found, also of speed, and less serious than the one above. That one is still there, and took 136 s. No wrong answer, panic or lost change was found.

### Bug: CONSTRAINS takes over four minutes for a long draft among long stories
**Input.** Accept these 49 stories, which have 49,000 statements. K runs from 0 to 23. Within a story, I runs from 0 to 999, and J from 0 to 998.
- `war`: `event siege`, and then `event bJ`
- `castK`: `character cI`
- `rollK`: `war/siege during castK/cI`

Then send `OPEN d`, one STATE of the 999 sentences `war/bJ at most 2 years after war/siege`, and `CONSTRAINS`.

**The right answer** is one row, such as `war ann gap war/siege war/b0`, in well under a minute. README.md does warn of such a draft, but of 5 to 30 s, and 100 s at the worst. And the answer doesn't need minutes: with the same characters in stories of 50 statements (K up to 479, I up to 49), the same draft gets the same row in 17 s.

**What it did.** It gave that row after 253 s in one run, and 283 s in another. WHEN took 20 ms there. With just the first 99 sentences it took 24 s, against 1.7 s among the short stories.

### For the owner to decide
README.md or NOTES.md allows each of these. Each was tried, and could hurt a writer.
- **Rewording a statement can remove it.** `k#3` was `a before b`. After `REVISE k`, `STATE b after a` got `OK 3`, since it means the same. `RETRACT 3` and a plain SUBMIT then left the accepted story with neither wording. Only the number shows that STATE added nothing.
- **OPEN resumes a forgotten revision without saying that it's one.** After `REVISE j`, `RETRACT 2` and `LEAVE`, `SHOW j` still has statement 2. But `OPEN j` gets `OK resumed`, and the next SUBMIT replaces the accepted story with one that lacks it.
- **A draft can be slower than the 1.3 s a command that README.md gives.** The world had 1,400 reigns in a row, each with a scene `a` and a later scene `b` during it, and after them a family tree of 20,000 characters. A draft put `b` at least 2 years after `a` in the last 1,000 reigns. Each WHEN or STATE then took over 2 s, even `STATE event x`, which held up another writer's OPEN for 2 s. The slowest STATE in a world of that kind took 7.5 s, with three servers running at once.

### What was tried
- CONSTRAINS for 48,300 random drafts and revisions, in 1,932 worlds of 10 to 50 stories and up to 388 events, against a model that compares every gap. All the lists and examples agreed, and so did 9,386 refusals for a contradiction.
- The time of about 1,700 long drafts that move much of a full world, and of commands in a chain of 10,000 stories. In the chain, CONSTRAINS took 3.7 s and the others at most 20 ms.
- 19,500 revisions from four connections at once, through rewrites of the journal and 16 stops by SIGTERM or SIGKILL. None that was confirmed was lost, and neither memory nor the folder kept growing.
- A write that really fails, and a data folder that's reached by a link, or replaced or removed while in use. Each change that couldn't be saved got `ERR down nothing was saved`, and writes worked again once there was room.
- Data that the build of 0524f01 had saved, before there were revisions. It gave the same answers, and its story could be revised and withdrawn.
- 20,000 random lists, FETCHes and CLOSEs on the built server, against a model of both limits on cursors, with lists of 100, 101 and 50,000 rows.
- Whole sessions sent at once and then half closed, HELP's reply sent back as commands, a no-break space, a lone CR, a trailing semicolon, and empty, repeated or badly formed WRITERS.
