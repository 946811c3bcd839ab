# Shared World Continuity Server

A timeline server for writers who share one invented future. You state loose facts in a draft, such as that a voyage lasts three to five years. The server combines them with the accepted stories, and tells you what remains possible, or which statements contradict each other.

## Running it
Build it with `stet build`. Then give each writer a random token, and start it:

    export WRITERS="ann:$(od -An -N16 -tx8 /dev/urandom | tr -d ' '),bo:$(od -An -N16 -tx8 /dev/urandom | tr -d ' ')"
    echo "$WRITERS"
    tmp/main --listen 127.0.0.1:7070

It saves to the folder that `DATA` names, or to ./data. The protocol is lines of text over TCP, so `nc 127.0.0.1 7070` is a client. Nothing is encrypted, so reach it from other machines through a tunnel such as SSH.

## A session
Lines after `>` are the writer's.

    > LOGIN ann's-token
    OK ann
    > OPEN founding
    OK new
    > STATE character ada; ada.birth in 2200; ada lives 60 to 80 years
    OK 1 2 3
    > STATE event coronation; coronation between 2240 and 2245
    OK 4 5
    > SUBMIT
    OK accepted
    > OPEN exile
    OK new
    > STATE period voyage; voyage lasts 3 to 5 years; voyage.start after 2238
    OK 1 2 3
    > STATE event meeting; meeting after voyage.end; meeting before founding/coronation
    OK 4 5 6
    > DATES
    ROWS 4 END
    exile/voyage.start 2239-01-01 2242-12-29
    exile/voyage.end 2242-01-01 2245-12-29
    exile/meeting 2242-01-02 2245-12-30
    founding/coronation 2242-01-03 2245-12-31
    > ORDER voyage.start founding/coronation
    OK certain before 1097 2554
    > ALIVE meeting
    ROWS 1 END
    founding/ada certainly
    > CONSTRAINS
    ROWS 1 END
    founding ann dates founding/coronation
    > STATE meeting in 2241
    CONFLICT 4
    exile#2 voyage lasts 3 to 5 years
    exile#3 voyage.start after 2238
    exile#5 meeting after voyage.end
    exile#7 meeting in 2241

## Correcting a story
    > REVISE founding
    OK new
    > RETRACT 3
    OK
    > STATE ada lives 70 to 90 years
    OK 6
    > SUBMIT
    OK revised

A *revision* is a private draft that has the name of your accepted story, and starts as a copy of it. On a connection that has it open, your commands use it in place of that story, apart from STORIES. Everyone else sees the accepted version until you submit it. WITHDRAW takes a story out altogether. If that would lose a statement that your revision has retracted, it replies `ERR incomplete` and cites the statement, until you add `anyway`.

Neither can remove an event, a period or a character that another accepted story mentions, and `ERR in-use` cites the statement that does. Drafts hold up nothing. One that mentions what's gone gets `ERR missing`, citing the statement, until that's retracted or the thing is back.

To see what leans on a story before you change it, ask:

    > MENTIONS founding
    ROWS 1 END
    ann draft exile#6 meeting before founding/coronation

It lists the statements outside that story that mention anything of it, even what a revision has removed. They come from the accepted stories and from your own drafts and revisions, open or not. Other writers' drafts are private, so they aren't listed, though your change may break one. An `accepted` row means that WITHDRAW would be refused.

## Sentences
| Sentence | Meaning |
|-|-|
| `event a` | Declares something that happens on one day. |
| `period p`, `character c` | Declares `p.start` and `p.end`, or `c.birth` and `c.death`. The second is never before the first. |
| `a in DATE`, `a on DATE`, `a between DATE and DATE` | It's within those days. |
| `a before DATE`, `a after DATE` | It's before or after all of that year, month or day. |
| `a before b`, `a after b`, `a with b` | They're at least a day apart, or for `with`, on the same day. |
| `a LENGTH before b`, `a LENGTH after b` | They're that far apart. |
| `p lasts LENGTH`, `c lives LENGTH` | Its two events are that far apart. |
| `a during p`, `a during c` | It's within the period or the lifetime, including the first and last days. |

A DATE is `2241`, `2241-03` or `2241-03-15`. A LENGTH is `10 days`, `3 to 5 years`, `2 weeks to 1 year`, `at least 2 weeks` or `at most 90 years`. A year always has 365 days.

A name is up to 48 of `a-z`, `0-9` and `-`, and starts with a letter. It belongs to the open draft unless an accepted story's name comes first, as in `founding/ada.birth`.

## Commands
| Command | What it does, and its reply or rows |
|-|-|
| `LOGIN token` | Has to be the first line. |
| `OPEN story`, `LEAVE` | Starts or resumes a draft, or sets it aside. Drafts are saved, and private. |
| `REVISE story` | Starts or resumes a revision of your accepted story. It counts as an OPEN. |
| `WITHDRAW story [anyway]` | Makes your accepted story a draft again, or leaves its revision as that draft. If that has retracted an accepted statement, it needs `anyway`. |
| `STATE sentence[; sentence...]` | Adds all of them or none, and replies with their numbers. One that the draft has in the same words keeps its number. |
| `RETRACT number` | Removes a statement. |
| `DISCARD [anyway]` | Removes the whole draft or revision. After a slip, it needs `anyway`. |
| `SUBMIT [anyway]` | Accepts the draft or revision, if it still fits. After a slip, it needs `anyway`. |
| `WHEN event` | `earliest latest` |
| `DATES [story\|*]` | `event earliest latest`, for each event that the draft or a story declares or mentions, or for all. |
| `ORDER a b` | `certain` and one of `before`, `same-day` and `after`, or `uncertain` and those that are possible. Then the least and most days from a to b. |
| `ALIVE event` | `character certainly` or `character possibly` |
| `CONSTRAINS` | `story writer dates event` or `story writer gap event event`, with one example of what would lose a value. |
| `MENTIONS story` | `writer accepted story#number sentence` or `writer draft story#number sentence`, for each statement that leans on that accepted story. |
| `STORIES`, `DRAFTS`, `SHOW [story]` | `story statements writer`, `story`, and `story#number sentence` |
| `FETCH cursor [1-1000]`, `CLOSE cursor` | Gets more rows, or gives up the rest. |
| `HELP`, `QUIT` | Lists the commands and sentences, or ends the connection. |

Questions are about the accepted stories together with your open draft, if there is one, except that MENTIONS looks in all of your drafts. An end with no limit is shown as `open`. A reply is one of these:
- `OK …`
- `ROWS n END` or `ROWS n MORE cursor`, and then n rows. A list sends its first 100 at once, and its cursor holds the rest as they were when you asked.
- `CONFLICT n`, and then n statements that can't all be true.
- `ERR word explanation`. The word is `syntax`, `login`, `no-draft`, `missing`, `taken`, `accepted`, `not-yours`, `in-use`, `incomplete`, `empty`, `full`, `busy` or `down`.

A *slip* is a line that's refused while a draft is open, including one that's no command. A blank line isn't a slip, and nor is a refused SUBMIT, FETCH, CLOSE, HELP or question (WHEN to SHOW above). From a slip until the connection's next OPEN or REVISE, a plain `SUBMIT` or `DISCARD` replies `ERR incomplete`, changes nothing and leaves the draft open. So a story that's sent all at once isn't accepted with a line missing, and a misspelled OPEN doesn't get the previous draft deleted.

NOTES.md has the finer rules.

## Limits
A story may have 1,000 statements, a writer 50 drafts, and the accepted stories 50,000 statements in all. A connection may have eight cursors, with 100,000 rows in all. A new cursor that would pass either limit closes the others, from the one that was used longest ago, until it fits or is alone.

The server takes it that the writers trust one another:
- **The 50,000 are shared.** One writer can use them up in seconds, and then nobody can add more until a story is withdrawn or shortened by its own writer.
- **Nothing limits a writer's connections,** and each has cursors of its own, which take memory.
- **Nothing limits the time of a CONSTRAINS.** Speed, below, says what these two can cost.

## What's proved
A *timeline* gives every event a day. src/timelines.stet says when a statement is true of one, and the claims rest on that. The numbers here are those of the rules in NOTES.md.

**Proved:**
- **The accepted stories (1).** A new world has a timeline that makes them all true, and no change takes that away.
- **Orders (3).** ORDER finds just the orders that some timeline has, and calls one certain exactly when it's the only one.
- **Dates (4).** An event's range has every day that it's on in some timeline, and no other. So does the gap between two events. That includes open ends.
- **Who could be alive (5).** ALIVE finds just the characters who are alive at the scene in some timeline, and says "certainly" of just those who are in all of them.
- **What a question is about (3 to 5).** With a draft open, the answers above come from all of the accepted stories, that draft and nothing else. A revision takes the place of its accepted version.
- **What's removed (11).** Once a revision is submitted it's the accepted story, and once a story is withdrawn there's none of that name. So the dates, orders and lifetimes above owe nothing to what was removed.
- **What mentions a story (12).** MENTIONS is refused only if there's no accepted story of that name. Each row quotes a saved statement outside that story that uses a name in it, with the right writer, story, number and word `accepted` or `draft`. Every such statement of the accepted stories and of the asker's drafts has a row.
- **Changes to accepted stories (6).** An accepted story changes only by its own writer's successful SUBMIT or WITHDRAW of it, and a story is accepted just as it was drafted. A withdrawn story becomes its writer's draft just as it was, unless it has a revision, which is left as it is.
- **Accepted words (15).** Only SUBMIT or `WITHDRAW story anyway` can lose an accepted statement. After any other command it's still in the story, or in the draft that a plain WITHDRAW has left its writer. Telling the two forms of WITHDRAW apart is only tested.
- **Changes to drafts (6, 14).** STATE keeps a draft's lines, and adds only the sentences that it's given. Each is in the draft in its own words, under the number that STATE returns. RETRACT removes only its line. A new draft is empty, a new revision is a copy of its story, and reopening either leaves it as it was. No command changes any draft but the one that it's about.
- **Privacy (7).** No command edits, removes or submits another writer's draft, and a draft never changes hands. What's in it makes no difference to any answer or refusal that others get, or to what their commands save. Its name isn't secret, since OPEN says that it's taken. Whether a story has a revision at all makes no difference to others either.
- **Slips (8).** Once a connection has had a slip, only `SUBMIT anyway` gets a draft or a revision accepted on it, and only `DISCARD anyway` gets one discarded, until its next OPEN or REVISE. Telling which lines are slips, and which say `anyway`, OPEN or REVISE, is only tested.
- **Cursors (9).** A list's first page begins it, each FETCH of an open cursor goes on from where its last page ended, and only the page with the last row says that there are no more. Starting, fetching or closing one cursor changes no other that stays open. A connection never has more than eight, and unless there's just one, their lists have at most 100,000 rows in all. That a cursor stays open until it has to close is only tested.

**Checked on every call:** that a refusal's statements can't all be true (2). Each contradiction that's found goes through a check that's proved right. If it failed, the connection would end with no answer and nothing saved. From there it's proved that each citation quotes a line of the stories, and that no timeline makes all of those lines true. That takes each period and character to be what it's declared as, whether or not the declaration is cited.

When a draft moves much of the world, an unproved search proposes the timeline that the answers start from. It's checked against every statement in the same way, so rules 1 and 3 to 5 then rest on that check.

**Checked at every change,** before anything is saved: the accepted stories can all be true (1), and all that they mention is declared in one of them (10). The check uses a timeline that's saved with them, and shares no code with the solver. It's proved never to pass stories that break either rule. The rules that an accepted story stays its writer's, that it's accepted as it was drafted and that a draft never changes hands are checked there too.

**Where the proofs stop:**
- They don't cover reading a sentence or writing a reply, and that includes turning dates into days and back. Nor do they cover which events DATES lists, or the order of rows.
- That each command hands the open draft and the events that it names to the proved code is only tested.
- They don't say that a valid request is accepted, that STATE refuses a contradiction before SUBMIT does, or that a command ends soon, or without a panic.
- They take the store's word for its tables, and say nothing of the disk.
- The proofs of privacy, and of who changes a story, cover every question, and OPEN, REVISE, STATE, RETRACT, SUBMIT, DISCARD and WITHDRAW. They trust sign-in and the session to pass the real writer and to send only those results, and say nothing of timing.

**Only tested:**
- Whose stories a draft or a revision would constrain (5), in the sessions below, and against a slow search that compares every gap. Drafts are tried in the worlds of four days too. One step is proved: where it rules out many gaps at once, it drops none that it would keep if it tried them one by one.
- That MENTIONS has an `accepted` row just when WITHDRAW replies `ERR in-use` (13), at each WITHDRAW in the sessions below. They also check the order of its rows, and that a statement has only one.
- Finding the statement that `ERR in-use`, `ERR missing` or WITHDRAW's `ERR incomplete` cites, and the order of those refusals. If a use were missed, the check before a save would still keep rule 10.
- Whole sessions of two writers on the running server, against a model that predicts each reply or checks its citations and examples. It has every form of sentence, open ends, RETRACT, REVISE, WITHDRAW, MENTIONS, drafts that have been overtaken or mention what's gone, and a power failure. So it covers reading sentences, writing replies, and accepting what's valid.
- Which lines are slips (8), and that SUBMIT and DISCARD reply `ERR incomplete` just when there has been one, in random sessions that arrive whole or in pieces.
- That cursors are closed only when they must be, and stalest first, against a model with lists at and around the limit.
- Refusals and answers in worlds of four days, against a model that tries every assignment.
- That a writer who aims each command at another's draft gets the same replies, whether it's empty or has up to 1,000 statements, and whether or not a story has a revision.
- With simulated races, crashes and disk faults: that each kind of change is made whole or not at all, and kept once it's confirmed (6), and that two writers can't at once get contradictory stories accepted, or remove and mention the same event.
- With examples: sign-in, bad syntax, quotas, cursors, long contradictions and lists, and that each check before a save stops a bad change.

## Speed
In a full world of 50,000 statements, most commands take 10 to 100 ms. MENTIONS took 7 ms for 50,000 rows, as did `DATES *` in that world, and 16 ms for the longest list that there can be. These cost more:
- **CONSTRAINS** took 0.1 to 0.3 s for a draft of one line, where 19,000 characters hang on one war and one peace, and 4 s with 240 separate wars. For a draft that mentions hundreds of accepted events it usually took 2 to 10 s, among long stories or short. Other writers carry on, but it runs to its end even if the asker hangs up.
- **The slowest CONSTRAINS that's known took two minutes, and that's no limit.** Its draft had 500 gaps, each tighter than the last, and each reaching the characters of 95 separate wars. A draft of one line took 80 s, where 9,500 stories of one statement each needed a search of their own.
- **A draft that moves much of the world** is usually as quick as any other. The slowest that was found, 999 gaps across a tangled world, took 1.3 s a command, and its STATE held up other writers' changes for that long.
- **A revision** costs about what a draft of its size does, and its CONSTRAINS up to about twice as much. Among 2,500 short stories, rewriting one that hundreds rest on took 17 s for CONSTRAINS, where a draft with those statements took 9 s.
- **Cursors** keep their rows in memory, and 100,000 rows of DATES, with the longest names, took 15 MB for each connection. That many of MENTIONS, with the longest names and sentences, took 40 MB.

## The code
- **main, talk, protocol, session:** the listener, one connection, its requests, and carrying them out.
- **state, stories, revisions, witnesses:** what's saved, the rules for changing it, and the check of its days.
- **names, calendar, statements, refusal:** the words that writers send and get back.
- **world, catalog:** turn stories into limits. **limits, network, sweep, gaps:** solve those.
- **queries, possibilities, lifetimes, impact, doubts, mentions, cursors:** the answers.
- **timelines, privacy, proofs/:** what statements mean, the proofs about drafts and mentions, and lemmas. None of it runs.
- model.tests, facts.tests and slips.tests are the models that main.tests runs against the server.
- test/full_world.py, test/idle_cursors.py and slow/many_stories.sh run the built server at full size. test/heavy_drafts.py, test/many_links.py, test/crowded_worlds.py, test/long_stories.py, test/revised_world.py and test/many_mentions.py limit the time that hard drafts, CONSTRAINS, revisions and MENTIONS take.
