# Shared World Continuity Server

This is a timeline server for writers who set their stories in one invented future, usually without exact dates. You state loose facts in a private *draft*, such as that a voyage lasts three to five years. The server combines them with everyone's accepted stories, and tells you what remains possible, or which statements contradict each other. When you submit a draft that fits, it becomes an accepted story that others can build on.

## Running it
The examples on this page run as they're shown, one after another in one bash shell. Begin in the project's folder, with no data saved yet. These lines build the server, give two writers a random token each, and start it:

```sh
stet build
ANN_TOKEN=$(od -An -N16 -tx8 /dev/urandom | tr -d ' ')
BO_TOKEN=$(od -An -N16 -tx8 /dev/urandom | tr -d ' ')
export WRITERS="ann:$ANN_TOKEN,bo:$BO_TOKEN"
tmp/main --listen 127.0.0.1:7070 &
sleep 1
```

It prints two warnings, which "Keeping the data" explains, and `listening on 127.0.0.1:7070`. When you've finished, `kill $!` stops it.

The protocol is lines of text over TCP, so `nc 127.0.0.1 7070` will do as a client. The first line has to be LOGIN and the writer's token. Nothing is encrypted, so reach the server from other machines through a tunnel such as SSH. The examples use this function, which signs in as ann, sends its input and prints the replies:

```sh
as_ann() (
  exec 3<>/dev/tcp/127.0.0.1/7070
  { echo "LOGIN $ANN_TOKEN"; cat; echo QUIT; } >&3
  cat <&3
)
```

## A session
Ann writes a first story, and submits it. Each statement gets a number.

```sh
as_ann <<END
OPEN founding
STATE character ada; ada.birth in 2200; ada lives 60 to 80 years
STATE event coronation; coronation between 2240 and 2245
SUBMIT
END
```
```text
OK ann
OK new
OK 1 2 3
OK 4 5
OK accepted
OK bye
```

Then she drafts a second story that leans on the first, and asks for the earliest and latest date of each event.

```sh
as_ann <<END
OPEN exile
STATE period voyage; voyage lasts 3 to 5 years; voyage.start after 2238
STATE event meeting; meeting after voyage.end; meeting before founding/coronation
DATES
END
```
```text
OK ann
OK new
OK 1 2 3
OK 4 5 6
ROWS 4 END
exile/voyage.start 2239-01-01 2242-12-29
exile/voyage.end 2242-01-01 2245-12-29
exile/meeting 2242-01-02 2245-12-30
founding/coronation 2242-01-03 2245-12-31
OK bye
```

She asks whether the voyage starts before the coronation, who could be alive at the meeting, and whose stories her draft would constrain. Then she tries a date that can't be true, and the server refuses it by citing the statements that contradict each other.

```sh
as_ann <<END
OPEN exile
ORDER voyage.start founding/coronation
ALIVE meeting
CONSTRAINS
STATE meeting in 2241
END
```
```text
OK ann
OK resumed
OK certain before 1097 2554
ROWS 1 END
founding/ada certainly
ROWS 1 END
founding ann dates founding/coronation
CONFLICT 4
exile#2 voyage lasts 3 to 5 years
exile#3 voyage.start after 2238
exile#5 meeting after voyage.end
exile#7 meeting in 2241
OK bye
```

## Correcting a story
Here Ann gives Ada a longer life.

```sh
as_ann <<END
REVISE founding
RETRACT 3
STATE ada lives 70 to 90 years
SUBMIT
END
```
```text
OK ann
OK new
OK
OK 6
OK revised
OK bye
```

A *revision* is a private draft that has the name of your accepted story, and starts as a copy of it. On a connection that has it open, your commands use it in place of that story, apart from STORIES. Everyone else sees the accepted version until you submit it.

**OPEN resumes a revision too, even one that you've forgotten.** It replies just `OK resumed`, and SUBMIT then replaces the accepted story, so whatever the revision had retracted is lost. A name that's in both DRAFTS and STORIES is a revision. Open it and read it with SHOW before you submit it, or DISCARD it to keep the accepted story as it is.

WITHDRAW takes a story out altogether. If that would lose a statement that your revision has retracted, it replies `ERR incomplete` and cites the statement, until you add `anyway`.

Neither a revision nor a withdrawal can remove an event, a period or a character that another accepted story mentions, and `ERR in-use` cites the statement that does. Drafts hold up nothing. One that mentions what's gone gets `ERR missing`, citing the statement, until that's retracted or the thing is back.

To see what leans on a story before you change it, ask:

```sh
echo "MENTIONS founding" | as_ann
```
```text
OK ann
ROWS 1 END
ann draft exile#6 meeting before founding/coronation
OK bye
```

It lists the statements outside that story that mention anything of it, even what a revision has removed. They come from the accepted stories and from your own drafts and revisions, open or not. Other writers' drafts are private, so they aren't listed, though your change may break one. An `accepted` row means that WITHDRAW would be refused.

## Keeping the data
The server saves to the folder that `DATA` names, or to ./data. It warns of two things at its first start, and neither stops it from working.
- **The folder has no store.** That's as it should be the first time. From then on, start the server with `DATA_THERE=1`, and it will refuse to start if its data is missing. Without that, a mistyped folder would start an empty world.
- **It knows of no backup.** This is repeated at each start. If the data needs no backup, as when you're trying the examples, set `BACKUP_SENT=none`. Otherwise run `stet release --verify` and `stet deploy backup`, which need Stet's extra tools, to get out/backup. Send copies off the machine with `out/backup send`, and set `BACKUP_SENT` to the folder where that writes its receipt. `stet doc BACKUPS` has the steps, which haven't been tried with this server.

## Sentences
| Sentence | Meaning |
|-|-|
| `event a` | Declares something that happens on one day. |
| `period p`, `character c` | Declares `p.start` and `p.end`, or `c.birth` and `c.death`. The second is never before the first. |
| `a in DATE`, `a on DATE`, `a between DATE and DATE` | It's within those days. |
| `a before DATE`, `a after DATE` | It's before or after all of that year, month or day. |
| `a before b`, `a after b`, `a with b` | They're at least a day apart, or for `with`, on the same day. |
| `a LENGTH before b`, `a LENGTH after b` | They're that far apart. |
| `p lasts LENGTH`, `c lives LENGTH` | Its two events are that far apart. |
| `a during p`, `a during c` | It's within the period or the lifetime, including the first and last days. |

A DATE is `2241`, `2241-03` or `2241-03-15`. A LENGTH is `10 days`, `3 to 5 years`, `2 weeks to 1 year`, `at least 2 weeks` or `at most 90 years`. A year always has 365 days.

A name is up to 48 of `a-z`, `0-9` and `-`, and starts with a letter. It belongs to the open draft unless an accepted story's name comes first, as in `founding/ada.birth`.

## Commands
| Command | What it does, and its reply or rows |
|-|-|
| `LOGIN token` | Has to be the first line. |
| `OPEN story`, `LEAVE` | Starts or resumes a draft, or sets it aside. OPEN resumes a revision too. Drafts are saved, and private. |
| `REVISE story` | Starts or resumes a revision of your accepted story. It counts as an OPEN. |
| `WITHDRAW story [anyway]` | Makes your accepted story a draft again, or leaves its revision as that draft. If that has retracted an accepted statement, it needs `anyway`. |
| `STATE sentence[; sentence...]` | Adds all of them or none, and replies with their numbers. One that the draft has in the same words keeps its number. |
| `RETRACT number` | Removes a statement. |
| `DISCARD [anyway]` | Removes the whole draft or revision. After a slip, it needs `anyway`. |
| `SUBMIT [anyway]` | Accepts the draft or revision, if it still fits. After a slip, it needs `anyway`. |
| `WHEN event` | `earliest latest` |
| `DATES [story\|*]` | `event earliest latest`, for each event that the draft or a story declares or mentions, or for all. |
| `ORDER a b` | `certain` and one of `before`, `same-day` and `after`, or `uncertain` and those that are possible. Then the least and most days from a to b. |
| `ALIVE event` | `character certainly` or `character possibly` |
| `CONSTRAINS` | `story writer dates event` or `story writer gap event event`, with one example of what would lose a value. |
| `MENTIONS story` | `writer accepted story#number sentence` or `writer draft story#number sentence`, for each statement that leans on that accepted story. |
| `STORIES`, `DRAFTS`, `SHOW [story]` | `story statements writer`, `story`, and `story#number sentence` |
| `FETCH cursor [1-1000]`, `CLOSE cursor` | Gets more rows, or gives up the rest. |
| `HELP`, `QUIT` | Lists the commands and sentences, or ends the connection. |

Questions are about the accepted stories together with your open draft, if there is one, except that MENTIONS looks in all of your drafts. An end with no limit is shown as `open`. A reply is one of these:
- `OK …`
- `ROWS n END` or `ROWS n MORE cursor`, and then n rows. A list sends its first 100 at once, and its cursor holds the rest as they were when you asked.
- `CONFLICT n`, and then n statements that can't all be true.
- `ERR word explanation`. The word is `syntax`, `login`, `no-draft`, `missing`, `taken`, `accepted`, `not-yours`, `in-use`, `incomplete`, `empty`, `full`, `busy` or `down`.

A *slip* is a line that's refused while a draft is open, including one that's no command. A blank line isn't a slip, and nor is a refused SUBMIT, FETCH, CLOSE, HELP or question (WHEN to SHOW above). From a slip until the connection's next OPEN or REVISE, a plain `SUBMIT` or `DISCARD` replies `ERR incomplete`, changes nothing and leaves the draft open. So a story that's sent all at once isn't accepted with a line missing, and a misspelled OPEN doesn't get the previous draft deleted.

NOTES.md has the finer rules.

## Limits
A story may have 1,000 statements, a writer 50 drafts, and the accepted stories 50,000 statements in all. A connection may have eight cursors, with 100,000 rows in all. A new cursor that would pass either limit closes the others, from the one that was used longest ago, until it fits or is alone.

The server takes it that the writers trust one another:
- **The 50,000 are shared.** One writer can use them up in seconds, and then nobody can add more until a story is withdrawn or shortened by its own writer.
- **Nothing limits a writer's connections,** and each has cursors of its own, which take memory.
- **Nothing limits the time of a CONSTRAINS.** Speed, below, says what these two can cost.

## What's proved
It's proved that the accepted stories can always all be true together. It's also proved that the dates, the orders and the living characters that the server works out are exactly those that the statements allow, that nobody else can read or change your draft, and that only you can change your accepted story.

That the statements in a CONFLICT really contradict each other is checked on every call, by a check that's proved.

The list that CONSTRAINS gives is only tested. So are reading sentences, writing replies, signing in, accepting what's valid, surviving a crash, and speed.

`stet prove --thorough` checks the proofs, and `stet test --thorough --scripts` runs the tests.

### In detail
A *timeline* gives every event a day. src/timelines.stet says when a statement is true of one, and the claims rest on that. The numbers in parentheses are those of the rules in NOTES.md.

**Proved:**
- **The accepted stories (1).** A new world has a timeline that makes them all true, and no change takes that away.
- **Orders (3).** ORDER finds just the orders that some timeline has, and calls one certain exactly when it's the only one.
- **Dates (4).** An event's range has every day that it's on in some timeline, and no other. So does the gap between two events. That includes open ends.
- **Who could be alive (5).** ALIVE finds just the characters who are alive at the scene in some timeline, and says "certainly" of just those who are in all of them.
- **What a question is about (3 to 5).** With a draft open, the answers above come from all of the accepted stories, that draft and nothing else. A revision takes the place of its accepted version.
- **What's removed (11).** Once a revision is submitted it's the accepted story, and once a story is withdrawn there's none of that name. So the dates, orders and lifetimes above owe nothing to what was removed.
- **What mentions a story (12).** MENTIONS is refused only if there's no accepted story of that name. Each row quotes a saved statement outside that story that uses a name in it, with the right writer, story, number and word `accepted` or `draft`. Every such statement of the accepted stories and of the asker's drafts has a row.
- **Changes to accepted stories (6).** An accepted story changes only by its own writer's successful SUBMIT or WITHDRAW of it, and a story is accepted just as it was drafted. A withdrawn story becomes its writer's draft just as it was, unless it has a revision, which is left as it is.
- **Accepted words (15).** Only SUBMIT or `WITHDRAW story anyway` can lose an accepted statement. After any other command it's still in the story, or in the draft that a plain WITHDRAW has left its writer. Telling the two forms of WITHDRAW apart is only tested.
- **Changes to drafts (6, 14).** STATE keeps a draft's lines, and adds only the sentences that it's given. Each is in the draft in its own words, under the number that STATE returns. RETRACT removes only its line. A new draft is empty, a new revision is a copy of its story, and reopening either leaves it as it was. No command changes any draft but the one that it's about.
- **Privacy (7).** No command edits, removes or submits another writer's draft, and a draft never changes hands. What's in it makes no difference to any answer or refusal that others get, or to what their commands save. Its name isn't secret, since OPEN says that it's taken. Whether a story has a revision at all makes no difference to others either.
- **Slips (8).** Once a connection has had a slip, only `SUBMIT anyway` gets a draft or a revision accepted on it, and only `DISCARD anyway` gets one discarded, until its next OPEN or REVISE. Telling which lines are slips, and which say `anyway`, OPEN or REVISE, is only tested.
- **Cursors (9).** A list's first page begins it, each FETCH of an open cursor goes on from where its last page ended, and only the page with the last row says that there are no more. Starting, fetching or closing one cursor changes no other that stays open. A connection never has more than eight, and unless there's just one, their lists have at most 100,000 rows in all. That a cursor stays open until it has to close is only tested.

**Checked on every call:** that a refusal's statements can't all be true (2). Each contradiction that's found goes through a check that's proved right. If it failed, the connection would end with no answer and nothing saved. From there it's proved that each citation quotes a line of the stories, and that no timeline makes all of those lines true. That takes each period and character to be what it's declared as, whether or not the declaration is cited.

When a draft moves much of the world, an unproved search proposes the timeline that the answers start from. It's checked against every statement in the same way, so rules 1 and 3 to 5 then rest on that check.

**Checked at every change,** before anything is saved: the accepted stories can all be true (1), and all that they mention is declared in one of them (10). The check uses a timeline that's saved with them, and shares no code with the solver. It's proved never to pass stories that break either rule. The rules that an accepted story stays its writer's, that it's accepted as it was drafted and that a draft never changes hands are checked there too.

**Where the proofs stop:**
- They don't cover reading a sentence or writing a reply, and that includes turning dates into days and back. Nor do they cover which events DATES lists, or the order of rows.
- That each command hands the open draft and the events that it names to the proved code is only tested.
- They don't say that a valid request is accepted, that STATE refuses a contradiction before SUBMIT does, or that a command ends soon, or without a panic.
- They take the store's word for its tables, and say nothing of the disk.
- The proofs of privacy, and of who changes a story, cover every question, and OPEN, REVISE, STATE, RETRACT, SUBMIT, DISCARD and WITHDRAW. They trust sign-in and the session to pass the real writer and to send only those results, and say nothing of timing.

**Only tested:**
- Whose stories a draft or a revision would constrain (5), in the sessions below, and against a slow search that compares every gap. Drafts are tried in the worlds of four days too. One step is proved: where it rules out many gaps at once, it drops none that it would keep if it tried them one by one.
- That MENTIONS has an `accepted` row just when WITHDRAW replies `ERR in-use` (13), at each WITHDRAW in the sessions below. They also check the order of its rows, and that a statement has only one.
- Finding the statement that `ERR in-use`, `ERR missing` or WITHDRAW's `ERR incomplete` cites, and the order of those refusals. If a use were missed, the check before a save would still keep rule 10.
- Whole sessions of two writers on the running server, against a model that predicts each reply or checks its citations and examples. It has every form of sentence, open ends, RETRACT, REVISE, WITHDRAW, MENTIONS, drafts that have been overtaken or mention what's gone, and a power failure. So it covers reading sentences, writing replies, and accepting what's valid.
- Which lines are slips (8), and that SUBMIT and DISCARD reply `ERR incomplete` just when there has been one, in random sessions that arrive whole or in pieces.
- That cursors are closed only when they must be, and stalest first, against a model with lists at and around the limit.
- Refusals and answers in worlds of four days, against a model that tries every assignment.
- That a writer who aims each command at another's draft gets the same replies, whether it's empty or has up to 1,000 statements, and whether or not a story has a revision.
- With simulated races, crashes and disk faults: that each kind of change is made whole or not at all, and kept once it's confirmed (6), and that two writers can't at once get contradictory stories accepted, or remove and mention the same event.
- With examples: sign-in, bad syntax, quotas, cursors, long contradictions and lists, and that each check before a save stops a bad change.

## Speed
In a full world of 50,000 statements, most commands take 10 to 100 ms. MENTIONS took 7 ms for 50,000 rows, as did `DATES *` in that world, and 16 ms for the longest list that there can be. These cost more:
- **CONSTRAINS** took 0.1 to 0.3 s for a draft of one line, where 19,000 characters hang on one war and one peace, and 4 s with 240 separate wars. For a draft that mentions hundreds of accepted events it usually took 2 to 10 s, among long stories or short. Other writers carry on, but it runs to its end even if the asker hangs up.
- **The slowest CONSTRAINS that's known took two minutes, and that's no limit.** Its draft had 500 gaps, each tighter than the last, and each reaching the characters of 95 separate wars. A draft of one line took 80 s, where 9,500 stories of one statement each needed a search of their own.
- **A draft that moves much of the world** is usually as quick as any other. But the slowest that's known took 2 to 4 s a command, and another writer's OPEN waited up to 6 s, since changes are made one at a time. **That's no limit,** and on a busy machine such a STATE took 7.5 s. Its world had 1,400 reigns in a row and then a family tree of 20,000 characters, and the draft put two scenes at least 2 years apart in each of the last 1,000 reigns.
- **A revision** costs about what a draft of its size does, and its CONSTRAINS up to about twice as much. Among 2,500 short stories, rewriting one that hundreds rest on took 17 s for CONSTRAINS, where a draft with those statements took 9 s.
- **Cursors** keep their rows in memory, and 100,000 rows of DATES, with the longest names, took 15 MB for each connection. That many of MENTIONS, with the longest names and sentences, took 40 MB.

## The code
The server is in src/.
- **main, talk, protocol and session** start the listener, handle one connection, read its requests and carry them out.
- **state, stories, revisions and witnesses** have what's saved, the rules for changing it, and the check of its days.
- **names, calendar, statements and refusal** have the words that writers send and get back.
- **world and catalog** turn stories into limits, and **limits, network, sweep and gaps** solve those.
- **queries, possibilities, lifetimes, mentions and cursors** give the answers.
- **impact** answers CONSTRAINS, and its header explains the method and its terms. In **impact/**, comparison and baseline set up the question, searches measures gaps, and doubts, landmarks and hubs spare most of the searches.
- **timelines** says what statements mean. **proofs/** has the proofs about privacy, accepted stories and mentions, and the lemmas. None of this runs.

The tests are in four places.
- A module's own tests are beside it.
- **src/scenes/** runs the real main on a simulated network, disk and clock. It has a file for each subject, and harness.tests has their helpers. The models that they compare it with are model.tests, facts.tests and slips.tests in src/.
- **test/** runs the built server. full_world.py and idle_cursors.py try it at full size, and the other scripts limit the time that hard drafts, CONSTRAINS, revisions and MENTIONS take. They share harness.py for the server and its clients, and timing.py for the clock.
- **slow/many_stories.sh** takes minutes, so it has to be run by hand.
