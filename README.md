# Shared World Continuity Server

A timeline server for writers who share one invented future. You state loose facts in a draft, such as that a voyage lasts three to five years. The server combines them with the accepted stories, and tells you what remains possible, or which statements contradict each other.

## Running it
Build it with `stet build`. Then give each writer a random token, and start it:

    export WRITERS="ann:$(od -An -N16 -tx8 /dev/urandom | tr -d ' '),bo:$(od -An -N16 -tx8 /dev/urandom | tr -d ' ')"
    echo "$WRITERS"
    tmp/main --listen 127.0.0.1:7070

It saves to the folder that `DATA` names, or to ./data. The protocol is lines of text over TCP, so `nc 127.0.0.1 7070` is a client. Nothing is encrypted, so reach it from other machines through a tunnel such as SSH.

## A session
Lines after `>` are the writer's.

    > LOGIN ann's-token
    OK ann
    > OPEN founding
    OK new
    > STATE character ada; ada.birth in 2200; ada lives 60 to 80 years
    OK 1 2 3
    > STATE event coronation; coronation between 2240 and 2245
    OK 4 5
    > SUBMIT
    OK accepted
    > OPEN exile
    OK new
    > STATE period voyage; voyage lasts 3 to 5 years; voyage.start after 2238
    OK 1 2 3
    > STATE event meeting; meeting after voyage.end; meeting before founding/coronation
    OK 4 5 6
    > DATES
    ROWS 4 END
    exile/voyage.start 2239-01-01 2242-12-29
    exile/voyage.end 2242-01-01 2245-12-29
    exile/meeting 2242-01-02 2245-12-30
    founding/coronation 2242-01-03 2245-12-31
    > ORDER voyage.start founding/coronation
    OK certain before 1097 2554
    > ALIVE meeting
    ROWS 1 END
    founding/ada certainly
    > CONSTRAINS
    ROWS 1 END
    founding ann dates founding/coronation
    > STATE meeting in 2241
    CONFLICT 4
    exile#2 voyage lasts 3 to 5 years
    exile#3 voyage.start after 2238
    exile#5 meeting after voyage.end
    exile#7 meeting in 2241

## Sentences
| Sentence | Meaning |
|-|-|
| `event a` | Declares something that happens on one day. |
| `period p`, `character c` | Declares `p.start` and `p.end`, or `c.birth` and `c.death`. The second is never before the first. |
| `a in DATE`, `a on DATE`, `a between DATE and DATE` | It's within those days. |
| `a before DATE`, `a after DATE` | It's before or after all of that year, month or day. |
| `a before b`, `a after b`, `a with b` | They're at least a day apart, or for `with`, on the same day. |
| `a LENGTH before b`, `a LENGTH after b` | They're that far apart. |
| `p lasts LENGTH`, `c lives LENGTH` | Its two events are that far apart. |
| `a during p`, `a during c` | It's within the period or the lifetime, including the first and last days. |

A DATE is `2241`, `2241-03` or `2241-03-15`. A LENGTH is `10 days`, `3 to 5 years`, `2 weeks to 1 year`, `at least 2 weeks` or `at most 90 years`. A year always has 365 days.

A name is up to 48 of `a-z`, `0-9` and `-`, and starts with a letter. It belongs to the open draft unless an accepted story's name comes first, as in `founding/ada.birth`.

## Commands
| Command | What it does, and its reply or rows |
|-|-|
| `LOGIN token` | Has to be the first line. |
| `OPEN story`, `LEAVE` | Starts or resumes a draft, or sets it aside. Drafts are saved, and private. |
| `STATE sentence[; sentence...]` | Adds all of them or none, and replies with their numbers. |
| `RETRACT number`, `DISCARD` | Removes a statement, or the whole draft. |
| `SUBMIT` | Accepts the draft for good, if it still fits. |
| `WHEN event` | `earliest latest` |
| `DATES [story\|*]` | `event earliest latest`, for each event that the draft or a story declares or mentions, or for all. |
| `ORDER a b` | `certain` and one of `before`, `same-day` and `after`, or `uncertain` and those that are possible. Then the least and most days from a to b. |
| `ALIVE event` | `character certainly` or `character possibly` |
| `CONSTRAINS` | `story writer dates event` or `story writer gap event event`, with one example of what would narrow. |
| `STORIES`, `DRAFTS`, `SHOW [story]` | `story statements writer`, `story`, and `story#number sentence` |
| `FETCH cursor [1-1000]`, `CLOSE cursor` | Gets more rows, or gives up the rest. |
| `HELP`, `QUIT` | Lists the commands and sentences, or ends the connection. |

Questions are about the accepted stories together with your open draft, if there is one. An end with no limit is shown as `open`. A reply is one of these:
- `OK …`
- `ROWS n END` or `ROWS n MORE cursor`, and then n rows. A list sends its first 100 at once, and its cursor holds the rest as they were when you asked.
- `CONFLICT n`, and then n statements that can't all be true.
- `ERR word explanation`. The word is `syntax`, `login`, `no-draft`, `missing`, `taken`, `accepted`, `in-use`, `empty`, `full`, `busy` or `down`.

NOTES.md has the quotas and the finer rules.

## What's proved
The server reduces statements to limits of the form "b is at most n days after a". The first two points are about those limits.
- An order is called certain only if every assignment of days that meets the limits has that order.
- No possible day is outside an event's earliest and latest dates, and no possible distance is outside the gap between two events.
- A range of days between two events becomes limits that allow exactly that range.
- Given a character's gaps from a scene, the test behind ALIVE never leaves out someone who could be alive, and never says "certainly" of someone who might not be.

**Checked on every call,** by checks that are proved right: the solver's assignment meets every limit, and the limits that it blames can't all be met. If either check failed, the connection would end with no answer and nothing saved.

**Checked at every change,** before anything is saved: the accepted stories come with days that meet all of their limits, and no accepted story is altered.

**Only tested:**
- Against a model that tries every assignment in small worlds: that the limits are made from the right events, a refusal cites the statements behind its limits, both ends of a date range can be reached, every certain order is called certain, and ALIVE and CONSTRAINS are exact.
- With examples: reading sentences and dates, writing replies, cursors, and that drafts are private.
- With simulated races, crashes and disk faults: that two writers can't get contradictory stories accepted, and that what's confirmed is kept.

## Speed
In a full world of 50,000 statements, most commands take 10 to 100 ms. Two cases take longer. CONSTRAINS took 30 s for a draft of 1,000 statements among 2,500 tangled stories, while other writers carried on. And a draft of 1,000 statements that each move the whole world took 3 s a command, during which its STATE held up other writers' changes.

## The code
- **main, talk, protocol, session:** the listener, one connection, its requests, and carrying them out.
- **state, stories:** what's saved, and the rules for changing it.
- **names, calendar, statements, refusal:** the words that writers send and get back.
- **world:** turns stories into limits. **limits, network, gaps:** solve those.
- **queries, lifetimes, impact, cursors:** the answers.
- test/full_world.py and slow/many_stories.sh run the built server at full size.
