# Notes

## Open questions
- **Who accepts a story?** The spec names no editor. A writer submits their own draft, and the server accepts it if it fits, even when it constrains someone else's story.
- **Can an accepted story be withdrawn?** The spec doesn't say, and later stories may rest on it, so it can't.
- **How long is a year?** With leap days, "three years" is no fixed number of days. The invented calendar has none, so every year has 365.
- **When does a draft constrain a story?** Here, when it rules out some way of dating the events that the story declares or mentions. A new link between two stories that leaves each of them, taken alone, as free as it was constrains neither.

## Rules that must always hold
1. The accepted stories never contradict each other: some assignment of whole days satisfies every statement.
2. When I'm refused for a contradiction, the statements that are cited really can't all be true.
3. An order of events is called certain only when the reverse is impossible.
4. The dates that I'm given leave out no possible day, and offer no impossible one.
5. The lists of who could be alive, and of whose stories I'd constrain, miss nobody and name nobody wrongly.
6. What the server has confirmed is never lost, and an accepted story never changes.
7. Nobody else can read, change or submit my draft.
