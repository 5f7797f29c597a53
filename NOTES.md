# Notes

## Open questions
- **Which phone system?** The spec names none. The worker reads events and writes orders as lines of JSON, and an adapter for the real switch has to translate them.
- **May somebody wait for their old adviser?** Not today. The preference only chooses among advisers who are free, so that it can't cost anybody a turn. On a line that's always full it seldom has a choice.
- **When may we give up on a callback?** Never, today. It's tried a few times each day and reported as owed, until it's put through or canceled.
- **Are agreed hours the same every day?** Today they are, in the worker's time zone. A callback that's left over is tried in those hours on the next day that an adviser is there.

## Rules that must always hold
1. Choosing a callback never costs me my place in line.
2. Nobody rings me, my relative or my captioner outside the hours that each of us agreed to.
3. Nobody rings any of us unless an adviser is set aside for my call, and for nobody else's.
4. If I call again I still have one request, with my earlier place.
5. I'm not put through until everyone I need is on the line.
6. A callback that I was promised is owed until I've been helped or I cancel, even past closing or a crash.
