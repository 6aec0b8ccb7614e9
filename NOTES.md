# Notes

## Open questions about the spec
- Does rule 9 have to cover every web? I took it to cover those of rule 15, since the owner allows that webs which were too hard before may still give up. Two such kinds do fall under its words. In one, a quick export keeps the weighty fields, which exclude each other on every other route. In the other, the converters require many of the lesser fields. README.md lists both.
- How quick is "at once" in rule 15? I took it to mean within a tenth of the default limit, which is about a third of a second. A web that needed more than an eighth of the default at that commit may give up now.

## Rules that must always hold
1. No route loses a field that I marked essential.
2. No route uses a converter whose required fields aren't populated when its turn comes.
3. A field's reported fate is what the declarations say happens to its best value. It's lost only when its last value is dropped, and then it stays lost, whatever default a later step supplies.
4. Under any limit on work, no allowed route does less damage to my record than the one I get, and none that does the same damage is shorter.
5. Under any limit on work, I'm told that there's no route only when there is none, or my record has too many fields or a duplicate. The reason is true, and the first that applies. Giving up is a different failure.
6. A route leads from my format to the one I asked for, and running it calls my function once for each step, in order, until one fails.
7. With the limit lifted, a call never gives up.
8. The same question with the same limit always gets the same answer, and raising the limit never changes an answer other than giving up.
9. Weighty fields, essential fields or ceilings that exclude each other don't make the search try every way of harming the lesser fields, even if those are essential or have ceilings. That holds in a web of formats as in a row of stages, in whatever order I list the fields and declare the converters. It has to cover 9 separate pairs, or 100 fields in one conflict, and beyond that a call may give up.
10. A route lists a place for a field exactly when the declarations hand that field's own value there, step by step. A default never earns a field a place, even by being copied.
11. A field's values never add up. Its damage is that of the one that has lost least, and rules 1 to 9 hold with copies too.
12. No route takes a field over its ceiling, whatever its importance. A lost field is over every ceiling. In rules 4 and 5, a route that does so isn't allowed.
13. A ceiling only rules routes out, and changes no route's damage. A record with no ceilings pays nothing for them.
14. The limit on work bounds a call's memory, however long the names are.
15. A question on a web that the search answered at once at commit 6c9faac, before it had forecasts, is answered within the default limit.

## Other rules
- A route may pass through a format more than once, as when a detour picks up a default that a later step requires. A converter may lead from a format to itself.
- From a format to itself the route has no steps, even if no converter knows that format.
- If routes tie in both damage and length, the same question always gets the same one. Of two converters whose declarations differ only in name, the first is used.
- How many places a route gives a field doesn't decide a tie either way, so a tie may go to the route with more copies or with fewer.
- Places are ordered by their percentages as reported, so all that have reached 99 count as equal.
- A copy doesn't excuse two other fates: keeping and renaming a field is refused even if a copy repeats one of the two.
- A converter can't accept either of two names for one intact field. That has to be declared as two converters, or as a merge that coarsens both.
- Names are compared exactly, so case and spaces matter.
- Repeating the same rule within a converter is accepted.
- If several essential fields can't get through, the refusal names the first one given.
- Ceilings are only blamed if there would be a route without them. So an essential field that can't get through is reported as that, even if it has a ceiling.
- If several fields are over their ceilings on every route, the refusal names the first one given. "Every route" includes those that lose an essential field, so a ceiling that can only be met by losing one is a conflict.
- Only the bytes of a name after its first 64 are charged for their memory. So a record or a route with very long names may need a higher limit than the same one with short names.
