# Notes

## Rules that must always hold
1. No route loses a field that I marked essential, or takes a field over its ceiling, whatever its importance. A lost field is over every ceiling. A ceiling only rules routes out, and changes no route's damage.
2. No route uses a converter whose required fields aren't populated when its turn comes.
3. A route lists a place for a field exactly when the declarations hand that field's own value there, step by step. The field's fate and damage are those of the value that has lost least, since values never add up. It's lost only when its last value is dropped. A default never brings it back or earns it a place, even by being copied.
4. Under any limit on work, no route that rules 1 and 2 allow does less damage to my record than the one I get, and none that does the same damage is shorter.
5. Under any limit on work, I'm told that there's no route only when those rules allow none, or my record has too many fields or a duplicate. The reason is true, and the first that applies. Giving up is a different failure.
6. A route leads from my format to the one I asked for, and running it calls my function once for each step, in order, until one fails.
7. With the limit lifted, a call never gives up.
8. The same question with the same limit always gets the same answer, even if routes tie, and raising the limit never changes an answer other than giving up.
9. Weighty fields, essential fields or ceilings that exclude each other don't make the search try every way of harming the lesser fields, even if those are essential or have ceilings. That holds with copies too, in a web of formats as in a row of stages, and in whatever order I list the fields and declare the converters. It has to cover 9 separate pairs, or 100 fields in one conflict, and beyond that a call may give up. It may also give up within the limits that README.md gives for pairs that are barely weightier than the rest, for a web with a quick export of the weighty fields, and for a web whose converters require the lesser ones.
10. The limit on work bounds a call's memory, however long the names are.

## Other rules
- A route may pass through a format more than once, as when a detour picks up a default that a later step requires. A converter may lead from a format to itself.
- A format has a route to itself even if no converter knows that format.
- If routes tie in both damage and length, the order of the converters may decide, and how many places they give a field doesn't. Of two converters whose declarations differ only in name, the first is used.
- Places are ordered by their percentages as reported, so all that have reached 99 count as equal.
- A copy doesn't excuse two other fates: keeping and renaming a field is refused even if a copy repeats one of the two.
- A converter can't accept either of two names for one intact field. That has to be declared as two converters, or as a merge that coarsens both.
- Names are compared exactly, so case, spaces and the way that an accent is encoded all matter.
- Repeating the same rule within a converter is accepted.
- If several fields are listed twice, the refusal names the one whose repeat comes first.
- If several essential fields can't get through, the refusal names the first one given.
- Ceilings are only blamed if there would be a route without them. So an essential field that can't get through is reported as that, even if it has a ceiling.
- If several fields are over their ceilings on every route, the refusal names the first one given. "Every route" includes those that lose an essential field, so a ceiling that can only be met by losing one is a conflict.
- Only the bytes of a name after its first 64 are charged for their memory. So a record or a route with very long names may need a higher limit than the same one with short names.
