# Notes

## Open questions about the spec
- **May an essential field be coarsened?** The spec only forbids losing one, and lists coarsening apart from losing. So it may, and its importance counts against that route like any other field's. With the default importances, a route will take 99% from an essential field to save an ordinary one. The alternative is to spare essential fields before weighing any others.
- **Does a default meet a requirement?** Yes, and so does a coarsened value, since the converter finds the field populated. The default still never counts as the record's own value.
- **How bad is a coarsening?** The spec gives no measure, so each one declares the percentage of the field's worth that it costs. A field's percentages add up along a route, and stop at 99, so a coarsened field always beats a lost one.
- **What happens to a field that a converter doesn't mention?** It's lost, since assuming that it survives could lose an essential field unnoticed.
- **Should the search give up?** The spec asks for the least damaging route, so it never does, and some catalogs of only 15 converters take half a minute (see Speed in README.md). The alternative is a budget, with a new kind of refusal or a route that may not be the best.
- **May a converter accept either of two names for one field?** Not intact, since a record that has both would lose one unnoticed. It has to be declared as two converters, or as a merge that coarsens both. The alternative is a rule for which name wins.

## Rules that must always hold
1. No route loses a field that I marked essential.
2. No route uses a converter whose required fields aren't populated when its turn comes.
3. A field's reported fate is what the declarations say happens to it. Once it's lost it stays lost, whatever default a later step supplies.
4. No allowed route does less damage to my record than the one I get, and none that does the same damage is shorter.
5. I'm told that there's no route only when there is none.
6. A route leads from my format to the one I asked for, and running it calls my function once for each step, in order, until one fails.

## Other rules
- A route may pass through a format more than once, as when a detour picks up a default that a later step requires. A converter may lead from a format to itself.
- From a format to itself the route has no steps, even if no converter knows that format.
- If routes tie in both damage and length, the same question always gets the same one. Of two converters whose declarations differ only in name, the first is used.
- A field goes to only one place. If a converter also derives a second field from it, that can only be declared as a default.
- Names are compared exactly, so case and spaces matter.
- Repeating the same rule within a converter is accepted.
- If several essential fields can't get through, the refusal names the first one given.
