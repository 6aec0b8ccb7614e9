# Notes

## Open questions about the spec
- **May an essential field be coarsened?** The spec only forbids losing one, and lists coarsening apart from losing. So it may, and its importance counts against that route like any other field's.
- **Does a default meet a requirement?** Yes, and so does a coarsened value, since the converter finds the field populated. The default still never counts as the record's own value.
- **How bad is a coarsening?** The spec gives no measure, so each one declares the percentage of the field's worth that it costs. A field's percentages add up along a route, and stop at 99, so a coarsened field always beats a lost one.
- **What happens to a field that a converter doesn't mention?** It's lost, since assuming that it survives could lose an essential field unnoticed.

## Rules that must always hold
1. No route loses a field that I marked essential.
2. No route uses a converter whose required fields aren't populated when its turn comes.
3. A field's reported fate is what the declarations say happens to it. Once it's lost it stays lost, whatever default a later step supplies.
4. No allowed route does less damage to my record than the one I get, and none that does the same damage is shorter.
5. I'm told that there's no route only when there is none.
6. A route leads from my format to the one I asked for, and running it calls my function once for each step, in order, until one fails.
