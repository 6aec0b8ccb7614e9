# routes
This Stet package chooses a chain of converters between two record formats. It's for a product that has many formats and converters between only some of them, where the shortest chain may drop something that matters.

You declare what each converter does to the fields, and say which fields a particular record has and how important they are. The package finds the route that does the least damage to that record, and tells you what becomes of each field. It can then run the route, by calling your own conversion function for each step.

## A first route
Add the package to a Stet program with `stet add PATH/TO/THIS/FOLDER local/routes`. This program makes a catalog of three converters, finds a route for a contact and runs it.

```stet
import local/routes { Catalog, Coarsening, Converter, Field }

fn main() {
  catalog = Catalog.new([
    Converter { name: "quick export", from: "crm", to: "phone", keeps: ["email"], defaults: ["born"] },
    Converter { name: "write vCard", from: "crm", to: "vcard", requires: ["email"],
      renames: [("email", "EMAIL"), ("born", "BDAY")] },
    Converter { name: "read vCard", from: "vcard", to: "phone", renames: [("EMAIL", "email")],
      coarsens: [Coarsening { from: "BDAY", to: "year", percent_lost: 60 }] },
  ])

  route = catalog.find_route("crm", "phone", [
    Field { name: "email", is_essential: true },
    Field { name: "born", importance: 5 },
  ])

  for outcome in route.outcomes { Console.print("{outcome.field.name}: {outcome.fate}") }

  // The record can be of any type. Call your own converter for each step here.
  record: Text = "Ann"
  Console.print(route.run(record, (step, before) => "{before} > {step.name}"))
}
```
```
email: kept
born: coarsened to year, losing 60%
Ann > write vCard > read vCard
```
The quick export is shorter, but it would lose the date of birth, so the route goes by way of a vCard. You can make one catalog and ask it about any number of records. demo/main.stet is a longer example, in which three contacts take different routes.

## Declaring converters
A `Converter` has a unique `name`, the formats that it goes `from` and `to`, and any of these lists. **A field that it doesn't mention is lost.**

| List | Meaning |
|-|-|
| `requires` | These have to be populated in its input. A default, a copy or a coarsened value will do. |
| `keeps` | These arrive intact. |
| `renames` | These arrive intact, under a new name. |
| `coarsens` | These arrive with less detail, which costs `percent_lost` (1 to 99) of their worth. Several may be merged into one field. |
| `copies` | These arrive under a further name, which costs that copy `percent_lost` (0, unless you say, to 99). See Copies and splits. |
| `loses` | These don't arrive. |
| `defaults` | It fills these in when no input field does. If it overwrites a field, list that under `loses` too. |

`Catalog.new` fails with a `BadDeclaration` if two converters share a name, if a field has two fates, or if an intact field would share its place with another. A copy isn't a second fate, unless the field is listed under `loses`, or is sent to one name with two different percentages.

### Copies and splits
A copy arrives in addition to whatever else the converter does with that field, and a field may have any number. A field that's copied, and not otherwise mentioned, arrives only as its copies, which is a split.

```stet
import local/routes { Catalog, Converter, Copying, Field }

fn main() {
  catalog = Catalog.new([
    // A copy: the name goes to FN, and less exactly to N as well.
    Converter { name: "write vCard", from: "crm", to: "vcard", renames: [("name", "FN")],
      copies: [Copying { from: "name", to: "N", percent_lost: 10 }] },
    // A split: the name only arrives as its two halves.
    Converter { name: "write CSV", from: "crm", to: "csv", copies: [
      Copying { from: "name", to: "first", percent_lost: 50 },
      Copying { from: "name", to: "last", percent_lost: 50 },
    ] },
  ])

  for format in ["vcard", "csv"] {
    route = catalog.find_route("crm", format, [Field { name: "name" }])
    Console.print("{format}: {route.outcomes[0].fate}, damage {route.damage}")
    for place in route.places[0] { Console.print("  in {place.name}, losing {place.percent_lost}%") }
  }
}
```
```
vcard: renamed to FN, damage 0
  in FN, losing 0%
  in N, losing 10%
csv: coarsened to first, losing 50%, damage 50
  in first, losing 50%
  in last, losing 50%
```
From there on each value goes its own way, by the name that it then has. **Values never add up.** A field is worth what its best value is, so two halves count as one half, even if they're merged again. It's only lost when its last value is dropped. A copy is populated only if its source is, and a copy of a default is still only a default.

## Finding a route
`catalog.find_route(from, to, fields)` takes every field that the record has populated. A `Field` has an `importance`, which is 1 unless you say and may be 0, and it may be marked `is_essential`. An essential field is never lost, but it may be coarsened. To limit that, give it a `ceiling`, which is the greatest percentage of it, from 0 to 99, that a route may lose.

```stet
import local/routes { Catalog, Coarsening, Converter, Field }

fn main() {
  catalog = Catalog.new([
    Converter { name: "summary", from: "ledger", to: "report", keeps: ["memo"],
      coarsens: [Coarsening { from: "amount", to: "amount", percent_lost: 90 }] },
    Converter { name: "figures", from: "ledger", to: "report", keeps: ["amount"] },
  ])

  // Without its ceiling, the amount would be coarsened by 90% to save the memo.
  route = catalog.find_route("ledger", "report", [
    Field { name: "amount", is_essential: true, ceiling: 5 },
    Field { name: "memo" },
  ])

  for outcome in route.outcomes { Console.print("{outcome.field.name}: {outcome.fate}") }
}
```
```
amount: kept
memo: lost at step 1
```
Any field may have a ceiling. It applies to the percentage in the field's fate, so the field's other places may be coarser. Losing exactly the ceiling is fine, and a ceiling of 0 means that the field arrives intact, under any name. A lost field is over every ceiling, so a field that has one has to get through, even if it isn't essential and has no importance. A ceiling only rules routes out, and doesn't change their damage.

A route's **damage** is the sum of each field's importance times the percentage that its best value has lost. That's 100 for a lost field. Percentages add up along a value's way, to at most 99. Of the routes that are allowed, the one with the least damage wins, and then the one with the fewest steps.

### What a route tells you
- `steps` lists the converters, in order, and `damage` is the sum above.
- `outcomes` lists each field with its fate, which is `:kept`, `:renamed(name)`, `:coarsened(name, percent)` or `:lost(index of the step)`. A field's fate is that of its first place.
- `places` has a list for the outcome at each index. The list has a `Place` for every `name` in the result that holds something of that field, with the least `percent_lost` by which it gets there. The least lost is first. Among equals the field's original name is, and the rest are in the order of their bytes. A lost field's list is empty.
- `fate(name)` and `places_of(name)` look up one field by its original name.
- `defaulted` lists the fields of the result that only hold a default.

### When there's no route
`find_route` fails with a `NoRoute`, which gives the first of these reasons that applies.

| Reason | Meaning |
|-|-|
| `:too_many_fields` | The record has more than 1,000,000 fields (`max_fields`). |
| `:duplicate_field(name)` | The record lists this field twice. |
| `:unknown_format(name)` | No converter reads or writes this format. |
| `:not_connected` | No chain of converters joins the two formats. |
| `:requirements_unmet` | Every chain requires a field that the record won't have. |
| `:essential_lost(name)` | Every chain that the record can take loses this essential field. |
| `:essentials_conflict` | Each essential field can get through, but no one chain keeps them all. |
| `:over_ceiling(name)` | Every chain that the record can take loses more of this field than its ceiling. |
| `:ceilings_conflict` | Each ceiling can be met, but not all of them on a route that keeps the essential fields. |

It may also fail with `:gave_up`, which doesn't mean that there's no route (see When a call gives up).

## Running a route
`route.run(record, convert)` calls `convert(step, record)` for each step, in order, and passes each call what the one before it returned. It returns the last result. If a call fails, it stops there and passes your failure on.

The record can be of any type. The package never looks inside it, so it trusts your converters to do what they declare.

## When a call gives up
The search is exact, and some small catalogs would take it hours. So each call has a limit on its work, which includes following copies, listing places, keeping long names and finding out why there's no route. If that runs out, the call fails with `:gave_up`, and a route may still exist. It never settles for a route that may not be the best.

Work is counted, not timed, so asking again in the same way won't help. You can do one of these instead:
- Raise the limit, if you can spare the time and the memory. The default is 4,000,000,000 units, and passing `work_limit: :at_most(2 * routes.default_work_limit)` to `find_route` doubles it. A higher limit can only turn `:gave_up` into an answer. You can also lower it, as far as 0, to give up sooner.
- Lift the limit, by passing `work_limit: :unlimited`.
- Give the lesser fields an importance of 0 and no ceiling, so that the search doesn't weigh them.
- Make a catalog of fewer converters, or find a route to a format on the way and another from there. The result may then not be the best overall.

Whatever the limit, you're told of too many fields, a duplicate field, an unknown format or unconnected formats, and a format's route to itself has no steps. Those take one pass over the record and the catalog, which isn't counted, and a route with no steps holds a few copies of your fields' names.

## Limits
These figures are for an optimized build. An ordinary question, with 100 converters and 30 fields, takes under a millisecond.

### Which questions may give up
A question is hard when there are very many ways through and none is plainly better than another. These are the known kinds, and there may be others. A catalog that mixes several kinds may give up at smaller sizes.

| A catalog with | The default is enough for | With no limit, it takes |
|-|-|-|
| A run of stages that each force a choice of which field to lose | 18 stages | 0.05 s for 15 stages, and 20 s for 20 |
| A converter that requires many defaults, which each take a step of their own, in any order | 12 defaults | 0.2 s for 12 defaults, and 4 s for 14 |
| Many fields that each have to be renamed by a step of their own, in any order | 12 fields | 0.15 s for 12 fields, and 3 s for 14 |
| Many separate pairs of weighty fields that exclude each other, after a run of detours | 9 pairs | Up to 0.04 s for 6 pairs, and up to 22 s for 11 |

**Fields that exclude each other** aren't usually a problem, whether that's by their weight, by being essential or by their ceilings. After 30 stages that each offer a detour to save a small field, such a conflict takes a few milliseconds, in whatever order things are listed. On such a catalog, the default is enough for a record of 30,000 fields, or for a single choice of which of 100 weighty fields to lose.

The default isn't always enough for 9 pairs that are barely weightier than the rest. After 30 detours for fields of importance 1, pairs of importance 1 or 2 gave up in all seven shuffled orders that were tried. At importance 3, or with 8 pairs, all were answered.

**A large catalog** in which most converters harm a few fields may give up. One with 600 converters, 100 fields and a route of 19 steps takes half a second, but luck matters at that size. Twelve such catalogs took from 0.1 s to 6 s, and up to 400 MB, and the slowest need more than the default.

**A web** is a catalog in which each format has a few converters to others, so that there are cycles everywhere. With 30 formats, 120 converters and 60 fields, of which four are weighty, a question usually takes a millisecond or two, and the slowest of 174 took about 0.2 s. Of 10,000 random webs, with 12 to 90 formats and 15 to 200 fields, half took about a millisecond or less, 95% took under 0.15 s, and 2% gave up. A web may give up in these cases:
- Its converters require some of the lesser fields, so that it matters which of those are left. That's true even if the answer is a refusal.
- Its best route is long, or is only a little better than very many others.
- One converter, such as a quick export, keeps all the weighty fields but few of the rest, while on every other route they exclude each other.

**Very many copies** may give up too. The default is enough for a few million places in all, though not for a copy of every field of the largest record.

### Time and memory
- A unit of work is roughly a nanosecond. A call that uses up the default usually takes 0.5 to 6 s and less than 600 MB. A web is at the slow end of that, and now and then takes 7 s. Both time and memory fall roughly in step with the limit.
- Some unusual questions take more within the default. A very wide record on a long route can take about 1 GB, and so can copies, and long names however long they are. A route of thousands of steps with large converters can take about 3 GB. A wide catalog with tens of thousands of converters into the target can take 4 GB and 10 s.
- Where there's little to choose, the time grows in step with the record, and 80,000 fields take half a second. A record of 1,000,000 fields, kept by five converters in a row, took 6 to 8 s and 1.9 GB, counting the catalog and the record.
- The time grows with the square of the number of converters that lead into the target. With 10 fields, 4,000 of them, each from its own format, take about a second and 200 MB.
- `fate(name)` and `places_of(name)` scan the record. Calling `fate` for each of 80,000 fields took 10 s, which you can avoid by reading `outcomes`.

## What's proved
These hold for every catalog and record, and under any limit on work. A chain of converters is *allowed* if it's made of the catalog's converters, leads from your format to the one that you asked for, meets each step's requirements, loses no essential field and takes no field over its ceiling.

**The choice of route** (`find_route` in routes.stet)
- The route that you get is an allowed chain, and reports on exactly your fields.
- No allowed chain does less damage, and none that does the same damage is shorter.
- Unless the call gives up, you're refused only if no chain is allowed, or your record has too many fields or lists one twice.
- The reason for a refusal is true. If several apply, you get the one that's listed first under When there's no route.
- A call never gives up if its limit is lifted. Nor does it if the record has too many fields or a duplicate, or the formats are unknown, unconnected or the same.

**What a route says** (`Route` in chains.stet)
- A field's places are exactly the names that its own value reaches, going by the declarations. A default never earns it a place, even by being copied.
- Each place is listed once, with the least that's lost on the way there. The least lost comes first, and among equals the field's original name, and then the rest in the order of their bytes.
- A field's fate is that of its first place. If it has none, it's lost, at the step that drops its last value.
- A field that has a ceiling isn't lost, and the percentage in its fate is no more than that ceiling.
- `damage` is the sum of each field's importance times the percentage that it has lost. Neither it nor the search's estimates of it can overflow.
- `defaulted` lists, once each, just the fields of the result that are populated and hold nothing from your record.
- `fate(name)` is the fate of the field with exactly that name, and `places_of(name)` is its places. Each is none if there's no such field.

**Running it** (proved.stet)
- `run` calls your function once for each step, in order, with what the call before returned. It stops at the first failure, and gives you that or else the last result. This is proved for a record that's an `Int`, with a function that may return anything or fail at any step. Other types run the same code.

**Declarations** (`Catalog.new` in routes.stet)
- They're accepted if, and only if, no two converters share a name, no field has two fates and no intact field shares its place.
- A `BadDeclaration` names a converter, and a field, that do have that problem.

### Where the proofs stop
- They're about calls that return or fail. It isn't proved that the search ends, or that it never panics. An index or a sum that the compiler can't show to be safe is checked at run time.
- They don't say how much work a call does. So it isn't proved that a call with a limit, even the default, answers an easy question instead of giving up, or that it gives up in good time.
- They take the declarations on trust. Nothing checks that your converters do what they declare.
- They don't say which `BadDeclaration` you get if there are several problems.

## What's only tested
- The search ends without a panic, even among cycles. Its answers are compared with those of a model that tries every chain, on about 4,300 fixed random questions and on further generated ones. They include cycles, copies, ceilings and records of up to 74 fields, though those with both cycles and copies have at most two fields. Some hundreds are also put behind a hard conflict or a web. The model also checks the proofs' definitions, since it shares nothing with them.
- A call gives up below some limit, and from there on gives the answer that it does with none. Twelve questions are held to the exact work that they need today.
- With the default limit, 29 hard questions each end within 10 s and about 1 GB, and smaller ones of most of those kinds are answered. Three webs that are too hard each end within 1 GB and 10 s, or on a slow machine within three times what a hard row of stages takes.
- Following copies and listing places count as work, and a route costs at least four units for each byte of its names.
- Fields that exclude each other don't make the search try every way of harming the lesser ones. Random questions of about 30 stages, with up to four such fields, get their best route or their refusal within a tenth of the default limit. So do some fixed webs of 30 and 60 formats, in several orders. Another 174 questions on six webs are answered within the default, and 683 random webs within a quarter of it.
- Ties in both damage and length are settled in the same way each time.
- The time grows in step with the record, and a converter that's plainly worse than another between the same formats doesn't hold the search up.
- Each refusal, bad declaration and fate has the wording that's intended.

test/large_catalogs.stet prints the timings for its random catalogs, but doesn't fail if they grow. The other figures for time and memory were measured by hand.

## Working on the package
routes.stet has what callers use, and the top of search/search.stet explains how the search fits together. NOTES.md lists the rules that a change has to keep. Check a change with `stet prove --thorough` and then `stet test --thorough --scripts`.
