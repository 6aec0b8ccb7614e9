# routes
Chooses a chain of converters between two record formats, by tracking which of a particular record's fields survive each step. You declare what each converter does to the fields. Given a record's populated fields and their importance, the package returns the least damaging route and each field's fate, and can run the route through your own conversion function.

Add it to a Stet program with `stet add PATH/TO/THIS/FOLDER local/routes`.

```stet
import local/routes { Catalog, Coarsening, Converter, Field }

fn main() {
  catalog = Catalog.new([
    Converter { name: "quick export", from: "crm", to: "phone", keeps: ["email"], defaults: ["born"] },
    Converter { name: "write vCard", from: "crm", to: "vcard", requires: ["email"],
      renames: [("email", "EMAIL"), ("born", "BDAY")] },
    Converter { name: "read vCard", from: "vcard", to: "phone", renames: [("EMAIL", "email")],
      coarsens: [Coarsening { from: "BDAY", to: "year", percent_lost: 60 }] },
  ])

  route = catalog.find_route("crm", "phone", [
    Field { name: "email", is_essential: true },
    Field { name: "born", importance: 5 },
  ])

  for outcome in route.outcomes { Console.print("{outcome.field.name}: {outcome.fate}") }

  // The record can be of any type. Call your own converter for each step here.
  record: Text = "Ann"
  Console.print(route.run(record, (step, before) => "{before} > {step.name}"))
}
```
```
email: kept
born: coarsened to year, losing 60%
Ann > write vCard > read vCard
```
demo/main.stet is a longer example, in which three contacts take different routes.

## Declaring converters
A `Converter` has a unique `name`, the formats that it goes `from` and `to`, and any of these lists. **A field that it doesn't mention is lost.**

| List | Meaning |
|-|-|
| `requires` | These have to be populated in its input. A default or a coarsened value will do. |
| `keeps` | These arrive intact. |
| `renames` | These arrive intact, under a new name. |
| `coarsens` | These arrive with less detail, which costs `percent_lost` (1 to 99) of their worth. Several may be merged into one field. |
| `loses` | These don't arrive. |
| `defaults` | It fills these in when no input field does. If it overwrites a field, list that under `loses` too. |

`Catalog.new` fails with a `BadDeclaration` if two converters share a name, if a field has two fates, or if an intact field would share its place with another.

## Finding a route
`catalog.find_route(from, to, fields)` takes every field that the record has populated. A `Field` has an `importance`, which is 1 unless you say and may be 0, and it may be marked `is_essential`. An essential field is never lost, but it may be coarsened, and only its importance counts against that. So give it a high one too.

A route's **damage** is the sum of each field's importance times the percentage of it that's lost. That's 100 for a lost field. Coarsenings add up, to at most 99. The route with the least damage wins, and then the one with the fewest steps.

| A `Route` has | Which is |
|-|-|
| `steps` | The converters, in order |
| `outcomes` | Each field and its fate: `:kept`, `:renamed(name)`, `:coarsened(name, percent)` or `:lost(index of the step)` |
| `fate(name)` | One field's fate, by its original name |
| `defaulted` | The fields of the result that only hold a default |
| `damage` | The sum above |
| `run(record, convert)` | Calls `convert(step, record)` for each step. If that fails, it stops and passes your failure on |

A record may have up to 1,000,000 fields (`max_fields`).

With no route, it fails with a `NoRoute` that says why: `:too_many_fields`, `:duplicate_field(name)`, `:unknown_format(name)`, `:not_connected`, `:requirements_unmet`, `:essential_lost(name)` or `:essentials_conflict`.

The package never looks inside a record, so it trusts your converters to do what they declare.

## Speed
The search is exact, and has no limit. On the random catalogs in test/large_catalogs.stet, it takes under a millisecond with 100 converters and 30 fields, and half a second with 600 converters, 100 fields and a route of 19 steps. Luck matters at that size: twelve such catalogs took from 0.1 s to 6 s, and up to 400 MB.

Where there's little to choose, the time grows in step with the record, and 80,000 fields take half a second. It grows with the square of the number of converters that lead into the target: 2,000 of them, each from its own format, take over a second and 240 MB.

The problem is NP-hard, and some small catalogs take exponential time. These are the known kinds:

| A catalog with | Takes |
|-|-|
| A run of stages that each force a choice of which field to lose | 0.05 s for 15 stages, and 25 s for 20 |
| A converter that requires many defaults, which each take a step of their own, in any order | 1 s for 12 defaults, and 25 s for 14 |
| A run of stages that each offer two ways of several steps, where the worse way is declared first and starts as well as the better | 0.4 s for 12 stages, and 9 s for 14 |

If strangers can declare converters, search inside `tasks.isolated` with a CPU limit.

## What's proved
These hold for every catalog and record, whatever their sizes, importances and percentages. A chain is *allowed* if it's made of the catalog's converters, leads from your format to the one that you asked for, meets each step's requirements and loses no essential field.

**The choice of route** (`find_route` in routes.stet)
- The route is allowed, and reports on exactly your fields.
- No allowed chain does less damage, and none that does the same damage is shorter.
- You're refused only if no chain is allowed, or your record has too many fields or lists one twice. The reason that's given is true, and it's the first in the list above that applies.

**What a route says** (`Route` in chains.stet)
- Each fate is what the declarations say. A field only counts as kept, renamed or coarsened if every step hands on its own value, so a default never brings one back.
- `damage` is the sum that's described above. Neither it nor the search's estimates of it can overflow.
- `defaulted` lists, once each, just the fields of the result that are populated and hold nothing from your record.
- `fate(name)` is the fate of the field with exactly that name, and none if there's no such field.

**Running it** (proved.stet)
- `run` calls your function once for each step, in order, with what the call before returned. It stops at the first failure, and gives you that or else the last result. This is proved for a record that's an `Int`, with a function that may return anything or fail at any step. Other types run the same code.

**Declarations** (`Catalog.new` in routes.stet)
- They're accepted if, and only if, no two converters share a name, no field has two fates and no intact field shares its place.
- A `BadDeclaration` names a converter, and a field, that do have that problem.

### Where the proofs stop
- They're about calls that return or fail. It isn't proved that the search ends, or that it never panics. An index or a sum that the compiler can't show to be safe is checked at run time.
- They take the declarations on trust. Nothing checks that your converters do what they declare.
- They don't say which `BadDeclaration` you get if there are several problems.

## What's only tested
- The search ends without a panic, even among cycles. It's compared with a model that tries every chain, on 1,500 small random catalogs with cycles, and on 400 without that have up to 74 fields, any importance and any coarsening. The model also checks the proofs' definitions, since it shares nothing with them.
- How ties in both damage and length are settled.
- That the time grows in step with the record, and that a converter which is plainly worse than another between the same formats doesn't hold the search up.
- The wording of each refusal, bad declaration and fate.

A script prints the timings for its random catalogs, but doesn't fail if they grow. The other figures under Speed were measured by hand.
