# routes
Chooses a chain of converters between two record formats, by tracking which of a particular record's fields survive each step. You declare what each converter does to the fields. Given a record's populated fields and their importance, the package returns the least damaging route and each field's fate, and can run the route through your own conversion function.

Add it to a Stet program with `stet add PATH/TO/THIS/FOLDER local/routes`.

```stet
import local/routes { Catalog, Coarsening, Converter, Field }

fn main() {
  catalog = Catalog.new([
    Converter { name: "quick export", from: "crm", to: "phone", keeps: ["email"], defaults: ["born"] },
    Converter { name: "write vCard", from: "crm", to: "vcard", requires: ["email"],
      renames: [("email", "EMAIL"), ("born", "BDAY")] },
    Converter { name: "read vCard", from: "vcard", to: "phone", renames: [("EMAIL", "email")],
      coarsens: [Coarsening { from: "BDAY", to: "year", percent_lost: 60 }] },
  ])

  route = catalog.find_route("crm", "phone", [
    Field { name: "email", is_essential: true },
    Field { name: "born", importance: 5 },
  ])

  for outcome in route.outcomes { Console.print("{outcome.field.name}: {outcome.fate}") }

  // The record can be of any type. Call your own converter for each step here.
  record: Text = "Ann"
  Console.print(route.run(record, (step, before) => "{before} > {step.name}"))
}
```
```
email: kept
born: coarsened to year, losing 60%
Ann > write vCard > read vCard
```
demo/main.stet is a longer example, in which three contacts take different routes.

## Declaring converters
A `Converter` has a unique `name`, the formats that it goes `from` and `to`, and any of these lists. **A field that it doesn't mention is lost.**

| List | Meaning |
|-|-|
| `requires` | These have to be populated in its input. A default or a coarsened value will do. |
| `keeps` | These arrive intact. |
| `renames` | These arrive intact, under a new name. |
| `coarsens` | These arrive with less detail, which costs `percent_lost` (1 to 99) of their worth. Several may be merged into one field. |
| `loses` | These don't arrive. |
| `defaults` | It fills these in when no input field does. If it overwrites a field, list that under `loses` too. |

`Catalog.new` fails with a `BadDeclaration` if two converters share a name, if a field has two fates, or if an intact field would share its place with another.

## Finding a route
`catalog.find_route(from, to, fields)` takes every field that the record has populated. A `Field` has an `importance`, which is 1 unless you say and may be 0, and it may be marked `is_essential`. An essential field is never lost, though it may be coarsened.

A route's **damage** is the sum of each field's importance times the percentage of it that's lost. That's 100 for a lost field. Coarsenings add up, to at most 99. The route with the least damage wins, and then the one with the fewest steps.

| A `Route` has | Which is |
|-|-|
| `steps` | The converters, in order |
| `outcomes` | Each field and its fate: `:kept`, `:renamed(name)`, `:coarsened(name, percent)` or `:lost(index of the step)` |
| `fate(name)` | One field's fate, by its original name |
| `defaulted` | The fields of the result that only hold a default |
| `damage` | The sum above |
| `run(record, convert)` | Calls `convert(step, record)` for each step. If that fails, it stops and passes your failure on |

With no route, it fails with a `NoRoute` that says why: `:duplicate_field(name)`, `:unknown_format(name)`, `:not_connected`, `:requirements_unmet`, `:essential_lost(name)` or `:essentials_conflict`.

The package never looks inside a record, so it trusts your converters to do what they declare.

## Speed
The search is exact, and has no limit. On the random catalogs in test/large_catalogs.stet, it takes under a millisecond with 100 converters and 30 fields, and up to a second with 600 converters, 100 fields and a route of 19 steps.

The problem is NP-hard, so some catalogs take exponential time. The bad case is a long run of stages that each force a choice of which field to lose: 15 such stages take 0.1 s, and 20 take a minute. If strangers can declare converters, search inside `tasks.isolated` with a CPU limit.

## What's proved
These are proved of every `Route` that you can get:
- Each fate is what the declarations say. A field only counts as kept, renamed or coarsened if every step hands on its own value, so a default never brings one back.
- It leads from your format to the one that you asked for, uses only the catalog's converters, and reports on exactly your fields.
- No essential field is lost, and each step's requirements are met.

The search itself isn't proved. That its steps join up, meet their requirements and keep the essential fields is checked on every call, by proved code, and a chain that failed would be a panic.

It's also proved that no converter in a `Catalog` gives a field two fates.

## What's only tested
- The route has the least damage and then the fewest steps, a refusal means that there's no route, and its reason, `damage` and `defaulted` are right. These are compared with a model that tries every chain, on over 1,500 small random catalogs.
- `run` calls your function once for each step, in order, until one fails.
- `fate(name)`, and the rest of what `Catalog.new` accepts and refuses.
