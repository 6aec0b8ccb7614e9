// Moves contacts from a CRM to a phone. The direct export drops a contact's notes, so one that has
// notes goes by way of vCard.

import routes { Catalog, Coarsening, Converter, Field }

type Contact = Map<Text, Text>

fn contact_converters() -> List<Converter> {
  [
    Converter {
      name: "quick export",
      from: "crm",
      to: "phone",
      keeps: ["name", "email"],
      loses: ["notes", "birthday"],
      defaults: ["notes"],
    },
    Converter {
      name: "write vCard",
      from: "crm",
      to: "vcard",
      requires: ["name"],
      renames: [("name", "FN"), ("email", "EMAIL"), ("notes", "NOTE"), ("birthday", "BDAY")],
    },
    Converter {
      name: "read vCard",
      from: "vcard",
      to: "phone",
      renames: [("FN", "name"), ("EMAIL", "email"), ("NOTE", "notes")],
      coarsens: [Coarsening { from: "BDAY", to: "birth_year", percent_lost: 60 }],
    },
  ]
}

// A real product would call its own converter for each `step.name`. These are simple enough to be
// run from their declarations.
fn convert(step: Converter, take contact: Contact) -> Contact {
  var converted = Contact()
  for (from, to) in step.keeps.map(name => (name, name)) + step.renames {
    if contact.get(from) is some(value) { converted[to] = value }
  }

  for coarsening in step.coarsens {
    if contact.get(coarsening.from) is some(date) { converted[coarsening.to] = date.cut('-').0 }
  }

  for name in step.defaults { _ = converted.get_or_insert(name, "(none)") }
  converted
}

fn weigh(name: Str) -> Field {
  match name {
    "email" => Field { name, is_essential: true }
    "notes" => Field { name, importance: 5 }
    else => Field { name }
  }
}

fn send_to_phone(catalog: Catalog, take contact: Contact) {
  route = catalog.find_route("crm", "phone", contact.keys().map(name => weigh(name)))
  Console.print("Route: {route.steps.map(step => step.name).join(", then ")}")
  for outcome in route.outcomes { Console.print("  {outcome.field.name}: {outcome.fate}") }

  for name in route.defaulted { Console.print("  {name}: only a default in the result") }
  converted = route.run(contact, convert)
  Console.print("  Result: {converted.map((name, value) => "{name}={value}").join(", ")}")
}

fn main() {
  catalog = Catalog.new(contact_converters())
  send_to_phone(catalog, Contact.of_pairs([("name", "Ann"), ("email", "ann@example.com")]))
  send_to_phone(catalog, Contact.of_pairs([
    ("name", "Bo"),
    ("notes", "vegan"),
    ("birthday", "1990-04-12"),
  ]))

  // Without a name, this one can't be written as a vCard.
  send_to_phone(catalog, Contact.of_pairs([("email", "cy@example.com"), ("notes", "owes $5")]))
}
