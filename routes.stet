// Chooses the chain of converters between two formats that does the least damage to a particular
// record.

pub module

import ./chains
import ./converters
import ./fates
import ./network { Format, Network }
import ./search

pub type Converter = converters.Converter
pub type Coarsening = converters.Coarsening
pub type Percent = converters.Percent
pub type BadDeclaration = converters.BadDeclaration
pub type Clash = converters.Clash
pub type Field = chains.Field
pub type Route = chains.Route
pub type Outcome = chains.Outcome
pub type Fate = fates.Fate

// A product's converters. Make one catalog, and ask it about any number of records.
pub type Catalog { pub readonly converters: List<Converter>, network: Network }
  claim every converter in @converters { converters.is_unambiguous(converter) }

// If several of these apply, the first is the one that's reported.
pub type NoRoute =
  | duplicate_field(Text)
  | unknown_format(Text)
  // No chain of converters joins the two formats.
  | not_connected
  // Each chain that does has a requirement that this record can't meet.
  | requirements_unmet
  // Each chain that the record can take loses this essential field.
  | essential_lost(Text)
  // Each essential field can get through, but no one chain keeps them all.
  | essentials_conflict

NoRoute is Shown {
  fn text(self) -> Text {
    match self {
      :duplicate_field(name) => "the field {name} is listed twice"
      :unknown_format(name) => "no converter reads or writes the format {name}"
      :not_connected => "no chain of converters joins the two formats"
      :requirements_unmet => "every route requires a field that the record won't have"
      :essential_lost(name) => "every route loses the essential field {name}"
      :essentials_conflict => "no one route keeps all of the essential fields"
    }
  }
}

pub fn Catalog.new(take declared: List<Converter>) -> Catalog fails BadDeclaration {
  claim succeeds == converters.are_well_declared(old declared)
  claim if succeeds { result.converters == old declared }

  converters.check_declarations(declared)
  Catalog { network: Network.new(declared), converters: declared }
}

// Returns the least damaging route for a record that has these fields populated, and the shortest
// one if several do the same damage.
pub fn Catalog.find_route(self, from: Str, to: Str, fields: [Field]) -> Route fails NoRoute {
  // Route's own claims say the rest.
  claim if succeeds {
    result.from == from
      and result.to == to
      and result.outcomes.map(outcome => outcome.field) == fields
      and every step in result.steps { @converters.has(step) }
  }

  var names = Set<Text>()
  for field in fields {
    if not names.add(field.name) { fail :duplicate_field(field.name) }
  }

  chain = if from == to { List<Size>() } else { @best_chain(from, to, fields) }
  steps = chain.map(index => @converters[index])
  chains.follow(from, to, steps, fields) else panic("the search only proposes allowed chains")
}

fn Catalog.best_chain(self, from: Str, to: Str, fields: [Field]) -> List<Size> fails NoRoute {
  source = @network.formats.position(from) else fail :unknown_format(from)
  target = @network.formats.position(to) else fail :unknown_format(to)
  search.best_chain(@network, source, target, fields) else fail @obstacle(source, target, fields)
}

// Finds out why there's no route, by asking for less and less of one.
fn Catalog.obstacle(self, source: Format, target: Format, fields: [Field]) -> NoRoute {
  if not @network.joins(source, target) { return :not_connected }
  var relaxed = fields.map(field => Field { name: field.name, importance: 0 })
  if search.best_chain(@network, source, target, relaxed) is none { return :requirements_unmet }
  for at, field in fields {
    if not field.is_essential { continue }
    relaxed[at].is_essential = true
    if search.best_chain(@network, source, target, relaxed) is none {
      return :essential_lost(field.name)
    }

    relaxed[at].is_essential = false
  }

  :essentials_conflict
}
