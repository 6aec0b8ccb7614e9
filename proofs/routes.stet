// Carries what's proved of the search over to the catalog's own converters.

part of routes

spec fn Catalog.is_best(self, from: Str, to: Str, steps: [Converter], fields: [Field]) -> Bool {
  @allows(from, to, steps, fields) and every other: List<Converter> {
    if @allows(from, to, other, fields) {
      is_at_most(damage_of(steps, fields), steps.size, damage_of(other, fields), other.size)
    }
  }
}

spec fn Catalog.walk_for(self, steps: [Converter]) -> [Size] {
  opaque

  claim result.size == steps.size

  steps.map(step => Size(@converters.find(step) else 0))
}

proof fn chain_has_a_walk(catalog: Catalog, steps: [Converter]) {
  require catalog.offers(steps)
  claim takes(catalog.network, catalog.walk_for(steps), steps)
}

spec fn Catalog.chain_for(self, walk: [Size]) -> [Converter] {
  walk.map(index => if index < @converters.size {
    @converters[index]
  } else {
    Converter { name: "", from: "", to: "" }
  })
}

proof fn walk_has_a_chain(catalog: Catalog, source: Format, target: Format) {
  require source != target and max(source, target) < catalog.network.formats.size
  require any walk: List<Size> { walks.is_walk(catalog.network, source, target, walk) }

  spec from = catalog.network.formats.keys()[source]
  spec to = catalog.network.formats.keys()[target]
  claim catalog.connects(from, to)

  prove every walk: List<Size> {
    if walks.is_walk(catalog.network, source, target, walk) {
      catalog.offers(catalog.chain_for(walk)) and leads(from, to, catalog.chain_for(walk))
    }
  } by {
    walks.walk_matches_chain(
      catalog.network,
      source,
      target,
      walk,
      from,
      to,
      catalog.chain_for(walk),
      [],
    )
  }
}

spec fn have_same_names(fields: [Field], others: [Field]) -> Bool {
  fields.size == others.size and every at in 0..fields.size { fields[at].name == others[at].name }
}

spec fn are_relaxed(fields: [Field], relaxed: [Field]) -> Bool {
  have_same_names(fields, relaxed)
    and every field in relaxed { not field.is_essential and field.ceiling is none }
}

spec fn Catalog.can_lose_at_most(
  self,
  percent: Int,
  name: Text,
  from: Str,
  to: Str,
  fields: [Field],
) -> Bool {
  0 <= percent <= 100 and any steps: List<Converter> {
    @can_run(from, to, steps, fields) and fates.loss(name, steps) <= percent
  }
}

// Some chain loses no more of this one field than it may.
spec fn Catalog.can_satisfy(self, field: Field, from: Str, to: Str, fields: [Field]) -> Bool {
  any steps: List<Converter> {
    @can_run(from, to, steps, fields) and tolerates(field, fates.loss(field.name, steps))
  }
}

proof fn relaxing_keeps_requirements(fields: [Field], relaxed: [Field]) {
  require have_same_names(fields, relaxed)
  claim every steps: List<Converter> {
    meets_requirements(steps, fields) == meets_requirements(steps, relaxed)
  }

  prove every steps: List<Converter> {
    every at in 0..steps.size {
      every name: Text {
        chains.is_populated(name, steps[..at], fields)
          == chains.is_populated(name, steps[..at], relaxed)
      }
    }
  }
}
