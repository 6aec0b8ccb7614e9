// What a converter declares about itself, and the check that a declaration has only one meaning.

// The part of a field's worth that coarsening costs. At 100 the field would be lost.
pub type Percent = Int where 1 <= it <= 99

// The part of a field's worth that one of its values has lost. At 0 it's intact.
pub type Loss = Int where 0 <= it <= 99

// The field `from` arrives as `to`, which may be the same name, with less detail than it had.
pub data Coarsening { from: Text, to: Text, percent_lost: Percent }

// The field `from` also arrives as `to`, in addition to whatever else is done with it.
pub data Copying { from: Text, to: Text, percent_lost: Loss = 0 }

// A converter from one format to another. Any field that it doesn't mention is lost.
pub data Converter {
  name: Text,
  from: Text,
  to: Text,

  // Fields that have to be populated in its input.
  requires: List<Text> = [],

  keeps: List<Text> = [],

  // Each pair is the old name and the new one.
  renames: List<(Text, Text)> = [],

  coarsens: List<Coarsening> = [],
  loses: List<Text> = [],

  // Fields of its output that it fills in when no input field does.
  defaults: List<Text> = [],

  // A field that's copied, and isn't otherwise mentioned, arrives only as its copies.
  copies: List<Copying> = [],
}

pub type BadDeclaration = duplicate_name(Text) | two_fates(Clash) | overwritten(Clash)

pub data Clash { converter: Text, field: Text }

BadDeclaration is Shown {
  fn text(self) -> Text {
    match self {
      :duplicate_name(name) => "two converters are named {name}"
      :two_fates(clash) => "{clash.converter} does two different things with {clash.field}"
      :overwritten(clash) =>
        "{clash.converter} puts several fields in {clash.field}, and doesn't coarsen them all"
    }
  }
}

// A field that a converter passes on, whether it's kept, renamed, coarsened or copied.
pub data Transfer { from: Text, to: Text, percent_lost: Loss }

// Whether the converter declares this transfer. Its defaults have no say in that.
pub spec fn declares(converter: Converter, transfer: Transfer) -> Bool {
  is_main(converter, transfer) or any each in converter.copies {
    each.from == transfer.from
      and each.to == transfer.to
      and each.percent_lost == transfer.percent_lost
  }
}

// Whether it's declared other than as a copy.
pub spec fn is_main(converter: Converter, transfer: Transfer) -> Bool {
  if transfer.percent_lost == 0 {
    (transfer.from == transfer.to and converter.keeps.has(transfer.from))
      or any names in converter.renames { names.0 == transfer.from and names.1 == transfer.to }
  } else {
    any each in converter.coarsens {
      each.from == transfer.from
        and each.to == transfer.to
        and each.percent_lost == transfer.percent_lost
    }
  }
}

// The copies come last.
pub fn transfers(converter: Converter) -> List<Transfer> {
  claim every transfer: Transfer { result.has(transfer) == declares(converter, transfer) }
  claim result.size >= converter.copies.size and every transfer: Transfer {
    result[..result.size - converter.copies.size].has(transfer) == is_main(converter, transfer)
  }

  var all = main_transfers(converter)
  for each in converter.copies {
    all.push(Transfer { from: each.from, to: each.to, percent_lost: each.percent_lost })
  }

  all
}

fn main_transfers(converter: Converter) -> List<Transfer> {
  claim every transfer: Transfer { result.has(transfer) == is_main(converter, transfer) }

  kept = converter.keeps.map(name => Transfer { from: name, to: name, percent_lost: 0 })
  renamed = converter.renames.map(((from, to)) => Transfer { from, to, percent_lost: 0 })
  coarsened = converter.coarsens.map(each => Transfer {
    from: each.from,
    to: each.to,
    percent_lost: each.percent_lost,
  })

  kept + renamed + coarsened
}

// No two transfers contradict each other, and no field that's said to be lost is passed on.
pub spec fn is_unambiguous(converter: Converter) -> Bool {
  every a: Transfer {
    if declares(converter, a) {
      not converter.loses.has(a.from) and every b: Transfer {
        if declares(converter, b) { not contradict(converter, a, b) }
      }
    }
  }
}

// A field can only go two ways if one is a copy, and they lead to different names.
pub spec fn contradict(converter: Converter, a: Transfer, b: Transfer) -> Bool {
  a.from == b.from
    and a != b
    and (a.to == b.to or (is_main(converter, a) and is_main(converter, b)))
}

// Two fields only go to the same place if both are coarsened.
pub spec fn overwrites_nothing(converter: Converter) -> Bool {
  every a: Transfer {
    every b: Transfer {
      if declares(converter, a) and declares(converter, b) and a.to == b.to and a.from != b.from {
        a.percent_lost > 0 and b.percent_lost > 0
      }
    }
  }
}

pub spec fn are_well_declared(converters: [Converter]) -> Bool {
  every at, converter in converters {
    is_unambiguous(converter)
      and overwrites_nothing(converter)
      and every earlier in 0..at { converters[earlier].name != converter.name }
  }
}

// The converter that's named does have this problem, and with the field that's named.
pub spec fn has_problem(converters: [Converter], problem: BadDeclaration) -> Bool {
  match problem {
    :duplicate_name(name) => any j in 0..converters.size {
      converters[j].name == name and any i in 0..j { converters[i].name == name }
    }
    else => any converter in converters { has_clash(converter, problem) }
  }
}

spec fn has_clash(converter: Converter, problem: BadDeclaration) -> Bool {
  match problem {
    :duplicate_name(_) => false
    :two_fates(clash) => clash.converter == converter.name and has_two_fates(converter, clash.field)
    :overwritten(clash) => clash.converter == converter.name and overwrites(converter, clash.field)
  }
}

spec fn has_two_fates(converter: Converter, field: Text) -> Bool {
  any a: Transfer {
    declares(converter, a)
      and a.from == field
      and (converter.loses.has(field)
        or any b: Transfer { declares(converter, b) and contradict(converter, a, b) })
  }
}

spec fn overwrites(converter: Converter, field: Text) -> Bool {
  any intact: Transfer {
    declares(converter, intact)
      and intact.to == field
      and intact.percent_lost == 0
      and any other: Transfer {
        declares(converter, other) and other.to == field and other.from != intact.from
      }
  }
}

pub fn check_declarations(converters: [Converter]) fails BadDeclaration {
  claim succeeds == are_well_declared(converters)
  claim if fails BadDeclaration(problem) { has_problem(converters, problem) }

  // A conversion function tells the steps apart by their names.
  var names = Set<Text>()
  for at, converter in converters {
    invariant every name: Text {
      names.has(name) == any earlier in 0..at { converters[earlier].name == name }
    }

    if not names.add(converter.name) { fail :duplicate_name(converter.name) }
    check_fields(converter)
  }
}

fn check_fields(converter: Converter) fails BadDeclaration {
  claim succeeds == (is_unambiguous(converter) and overwrites_nothing(converter))
  claim if fails BadDeclaration(problem) { has_clash(converter, problem) }

  var by_source = Map<Text, Transfer>(), by_target = Map<Text, Transfer>()
  var by_both = Map<(Text, Text), Loss>()
  all = transfers(converter)
  main_count = all.size - converter.copies.size
  for at, transfer in all {
    invariant every earlier in all[..at] { by_source.has(earlier.from) }
    invariant every earlier in all[..min(at, main_count)] { by_source.get(earlier.from) == earlier }
    invariant every name, seen in by_source {
      seen.from == name
        and declares(converter, seen)
        and (at > main_count or is_main(converter, seen))
    }

    invariant every earlier in all[..at] {
      main_count == all.size or by_both.get((earlier.from, earlier.to)) == earlier.percent_lost
    }

    invariant every names, percent_lost in by_both {
      declares(converter, Transfer { from: names.0, to: names.1, percent_lost })
    }

    invariant every name, seen in by_target { seen.to == name and all[..at].has(seen) }
    invariant every earlier in all[..at] {
      by_target.get(earlier.to) is some(seen)
        and (seen == earlier or (seen.percent_lost > 0 and earlier.percent_lost > 0))
    }

    // With no copies, the first test covers the second, which is skipped for speed.
    has_two_mains = by_source.get_or_insert(transfer.from, transfer) != transfer and at < main_count
    has_two_percents = main_count < all.size
      and by_both.get_or_insert((copy transfer.from, copy transfer.to), transfer.percent_lost)
        != transfer.percent_lost
    if has_two_mains or has_two_percents {
      fail :two_fates(Clash { converter: converter.name, field: transfer.from })
    }

    // Fields may be merged, as two names are into a full name, but then none of them is intact.
    first = by_target.get_or_insert(transfer.to, transfer)
    if first != transfer and min(first.percent_lost, transfer.percent_lost) == 0 {
      fail :overwritten(Clash { converter: converter.name, field: transfer.to })
    }
  }

  if converter.loses.first_where(field => by_source.has(field)) is some(field) {
    fail :two_fates(Clash { converter: converter.name, field })
  }
}
