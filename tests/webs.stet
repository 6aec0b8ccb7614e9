// Webs of formats, where each format has a few converters to others, which each harm a few fields.
// They have cycles everywhere. The tests and scripts share them.

import random
import routes { Coarsening, Converter, Copying, Loss, Percent }
import ./questions { Question, question }

pub const the_four: List<Text> = ["x0", "x1", "x2", "x3"]

// What a converter does with a field x and its spare y. A field that's restored is lost, and its
// spare takes its name.
type Treatment = lost | restored | coarsened(Percent) | kept | kept_alone | copied

fn treat(edit converter: Converter, index: Int, treatment: Treatment) {
  x: Text = "x{index}"
  y: Text = "y{index}"
  match treatment {
    :lost => {}
    :restored => converter.renames.push((y, x))
    :coarsened(percent_lost) => converter.coarsens.push(Coarsening { from: x, to: x, percent_lost })
    :kept => converter.keeps.extend([x, y])
    :kept_alone => converter.keeps.push(x)
    :copied => {
      converter.keeps.push(x)
      converter.copies.push(Copying { from: x, to: y })
    }
  }
}

fn Treatment.without_spare(self) -> Treatment {
  match self {
    :restored => :lost
    :kept | :copied => :kept_alone
    else => self
  }
}

table treatment_for(hash: Int) -> Treatment {
  0 or 2 or 4 or 6 or 8 or 10 => :restored
  0..=11                      => :lost
  12..=17                     => :coarsened(30)
  18..=89                     => :kept
  else                        => :copied
}

// Each format has four converters, and the record has twice as many fields as there are formats.
fn hashed_converters(seed: Int, formats: Size, has_spares: Bool) -> List<Converter> {
  List.filled_by(4 * formats, c => {
    to = (c + seed) * (c + seed) * (c + 5) % 1009 % formats
    var converter = Converter { name: "c{c}", from: "f{c / 4}", to: "f{to}" }
    for i in 0..2 * formats {
      treatment = treatment_for((c + seed) * (c + i + 7) * (i + 3) % 1009 % 100)
      treat(edit converter, i, if has_spares { treatment } else { treatment.without_spare() })
    }

    converter
  })
}

fn across(take converters: List<Converter>, to: Int, width: Size) -> Question {
  question(converters, "f0", "f{to}", List.filled_by(width, i => "x{i}"))
}

// It has 30 formats, and the question is how to get from the first to the one with this number.
pub fn web(seed: Int, to: Int) -> Question { across(hashed_converters(seed, 30, true), to, 60) }

// The same, but each converter requires two fields.
pub fn strict_web(seed: Int, to: Int) -> Question {
  var converters = hashed_converters(seed, 30, true)
  for c, edit converter in converters { converter.requires = ["x{c % 60}", "x{(7 * c + 1) % 60}"] }
  across(converters, to, 60)
}

// It's twice the size, and has no copies.
pub fn large_web(seed: Int, to: Int) -> Question {
  across(hashed_converters(seed, 60, false), to, 120)
}

fn one_of(edit rng: random.Rng, choices: [Size]) -> Size { choices[rng.below(choices.size)] }

fn random_converters(edit rng: random.Rng, formats: Size, width: Size) -> List<Converter> {
  ways_out = one_of(edit rng, [2, 3, 4, 4, 6])
  reach = one_of(edit rng, [formats, formats, 8])
  required = one_of(edit rng, [0, 0, 1, 2, 4])
  supplied = one_of(edit rng, [0, 0, 1, 3])

  // These are percentages of the fields.
  lost = one_of(edit rng, [4, 8, 12, 16])
  coarsened = one_of(edit rng, [0, 3, 6, 12])
  copied = one_of(edit rng, [0, 5, 10])

  List.filled_by(ways_out * formats, c => {
    from = c / ways_out
    to = (from + rng.below(2 * reach + 1) - reach).floor_mod(formats)
    var converter = Converter { name: "c{c}", from: "f{from}", to: "f{to}" }
    for i in 0..width {
      treatment: Treatment = match rng.below(100) {
        roll if roll < lost => if rng.below(2) == 0 { :lost } else { :restored }
        roll if roll < lost + coarsened => :coarsened(10 + 10 * rng.below(6))
        roll if roll < 100 - copied => :kept
        else => :copied
      }

      treat(edit converter, i, if copied > 0 { treatment } else { treatment.without_spare() })
    }

    for _ in 0..required { converter.requires.push("x{rng.below(width)}") }
    for _ in 0..supplied { converter.defaults.push("x{rng.below(width)}") }
    converter
  })
}

// A web of any shape, in any order. A handful of its fields are weighty, essential or have
// ceilings, or some of each.
pub fn random_web(seed: u64) -> Question {
  var rng = random.new(seed)
  formats = one_of(edit rng, [12, 20, 30, 45, 60])
  width = one_of(edit rng, [20, 40, 60, 90])
  var asked = across(random_converters(edit rng, formats, width), 1 + rng.below(formats - 1), width)

  most_usual = one_of(edit rng, [1, 1, 9])
  for edit field in asked.fields { field.importance = u32(1 + rng.below(most_usual)) }
  usual_role = rng.below(5)
  for edit field in asked.fields[..2 + rng.below(7)] {
    match if usual_role == 4 { rng.below(4) } else { usual_role } {
      0 => field.is_essential = true
      1 => field.ceiling = Loss(one_of(edit rng, [0, 10, 50, 99]))
      else => field.importance = u32(one_of(edit rng, [100, 1_000, 1_000]))
    }
  }

  asked.shuffled(edit rng)
}
