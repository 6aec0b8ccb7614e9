// Holds some questions to exactly the work that they need today. These numbers aren't rules. They
// show when a change to a price or to the search moves the limit below which a call gives up.

import ./catalogs
import ./questions { size_and_damage }
import ./webs { strict_web, the_four, web }

test "each kind of catalog needs exactly the work that it does today" {
  (question, units) = each(
    (catalogs.ladder(12), 10_891_744),
    (catalogs.stamps(8), 6_095_364),
    (catalogs.exports(50, 10), 154_468),
    (catalogs.corridor(20, 500, 100), 1_264_409),
    (catalogs.wheels([3, 4, 5], 100), 2_289_663),
    (catalogs.funnel(200, 200), 1_108_521),
    (catalogs.backed_up_ladder(10), 14_204_017),
    (catalogs.detours(30), 2_617_370),
    (catalogs.spare_copies(6, 10), 224_482),
  )

  expect question.ask(:at_most(units)).steps == question.ask(:unlimited).steps
  expect question.ask(:at_most(units - 1)) fails :gave_up
}

test "a refusal that takes a search for each field needs exactly the work that it does today" {
  question = catalogs.lone_essentials(50)
  expect question.ask(:at_most(1_134_637)) fails :essentials_conflict
  expect question.ask(:at_most(1_134_636)) fails :gave_up
}

test "a route through a web needs exactly the work that it does today" {
  question = web(4, 19).with_importance(1_000, the_four)
  expect size_and_damage(question.ask(:at_most(6_612_493))) == (4, 32_220)
  expect question.ask(:at_most(6_612_492)) fails :gave_up
}

test "a refusal in a web needs exactly the work that it does today" {
  question = strict_web(6, 16).with_ceiling(10, the_four)
  expect question.ask(:at_most(23_858_792)) fails :ceilings_conflict
  expect question.ask(:at_most(23_858_791)) fails :gave_up
}
