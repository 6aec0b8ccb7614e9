// Runs a test again with its question's converters and fields in other orders.

import random
import routes { Catalog }
import ./questions { Question }

fn mixed(question: Question) -> Question {
  var rng = random.new(1)
  question.shuffled(edit rng)
}

pub fn with_converters_in_any_order(question: Question) -> Question {
  reversed = Catalog.new(question.catalog.converters.reversed())
  Question { ..question, catalog: each(question.catalog, reversed, mixed(question).catalog) }
}

pub fn in_any_order(question: Question) -> Question {
  fields = each(question.fields, question.fields.reversed(), mixed(question).fields)
  Question { ..with_converters_in_any_order(question), fields }
}
