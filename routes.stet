// Chooses the chain of converters between two formats that does the least damage to a particular
// record.

pub module

import ./chains
import ./converters
import ./fates

pub type Converter = converters.Converter
pub type Coarsening = converters.Coarsening
pub type Percent = converters.Percent
pub type BadDeclaration = converters.BadDeclaration
pub type Clash = converters.Clash
pub type Fate = fates.Fate
pub type Field = chains.Field
pub type Outcome = chains.Outcome
pub type Route = chains.Route
