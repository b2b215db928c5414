// Integrates frictionless motion over long spans, with symmetric compositions of leapfrog steps.

pub module

import ./src/scheme

pub type Scheme = scheme.Scheme
pub type Stage = scheme.Stage
pub type SchemeError = scheme.SchemeError
