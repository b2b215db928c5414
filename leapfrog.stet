// Integrates frictionless motion over long spans, with symmetric compositions of leapfrog steps.

pub module

import ./src/energy
import ./src/errors
import ./src/grid
import ./src/int_motion
import ./src/integrator
import ./src/mechanics
import ./src/scheme
import ./src/search

pub type System = mechanics.System
pub type Force = mechanics.Force
pub type Potential = mechanics.Potential
pub type State = mechanics.State
pub type Count = mechanics.Count

pub type Scheme = scheme.Scheme
pub type Stage = scheme.Stage

pub type Integrator = integrator.Integrator
pub type Run<S: Owned> = integrator.Run<S>
pub type Sample<S: Owned> = integrator.Sample<S>
pub type EnergyReport = energy.EnergyReport

pub type Grid = grid.Grid
pub type IntState = grid.IntState
pub type Direction = int_motion.Direction

pub type Search = search.Search
pub type Tolerance = search.Tolerance
pub type Choice = search.Choice
pub type Trial = search.Trial
pub type Outcome = search.Outcome

pub type InputError = errors.InputError
pub type SchemeError = scheme.SchemeError
pub type Breakdown = errors.Breakdown
pub type Cause = errors.Cause
pub type NoStepFound = search.NoStepFound
