// Generates event times under rates that vary, repeat or rise after each event.

pub module

must only panic explicitly

import ./src/problem
import ./src/rate
import ./src/span

// A flat or sloping stretch of a rate.
pub type Piece = span.Piece

// Arrivals per second, as a function of the time since the start.
pub type Rate = rate.Rate

// Why a description of traffic was refused.
pub type Problem = problem.Problem
