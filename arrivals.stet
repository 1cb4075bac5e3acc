// Generates event times under rates that vary, repeat or rise after each event.

pub module

must only panic explicitly

import ./src/batch
import ./src/chance
import ./src/delay
import ./src/event
import ./src/events
import ./src/model
import ./src/policy
import ./src/problem
import ./src/rate
import ./src/source
import ./src/span
import ./src/trigger

// A flat or sloping stretch of a rate or a chance.
pub type Piece = span.Piece

// Arrivals per second, as a function of the time since the start.
pub type Rate = rate.Rate

// How many events one arrival brings.
pub type Batch = batch.Batch

// Where spontaneous events of one kind come from. A Kind is a type of your own, or a Text.
pub type Source<Kind: Owned> = source.Source<Kind>

// How long after its parent a child comes.
pub type Delay = delay.Delay

// How strongly one kind of event provokes another, or more of its own.
pub type Trigger<Kind: Owned> = trigger.Trigger<Kind>

// How likely an attempt is to fail, as a function of the time since the start.
pub type Chance = chance.Chance

// When the events of one kind fail, and how they're retried.
pub type Policy<Kind: Owned> = policy.Policy<Kind>

// A whole description of traffic, from which any number of runs can be made.
pub type Model<Kind: Owned + Copy + Key> = model.Model<Kind>

// One run, which is read an event or a window at a time.
pub type Events<Kind: Owned + Copy + Key> = events.Events<Kind>

pub type Event<Kind: Owned> = event.Event<Kind>
pub type Cause = event.Cause

// Why a description of traffic was refused.
pub type Problem = problem.Problem
