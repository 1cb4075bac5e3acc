// How close to breaking even a loop may come. Strengths such as 0.1, 0.2 and 0.7 are meant to add
// up to 1, but as floats they fall just short. So there's a margin, which is used in three places.
//
// Take a loop that multiplies its events by g in each generation:
// - Weights are looked for with every link made stronger, so they're found if g < 1 - margin.
// - weights.stet accepts them if g < 1 - margin / 2.
// - sustaining.stet can refuse a group without looking for any if g >= 1 - margin / 3.
//
// Those limits have to stay in that order and below 1, with room for rounding between them.

const parts_per_event = 1_000_000_000
const margin = 1.0 / F64(parts_per_event)

// What each link in a Loop has been multiplied by.
internal const link_factor = 1.0 + margin

// What a kind's children must weigh less than, as a share of its own weight. Each share is rounded
// by a tiny part of itself, and their sum is rounded up, so a true load is within the room that
// this leaves.
internal const max_load = 1.0 - margin / 2.0

// What a kind's links within a group must add up to, for the group to sustain itself. That's one
// event, and two thirds of the margin that the links have been given.
internal const units_per_event = 1 << 60

internal const sustaining_units =
  units_per_event + (2 * units_per_event).floor_div(3 * parts_per_event)

// The same as a plain strength, and the least room that's left between two limits.
const sustaining_strength = F64(sustaining_units) / F64(units_per_event) / link_factor
const room = margin / 10.0

// Weights that are found pass their check.
claim 1.0 / link_factor + room < max_load

// A group that's refused at once would have failed that check too.
claim max_load + room < sustaining_strength

// Strengths that add up to 1 are refused at once, however they round.
claim sustaining_strength + room < 1.0
