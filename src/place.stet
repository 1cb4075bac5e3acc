// Where an event comes in a run's order.

// Places are compared a field at a time. So within one microsecond, spontaneous events come first,
// in the order of their sources, and then children, in the order of their parents.
internal data Place {
  time: Duration,
  is_child: Bool,  // A retry is a child too.
  origin: Int,     // The index of a spontaneous event's source, or the id of a child's parent.
}

Place is Ordered
