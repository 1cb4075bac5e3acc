# Notes

## Open questions
- **Is feedback that exactly breaks even "growing forever"?** It's refused. If each event provokes one more on average, every burst still ends, but the traffic from a steady source rises without limit.
- **Does a rate count batches or events?** It counts arrivals, each of which brings one batch. The expected number of spontaneous events counts every member of a batch.

## Rules that always hold
1. Events come out in time order.
2. A child never comes before its parent.
3. No spontaneous event falls where its rate is zero.
4. Reading in several windows gives exactly the same events as reading once.
5. Feedback that would grow forever is refused.
6. The traffic is what I described: on average, a window has as many spontaneous events as the package said to expect, and each event has as many children as I asked for.
