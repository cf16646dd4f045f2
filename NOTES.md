# Notes

## Open questions about the spec
- **What does a repair leave behind?** The spec doesn't say. The engineer may supply a target wheel
  and a target rail. Without one, the measured profile that meets the least bad traffic stands in.
  Whether there's enough metal left to cut that shape, and what it costs, isn't considered.
- **Must a repair help by itself, or after those ranked above it?** It has to do both. So a repair
  that only pays once another is done isn't listed until the next survey.
- **What is a pairing's traffic?** The wheel's figure times the rail section's, as if every wheel
  ran over every section. Routes aren't modeled.
- **How narrow, how sudden, how far apart?** The spec gives no numbers. The defaults are guesses
  that a new conical wheel on a new rail passes, and options change them. An engineer should check
  them.

## Rules that must always hold
1. Every gap, in whole micrometers, is exactly what a plain calculation gives.
2. A settled wheel touches the rail and never passes through it, even between the samples.
3. A profile with a missing stretch in the contact zone is set aside, and I'm told. It has no
   effect on any finding or repair.
4. Every other wheel is tried on every other rail at every shift.
5. Each recommended repair lowers the traffic-weighted count of bad pairings, by the amount shown.
