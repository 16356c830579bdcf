# Notes

## Open questions about the spec
- **How does the valve close?** The spec doesn't say, so its effective opening shrinks at an even
  rate. Many gate and ball valves throttle only near the end of their travel, which gives a larger
  surge. The report says what it assumed.
- **Where does the water go?** The spec names only a supply tank, so the valve is at the far end and
  lets out into open air.
- **For how long must a point stay within limits?** Also after the valve has shut. A run goes on
  until its highest and lowest pressures have stopped growing.
- **What if a time passes, and a longer one fails?** The shorter is recommended, as the spec says,
  and the report warns that closing more slowly isn't always safe.

## Rules that must always hold
1. A recommended time keeps every point of my pipe within its section's limits.
2. A run in which the water would vaporize is flagged, and is never recommended.
3. No shorter time on my list would have done, and if any would do, one is recommended.
4. The pressures are those of the water hammer equations, and no peak is missed.
5. Each section has a whole number of cells, and I'm told of any change to its wave speed.
6. A plot never hides a peak or a dip.
