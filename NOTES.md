# Notes

## Open questions
- **Should a very long gap be spread?** SPEC.md spreads each milking back to the previous complete
  one, with no limit. After a dry period, that makes weeks of tiny yields, which start with a drop.
  That's what happens by default. `--max-gap` sets a limit, and it has no default because a limit
  also hides a sick cow who stays away for longer. The barn should choose one.

## Rules that always hold
1. Every gram collected belongs to exactly one day or to a reported unassigned remainder.
2. An interrupted milking never starts a new production interval. Its milk counts with the cow's
   next complete milking.
3. A day that isn't fully covered by recorded intervals is never reported as a drop.
4. A milking's milk goes to the days that produced it, in proportion to their share of its hours.
5. Both sets of totals are judged by the same old function, and every warning that it gives for one
   set and not for the other is listed.
