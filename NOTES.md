# Notes

## Open questions
The spec is a short brief. These are the choices that the owner is likeliest to want changed.
- **How wide is the safety margin?** 5 °F or 3 °C above freezing, unless `--margin` says otherwise.
- **What does heating cost?** The spec's inputs don't say, so the user gives a price for a
  degree-day. Without one, the report assumes a price and says so.
- **How much does insulation help?** It's taken to halve the spot's exposure to cold and wind, unless
  `--insulation` says otherwise.
- **Does a pipe lag behind the weather?** A few readings can't show that, so each hour stands alone,
  and the furnace is taken to keep up.

## Rules that must always hold
1. At the recommended setting, every pipe stays above the safety margin in every hour we supplied.
2. No lower whole degree would do. If no setting will do, we're told so, and none is recommended.
3. Every missing hour of weather is counted, and no other is.
4. The fast estimates are within 0.001 degree of plain arithmetic, and the costs within 0.001%.
5. The pipe that's blamed really is too cold one degree lower, and the setting that's promised after
   insulating it is safe for all the other pipes too.
6. A bad line in our files, or readings that can't support a fit, stop the command. They never turn
   into advice.
