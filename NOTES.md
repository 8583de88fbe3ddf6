# Notes

## Open questions
SPEC.md is a brief, so these were decided here. Each is the owner's to change.
- **Can one section of a log give several beams side by side?** Taken as no. The spec fits one beam's diagonal to a section, so a thick log gets no credit for its side boards.
- **Can a longer or thicker beam in stock fill an order?** Taken as no. Stock counts only at the ordered species and size, though it may be of a better grade.
- **How is demand measured?** By the volume of the beams, since orders have no prices.
- **Where does bark thickness come from?** The mill sets one for each species. Sellers measure over the bark.
- **Which grades are there?** A (the best) to D, for logs and beams alike. A beam has the grade of its log.

## Rules that must always hold
1. A planned beam is really in the log: its diagonal fits under the bark at the narrow end of its section.
2. The beams planned from a log, with their cutting allowances, never overlap or add up to more than its length, in whole millimeters.
3. No customer's beam is planned from the wrong species, or from a worse grade than they ordered.
4. Demand that yard stock already covers adds nothing to a lot's ranking, and no beam in stock is counted for two orders.
5. A lot gets no credit for more beams than the yard lacks.
6. A lot never ranks below one that covers less demand for its price.
7. A seller never sees or changes another seller's lots, and never sees the mill's orders, stock or ranking.
