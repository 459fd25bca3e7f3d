# Notes

## Open questions
The brief is silent on these. Each has the answer that the service gives today.

- **Which matters more in a donor, its next trip or the work of removal?** The trip. Of the donors
  that are safe, the one that goes out last comes first, and removal work only settles ties.
- **When could a replacement be installed if nothing is on order, or the order is overdue?** The
  service supposes that the quickest part that fits the donor is ordered today, and says so in the
  recommendation. An overdue order's date isn't believed.
- **Is a borrowing against the service's advice refused?** No. It has already happened, and a log
  that refused it would point the order at the wrong vehicle. One that can't have happened is
  refused.
- **Can one order be for several parts?** No. Each part follows its own chain, so a purchase order
  with three parts is logged as three orders with the same reference.

## Rules that must always hold
1. Every open chain ends at exactly one empty position, and every empty position ends one chain.
2. Borrowing never changes the total number of gaps.
3. A part goes only where it fits, whether it's borrowed, directed or installed.
4. An order follows its chain to the vehicle that now has the gap, whichever vehicle it names.
5. No part is promised to two gaps or installed twice, and a gap with no part coming is reported.
6. A donor is never recommended if it's due out before its replacement could be installed.
