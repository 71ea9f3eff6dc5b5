# Notes

## Rules that must always hold
1. Every product of order up to seven is counted exactly once, under its own order and its own
   carriers, and nothing else is counted. A vector and its negation are one product.
2. A product counts for a receiver exactly when its frequency, in exact integers, is within one of
   its passbands, both edges included, and isn't zero. So one in a gap between them is never
   reported, nor one at zero frequency in a passband that starts at 0 Hz.
3. I get the same census and the same ranking whatever the number of tasks, and however the work is
   split.
4. I never get a report on part of my site, or on part of the products, that looks like a whole one.
   My site is whatever was read to the end of the input.
5. A candidate's new hits are exactly those that the census would gain if I added it alone, each
   counted once. They never depend on the other candidates.
6. No candidate is ranked above one that has fewer new hits at the lowest order where they differ.
7. The order in which I write a receiver's passbands changes only its heading.
8. A correct line is refused if I split any of its frequencies into groups of three digits.
9. Formulas and table rows read in the printed order, whatever names are accepted.

## Other rules
- A lone carrier is a product of order 1, and its harmonics are products too.
- A product's frequency is its sum without the sign. It's printed with the sign that makes the sum
  positive, with the terms that it adds first.
- A product counts in each receiver that hears it.
- A receiver's heading keeps even a passband that overlaps or repeats another.
- Two transmitters on one frequency are still two carriers.
- "Examined" counts every product, including those at zero frequency or in no passband.
- Receivers and carriers are reported in the file's order, and a candidate counts as the last
  transmitter and the last receiver. A carrier or a receiver whose counts are all 0 has no row.
- Products are listed by order, then by frequency, and then by the first carrier whose coefficient
  differs, with each product signed so that its own first carrier is added. Adding it comes before
  subtracting it, a larger multiple before a smaller, and leaving it out comes last. A candidate's
  hits are listed in the same way, and then by receiver.
- The rank after a shared one is skipped, as in 1, 1, 3.
- Of two lines that can't share a name, the later is the wrong one.
- A control character that's also invisible, such as a direction mark, is reported as invisible.
- An edge without its partner, or a reversed passband, is reported ahead of a high edge below
  1,000 Hz on the same line.
