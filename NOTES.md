# Notes

## Open questions about the spec
- Should a transmitter or a candidate be refused if its name only *shows* as starting with a
  multiple? A right-to-left name is still laid out from the right between its marks, so a Hebrew
  letter followed by `*2` shows as `2*` and that letter, like another carrier's second harmonic.
  It's accepted, since right-to-left names are to be kept, and its terms and rows stay in order.

## Rules that must always hold
1. Every product of order up to seven is counted exactly once, and nothing else is counted. A vector
   and its negation are one product.
2. I get the same report whatever the number of tasks, and however the work is split.
3. A product counts for a receiver exactly when its frequency, in exact integers, is within one of
   its passbands, both edges included. So one in a gap between them is never reported for it.
4. A product at zero frequency is never reported, even if a passband starts at 0 Hz.
5. A product is put down to its own order and its own carriers, and to no others.
6. I never get a report on part of my site, or on part of the products, that looks like a whole one.
   My site is whatever was read to the end of the input.
7. A candidate's new hits are exactly those that the census would gain if I added it, each counted
   once.
8. A candidate's hits never depend on the other candidates, and the ranking is the same whatever the
   number of tasks or the split.
9. No candidate is ranked above one that has fewer new hits at the lowest order where they differ.
10. The order in which I write a receiver's passbands changes only its heading.
11. A site whose receivers have one passband each gets the same census and ranking as it did before
    a receiver could have more, and no slower. The rules for reading and printing names, and against
    digits in groups, apply to it all the same.
12. A correct line is refused if I split any of its frequencies into groups of three digits.
13. Formulas and table rows read in the printed order, whatever names are accepted.

## Other rules
- A lone carrier is a product of order 1, and its harmonics are products too.
- "From which carriers" is answered by the `with` rows and the limited list.
- A product's frequency is its sum without the sign. It's printed with the sign that makes the sum
  positive, with the terms that it adds first.
- Passbands may overlap or repeat. A product counts in each receiver that hears it, and just once
  there, however many of that receiver's passbands hold it.
- A receiver's heading has every passband as it was written, even one that overlaps or repeats.
- An edge without its partner is a mistake in the site. That, or a reversed passband, is reported
  ahead of a high edge below 1,000 Hz on the same line.
- Two transmitters on one frequency are still two carriers.
- "Examined" counts every product, including those at zero frequency or in no passband.
- Receivers and carriers are reported in the file's order. A carrier that takes part in none of a
  receiver's products has no row there.
- Products are listed by order, then by frequency, and then by the first carrier whose coefficient
  differs, with each product signed so that its own first carrier is added. Adding it comes before
  subtracting it, a larger multiple before a smaller, and leaving it out comes last.
- A carrier is from 1 to 1,317,624,576,693,539,401 Hz, so that seven add up within 64 bits. A band's
  edges are from 0 to 2^63 - 1, and may be equal.
- A name is one word, with no `#`, control character, or no-break or other Unicode space.
- A control character that's also invisible, such as a direction mark, is reported as invisible.
- No two transmitters share a name, nor two receivers, but a transmitter and a receiver may. A
  candidate shares its name with nothing else, and the later line is the wrong one.
- A transmitter's name can't read as part of a formula. It can't start with `+`, `-` or a multiple
  such as `2*`, however many digits it has. `D*Star` and `2m-Link` are accepted.
- `#` starts a comment anywhere on a line. Lines end with LF or CR LF. Any other line break that
  splits a line, such as a bare CR or U+2028, is refused, even in a comment.
- The first wrong line stops the run, and is reported by its number.
- A site may have no transmitters or no receivers.
- A candidate's name and frequency follow a transmitter's rules, and its one passband those of
  a receiver that has several. They're checked without `--rank` too, but change nothing in the
  census.
- A candidate is judged as the site's last transmitter, and its receiver as the last receiver. A
  product in two receivers is two hits, and one in two passbands of the same receiver is one.
- Candidates with the same counts at all seven orders share a rank (1, 1, 3), in the file's order.
- A candidate's `in` rows are in the file's order, with its own receiver last. A receiver with no
  new hits has no row. Its hits are listed as products are, and then by receiver, as the rows are.
- `--rank` with no candidate is a mistake in the site. It needs no transmitters or receivers.
- The ranking's speed target, of 100 candidates for 24 transmitters and 24 receivers in less time
  than 100 censuses, is for repeaters with bands of up to 1 MHz.
