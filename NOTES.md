# Notes

## Open questions about the spec
- **Is a carrier by itself a product?** The spec gives no lowest order, and its definition admits
  order 1. So a transmitter inside a passband counts as a product of order 1, and a harmonic such as
  3A counts too. Orders are reported apart, so a reader who disagrees can leave order 1 out.
- **How much does "from which carriers" ask for?** Millions of products can land in one receiver,
  which is too many to read. So the report says how many of each order each carrier takes part in,
  and spells out only the lowest-order products, as many as the user asks for.
- **Should a site that may have been cut short be refused?** The format has no closing line, so a
  file or a pipe that stops early looks like a smaller site, even in the middle of its last number.
  Empty input gives "Examined 0 products" and exits with 0. Requiring a last LF, a transmitter and a
  receiver would catch some of that, but would also refuse some sites that are whole.
- **Should names that look alike be refused?** Names are compared byte for byte. So two that differ
  only by an invisible character, or by how an accent is encoded, are two carriers that print alike.
  Their counts are right. The alternative is to allow only ASCII in a name.

## Rules that must always hold
1. Every product of order up to seven is counted exactly once, and nothing else is counted. A vector
   and its negation are one product.
2. I get the same report whatever the number of tasks, and however the work is split.
3. A product counts for a receiver exactly when its frequency, in exact integers, is within the
   passband, both edges included.
4. A product at zero frequency is never reported, even if a passband starts at 0 Hz.
5. A product is put down to its own order and its own carriers, and to no others.
6. I never get a report on part of my site, or on part of the products, that looks like a whole one.

## Other rules
- A product's frequency is its sum without the sign. It's printed with the sign that makes the sum
  positive, with the terms that it adds first.
- Passbands may overlap, and a product then counts in each.
- Two transmitters on one frequency are still two carriers.
- "Examined" counts every product, including those at zero frequency or in no passband.
- Receivers and carriers are reported in the file's order. A carrier that takes part in none of a
  receiver's products has no row there.
- Products are listed by order, then by frequency, and then by the first carrier whose coefficient
  differs, with each product signed so that its own first carrier is added. Adding it comes before
  subtracting it, a larger multiple before a smaller, and leaving it out comes last.
- A carrier is from 1 to 1,317,624,576,693,539,401 Hz, so that seven add up within 64 bits. A band's
  edges are from 0 to 2^63 - 1, and may be equal.
- A name is one word, with no `#` or control character. No two transmitters share one, nor two
  receivers, but a transmitter and a receiver may.
- A transmitter's name can't read as part of a formula. It can't start with `+`, `-` or a multiple
  such as `2*`, or have a no-break or other Unicode space. `D*Star` and `2m-Link` are accepted.
- `#` starts a comment anywhere on a line. Lines end with LF or CR LF. Any other line break that
  splits a line, such as a bare CR or U+2028, is refused, even in a comment.
- The first wrong line stops the run, and is reported by its number.
- A site may have no transmitters or no receivers.
