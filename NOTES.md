# Notes

## Open questions about the spec
- **Is a carrier by itself a product?** The spec gives no lowest order, and its definition admits
  order 1. So a transmitter inside a passband counts as a product of order 1, and a harmonic such as
  3A counts too. Orders are reported apart, so a reader who disagrees can leave order 1 out.
- **How much does "from which carriers" ask for?** Millions of products can land in one receiver,
  which is too many to read. So the report says how many of each order each carrier takes part in,
  and spells out only the lowest-order products, as many as the user asks for.

## Rules that must always hold
1. Every product of order up to seven is counted exactly once, and nothing else is counted. A vector
   and its negation are one product.
2. I get the same report whatever the number of tasks, and however the work is split.
3. A product counts for a receiver exactly when its frequency, in exact integers, is within the
   passband, both edges included.
4. A product at zero frequency is never reported, even if a passband starts at 0 Hz.
5. A product is put down to its own order and its own carriers, and to no others.
6. I never get a report on part of my site, or on part of the products, that looks like a whole one.
