# Parallel Product Census

Finds where intermodulation will land on a radio site. It enumerates every product of the
transmitters' carriers up to seventh order, on all cores, and reports for each receiver how many
land in its passband, of what orders and from which carriers.

## Running it
Build it with `stet release -o out/census`. Then describe the site in a file, say `hilltop.txt`,
with a line of `tx NAME HERTZ` for each transmitter and `rx NAME LOW HIGH` for each receiver:

```text
# Frequencies are in whole hertz.
tx Fire     154280000
tx Medic    155340000
tx Sheriff  156400000
rx Utility  153212500 153227500
rx Marine   156787500 156812500
```

```console
$ out/census --list 3 hilltop.txt
Examined 287 products of 3 transmitters, up to order 7.

Receiver Utility, 153,212,500 to 153,227,500 Hz: 4 products
  order         1  2  3  4  5  6  7  total
  products      0  0  2  0  1  0  1      4
  with Fire     0  0  2  0  0  0  1      3
  with Medic    0  0  2  0  1  0  1      4
  with Sheriff  0  0  1  0  1  0  1      3

  order 3  153,220,000 Hz  2*Fire - Medic
  order 3  153,220,000 Hz  Fire + Medic - Sheriff
  order 5  153,220,000 Hz  3*Medic - 2*Sheriff
  and 1 more

Receiver Marine, 156,787,500 to 156,812,500 Hz: 0 products
```

A `with` row counts the products that a carrier takes part in, which are those that would go if it
were switched off. With no file, the site is read from standard input.

- `--list N` spells out each receiver's N lowest-order products. The default is 10. It doesn't
  change the counts.
- `--tasks N` sets how many tasks enumerate. The default is one for each core.

It exits with 1 for a mistake in the site, 2 for a wrong option or an unreadable file, 3 if the
report couldn't be written, and 4 if the census was cut short.

The work grows with nearly the seventh power of the number of transmitters. These times are for four
cores, and as many narrow receivers as transmitters. Memory stays under 20 MB, unless the lists are
long or there are hundreds of receivers.

| Transmitters | Products | Time |
|-:|-:|-:|
| 24 | 70 million | 0.2 s |
| 36 | 1.1 billion | 2 s |
| 48 | 8.1 billion | 11 s |
| 60 | 38 billion | 1 min |

## How far to trust it
The work is cut into *shares*. Tasks count the shares, and one tallying task adds up their counts.

**Proved,** for every site:
- The program writes a vector and its negation in exactly one way between them, which has that
  vector's order, frequency and carriers (src/vectors.stet).
- Every product is in exactly one share, at whatever depth the work is split (src/split.stet).
- In a share's counts, a receiver has each of the share's products once if its exact frequency is in
  the passband, edges included, and has nothing else. It never has one at zero frequency
  (src/walk.stet).
- The counts by order and by carrier are those of the products that were counted, and adding one
  tally to another loses and repeats nothing (src/tally.stet).

**Checked on every run:** the tallying task takes no share twice, and there's no report unless it
has taken them all.

**Only tested:**
- That the tasks bring each share's counts to the tally. Simulated runs reorder and cancel the
  tasks, and check throughout that no vector has been tallied twice.
- Reading the site, the number after "Examined", choosing the products to spell out, and the wording
  of the report.
- That nothing overflows, up to the highest frequencies that are accepted. An overflow would stop
  the program, and not give a wrong count.

The tests compare small sites with a slow model of the spec, and a site of 36 transmitters with
counts that come from multiplying polynomials.
