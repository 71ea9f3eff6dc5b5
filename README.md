# Parallel Product Census

Finds where intermodulation will land on a radio site. It enumerates every product of the
transmitters' carriers up to seventh order, on all cores, and reports for each receiver how many
land in its passband, of what orders and from which carriers.

## Running it
Build it with `stet release -o out/census`. Then describe the site in a file, say `hilltop.txt`,
with a line of `tx NAME HERTZ` for each transmitter and `rx NAME LOW HIGH` for each receiver:

```text
# Frequencies are in whole hertz.
tx Fire     154280000
tx Medic    155340000
tx Sheriff  156400000
rx Utility  153212500 153227500
rx Marine   156787500 156812500
```

```console
$ out/census --list 3 hilltop.txt
Examined 287 products of 3 transmitters, up to order 7.

Receiver Utility, 153,212,500 to 153,227,500 Hz: 4 products
  order         1  2  3  4  5  6  7  total
  products      0  0  2  0  1  0  1      4
  with Fire     0  0  2  0  0  0  1      3
  with Medic    0  0  2  0  1  0  1      4
  with Sheriff  0  0  1  0  1  0  1      3

  order 3  153,220,000 Hz  2*Fire - Medic
  order 3  153,220,000 Hz  Fire + Medic - Sheriff
  order 5  153,220,000 Hz  3*Medic - 2*Sheriff
  and 1 more

Receiver Marine, 156,787,500 to 156,812,500 Hz: 0 products
```

A `with` row counts the products that a carrier takes part in, which are those that would go if it
were switched off. With no file, the site is read from standard input.

- `--list N` spells out each receiver's N lowest-order products. The default is 10. It doesn't
  change the counts.
- `--tasks N` sets how many tasks enumerate. The default is one for each core.

It exits with 1 for a mistake in the site, 2 for a wrong option or an unreadable file, 3 if the
report couldn't be written, and 4 if the census was cut short from within. A signal such as Ctrl-C
ends it in the usual way. So does a closed pipe, as after `| head`, with 141. A census that doesn't
finish prints no report.

The work grows with nearly the seventh power of the number of transmitters. These times are for four
cores, and as many narrow receivers as transmitters. Memory stays under 20 MB, unless the lists are
long or there are hundreds of receivers.

| Transmitters | Products | Time |
|-:|-:|-:|
| 24 | 70 million | 0.2 s |
| 36 | 1.1 billion | 2 s |
| 48 | 8.1 billion | 11 s |
| 60 | 38 billion | 1 min |

## How far to trust it
The work is cut into *shares*. Tasks count the shares, and one tallying task adds up their counts.

**Proved,** for every site, number of tasks, split and order in which the tasks run:
- In the tally that's reported, a receiver has each product of order up to seven exactly once if its
  exact frequency is in the passband, edges included, and has nothing else. It never has one at zero
  frequency (src/exact.stet states this, and src/census.stet claims it).
- That holds of the spec's coefficient vectors, with a vector and its negation as one product
  (src/vectors.stet).
- No product is ever in a receiver's running total twice, and there's no final tally while a share
  is missing (src/ledger.stet).
- The tally's counts by order and by carrier are those of the products that it has (src/tally.stet).
- A product that's kept to be spelled out is one of that receiver's, is kept only once, and has its
  true frequency (src/tally.stet, src/exact.stet).
- Apart from `--help`, a run that exits with 0 has printed one whole report and nothing else. It's
  made from such a tally of the site that the parser returned, when given all that was read. Any
  failure, including a wrong option, has another exit code. A run whose census is cut short prints
  nothing on standard output, and exits with 4 (src/main.stet).

The proofs start at the parsed site, and stop at the tally that's handed to src/report.stet. They
don't say that a census finishes.

**Checked on every run:** the tallying task takes no share twice, and takes counts only if they're
for its own site and for the share that it dealt. It would stop the program otherwise. The proofs
rely on these checks, since they can't follow a message from one task to another.

**Only tested:**
- That a census finishes. Simulated runs reorder and cancel the tasks, and check throughout that no
  vector has been tallied twice.
- Reading the site, to its last line and however its lines end.
- That the products spelled out are the lowest, and as many as were asked for.
- Turning the tally into text, including the formulas, and the number after "Examined".
- That no accepted name makes a formula read as another product's.
- That the time keeps in step with the site's length, and that a product is only compared with the
  bands that are near it.
- That nothing overflows, up to the highest frequencies that are accepted. An overflow would stop
  the program, and not give a wrong count.

The tests compare the counts, the lists and every line of the report with a slow model of the spec,
for sites of up to eight carriers. They read back the formula of every product of seven carriers,
and work it out. A site of 36 transmitters is compared with counts that come from multiplying
polynomials, and its printed formulas are worked out too.
