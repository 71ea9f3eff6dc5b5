# Parallel Product Census

This program tells an engineer where intermodulation will land on a radio site. Transmitters mix in
amplifiers and rusty joints, and make *products* at sums and differences of their carriers, such as
2A − B. A product's *order* is how many carriers go into it, counting repeats, so that one is of
order 3.

The program works out every product up to order 7, on all cores. Its *census* says how many land in
each receiver's passbands, of what orders and from which carriers. It can also rank the candidate
frequencies for a new transmitter.

## Taking a census
Build the program with `stet release -o out/census`. Then describe the site in a file, with a line
of `tx NAME HERTZ` for each transmitter and `rx NAME LOW HIGH` for each receiver. Save this one as
`hilltop.txt`:

```text
# Frequencies are in whole hertz.
tx Fire     154280000
tx Medic    155340000
tx Sheriff  156400000
rx Utility  153212500 153227500
rx Marine   156787500 156812500
```

This command takes its census, and lists up to three products for each receiver:

```console
$ out/census --list 3 hilltop.txt
Examined 287 products of 3 transmitters, up to order 7.

Receiver Utility, 153,212,500 to 153,227,500 Hz: 4 products
  order         1  2  3  4  5  6  7  total
  products      0  0  2  0  1  0  1      4
  with Fire     0  0  2  0  0  0  1      3
  with Medic    0  0  2  0  1  0  1      4
  with Sheriff  0  0  1  0  1  0  1      3

  order 3  153,220,000 Hz  2*Fire - Medic
  order 3  153,220,000 Hz  Fire + Medic - Sheriff
  order 5  153,220,000 Hz  3*Medic - 2*Sheriff
  and 1 more

Receiver Marine, 156,787,500 to 156,812,500 Hz: 0 products
```

Four products land in Utility, and Marine is clear. The `products` row counts them by order. A
`with` row counts those that a carrier takes part in, which are those that would go if it were
switched off. The list starts with the lowest orders.

## Ranking candidates
Write a line of `try NAME HERTZ` for each transmitter that you might build. For a repeater, which
brings its own receiver, write `try NAME HERTZ LOW HIGH`. Add these lines to `hilltop.txt`, and run
the program with `--rank`:

```text
try Ch1  153750000
try Ch2  151115000  151707500 151722500
try Ch3  158745000  157452500 157467500
```

```console
$ out/census --rank --list 2 hilltop.txt
Ranked 3 candidates for a site of 3 transmitters, up to order 7.

  rank  candidate  1  2  3  4  5  6  7  total
     1  Ch2        0  0  0  0  0  0  0      0
     2  Ch1        0  0  1  0  1  0  2      4
     3  Ch3        0  0  2  0  1  0  1      4

Candidate Ch2, 151,115,000 Hz, receiving 151,707,500 to 151,722,500 Hz: 0 new hits

Candidate Ch1, 153,750,000 Hz: 4 new hits
  order       1  2  3  4  5  6  7  total
  in Utility  0  0  1  0  1  0  2      4

  order 3  153,220,000 Hz  in Utility  2*Ch1 - Fire
  order 5  153,220,000 Hz  in Utility  Sheriff + 2*Ch1 - 2*Medic
  and 2 more

Candidate Ch3, 158,745,000 Hz, receiving 157,452,500 to 157,467,500 Hz: 4 new hits
  order   1  2  3  4  5  6  7  total
  in Ch3  0  0  2  0  1  0  1      4

  order 3  157,460,000 Hz  in Ch3  Medic + Sheriff - Fire
  order 3  157,460,000 Hz  in Ch3  2*Sheriff - Medic
  and 2 more
```

Each candidate is judged alone. A *hit* is one product in one receiver. A candidate's new hits are
the products that it takes part in, in the existing receivers, and every product in its own. The
candidate with the fewest of order 1 is best, then the one with the fewest of order 2, and so on.
The total decides nothing. Equals share a rank, and stay in the file's order.

## How far to trust it
The counting and the ranking are proved. Reading your file and turning the results into text are
only tested. The work is cut into *shares*, which tasks count, and one tallying task adds up their
counts.

### What is proved
These hold for every site, number of tasks, split and order in which the tasks run.
- A receiver counts each product of order up to seven exactly once if its exact frequency is in any
  of its passbands, edges included, and counts nothing else. It never counts one at zero frequency,
  or in a gap between its passbands (src/exact.stet, src/census.stet).
- A product here is the spec's vector of coefficients, and a vector and its negation are one product
  (src/vectors.stet).
- The order of a receiver's passbands doesn't change which products are counted for it, or which are
  a candidate's new hits (src/exact.stet, src/gain.stet).
- No product is ever in a receiver's running total twice, and there's no final total while a share
  is missing (src/ledger.stet).
- Each product is counted under its own order and its own carriers, and no others (src/tally.stet).
- A product that a census lists for a receiver does land there, is listed only once, and has its
  true frequency (src/tally.stet, src/exact.stet). The lists in a ranking are only tested.
- A candidate's counts, by order and by receiver, have each of its new hits exactly once, and
  nothing else (src/trial.stet, src/harm.stet). Those hits are just what the census would gain if it
  were added, and don't depend on the other candidates (src/gain.stet).
- A ranking has each candidate once, and its rank is one more than the number that are better. None
  comes before, or shares a rank with, one that has fewer new hits at the lowest order where they
  differ (src/ranking.stet).
- Apart from `--help`, a run that exits with 0 has read its input to the end, finished counting, and
  printed one report and nothing else. Any failure, including a wrong option, has another exit code.
  If the counting tasks give up early, the run prints no report and exits with 4 (src/main.stet).

The proofs don't say that a run finishes, or what a signal such as Ctrl-C does.

### What is checked on every run
The tallying task takes no share twice, and takes counts only if they're for its own census and for
the share that it dealt. It would stop the program otherwise. The proofs rely on these checks, since
they can't follow a message from one task to another.

### What is only tested
- A census or a ranking finishes. Simulated runs reorder and cancel the tasks, and check throughout
  a census that no vector has been tallied twice.
- The site is read to its last line, or else refused, however its lines end and whichever spaces
  they have.
- A name with an invisible character is refused.
- A correct line is refused if any of its frequencies is split into groups of three digits.
- A run that's stopped by a signal while it counts prints no report.
- The products that a census lists are the lowest, and as many as were asked for.
- The order of a receiver's passbands changes nothing in either report's text but its heading.
- The hits that are listed for a candidate are its lowest new hits, each listed once, with the right
  frequency and receiver.
- A candidate's `in` rows are in the file's order, and so are equal candidates.
- The text of a report matches the results, including its formulas and the number after "Examined".
- No accepted name makes a formula read as another product's, in the order that it's printed.
- Unicode's bidirectional rules move nothing in a report but a name's own characters. That test
  needs FriBidi, and is skipped without it.
- Ranking 100 candidates for 24 transmitters and 24 receivers takes less CPU time than 100 censuses.
  That target is for repeaters with bands of up to 1 MHz, and the test's are 12.5 kHz.
- The time keeps in step with the site's length, and a product is only compared with the bands that
  are near it.
- Nothing overflows, up to the highest frequencies that are accepted. An overflow would stop the
  program, and not give a wrong count.

The tests compare the counts, the lists and every line of both reports with a slow model of the
spec, for sites of up to eight carriers. They read back the formula of every product of seven
carriers, and work it out. A site of 36 transmitters is compared with counts that come from
multiplying polynomials, and its printed formulas are worked out too. Five of 100 candidates for a
site of 24 are compared with a census that has each one added.

## Reference

### Options
The command is `census [--rank] [--list N] [--tasks N] [FILE]`. With no file, it reads the site from
standard input.

- `--rank` prints a ranking of the candidates in place of the census. Without it, `try` lines are
  only checked.
- `--list N`, or `-l N`, spells out each receiver's N lowest-order products, or each candidate's N
  lowest hits across all its receivers. The default is 10. It doesn't change the counts.
- `--tasks N`, or `-t N`, sets how many tasks share the work. The default is one for each core.

### The site's file
A `#` starts a comment anywhere on a line. Lines end with LF or CR LF. Any other line break that
splits a line, such as a bare CR or U+2028, is refused, even in a comment. The first wrong line
stops the run, and is reported by its number.

The site is whatever was read to the end of the input, so a file that was cut short can pass for a
smaller site. It may have no transmitters or no receivers, but `--rank` needs a candidate.

### Frequencies and passbands
Frequencies are in whole hertz. A carrier is from 1 to 1,317,624,576,693,539,401 Hz, so that seven
add up within 64 bits. A passband's edges are from 0 to 2^63 - 1, and may be equal.

An `rx` line may have any number of pairs of edges, in any order, as in `rx NAME LOW HIGH LOW HIGH`:

```text
rx Watch  156787500 156812500  157087500 157112500
```

The receiver has one section, whose heading gives the passbands as they were written:

```text
Receiver Watch, 156,787,500 to 156,812,500 Hz and 157,087,500 to 157,112,500 Hz: 0 products
```

The total, the table and the list cover all of its passbands together, and so do `--list N` and its
`in` row in a ranking. Where its passbands overlap, a product counts once. An edge without a partner
is a mistake in the site. A `try` line has one passband at most.

Digits can't be in groups, since `462 556 250` would read as three frequencies. So on an `rx` line
with several passbands, and on a `try` line, every high edge must be at least 1,000 Hz. A low edge
may still be 0, and a receiver with just one passband has no such limit.

### Names
A name is one word. It's refused if it has a control character, a Unicode space, or an invisible
character (Unicode's Default_Ignorable_Code_Point), such as a zero-width space or joiner.

A transmitter's or a candidate's name can't read as part of a formula. So it can't start with `+`,
`-` or a multiple such as `2*`, however many digits that has. `D*Star` and `2m-Link` are accepted.

No two transmitters share a name, nor do two receivers, but a transmitter and a receiver may. A
candidate can't share its name with anything else. Names are compared byte for byte, so two that
only look alike are different names.

### Right-to-left names
A name may be in a right-to-left script, such as Hebrew or Arabic. If it has a character in
U+0590–08FF, U+FB1D–FDFF, U+FE70–FEFF, U+10800–10FFF or U+1E800–1EFFF, both reports print it between
two left-to-right marks (U+200E), so that formulas and rows are shown in their order. The marks take
no room in a column. Leave them out if you copy such a name back into a site.

The name itself is still laid out from the right, and one that only *shows* as starting with a
multiple is accepted. So a Hebrew letter followed by `*2` shows as `2*` and that letter, and can be
mistaken for another carrier's second harmonic.

### Exit codes
| Code | Meaning |
|-:|-|
| 0 | The whole report was printed. |
| 1 | The site has a mistake, or `--rank` found no `try` line. |
| 2 | An option is wrong, or the file couldn't be read. |
| 3 | The report couldn't be written. |
| 4 | The census was cut short from within. |
| 101 or 102 | The program ran out of memory, and printed no report. A bug that stops it gives 101 too. |
| 141 | The output's pipe was closed, as after `head`. |

A signal such as Ctrl-C ends the program in the usual way. A census or a ranking that doesn't finish
prints no report.

### Time and memory
The work grows with nearly the seventh power of the number of transmitters. These times are for four
cores, and as many narrow receivers as transmitters. Memory stays under 20 MB, unless the lists are
long or there are hundreds of receivers.

| Transmitters | Products | Time |
|-:|-:|-:|
| 24 | 70 million | 0.2 s |
| 36 | 1.1 billion | 2 s |
| 48 | 8.1 billion | 11 s |
| 60 | 38 billion | 1 min |

With 24 transmitters and 24 receivers, a candidate takes about 0.6 of a census's time, and any
repeaters take about one more census between them. Each hit adds to that, so a repeater whose band
is as wide as 100 MHz can take as long as two or three censuses.

## Working on the program
Run `stet test` as you edit. A change has to pass `stet prove --thorough`, and then
`stet test --thorough --scripts`. NOTES.md has the rules that it must keep.

src/main.stet reads a site with src/site_file.stet, counts with src/census.stet or src/trial.stet,
and prints with src/report.stet. src/exact.stet says what a right census is. A module's tests are
beside it, those of the whole command are in src/main.tests and src/end_to_end/, and the scripts in
test/ try the built program.
