# Reviews

The owner has since decided all the questions in these two reviews. README.md and NOTES.md have the
rules as they stand.

## 2027-01-07, at d1d6394: no bug found

### For the owner to decide
README.md or NOTES.md names each of these, so none counts as a bug. The first could hurt most.

1. **A site that's cut short can give a false all-clear, with exit 0.** That sits badly with rule 6
   of NOTES.md. This site has one product in Watch, `2*Fire - Medic`:

       tx Fire 154280000
       tx Medic 155340000
       rx Watch 156787500 156812500 153212500 153227500

   Its first 65 bytes end after the first passband, and give "0 products". A last line that's cut
   to `tx Medic 15534` is taken as a carrier of 15,534 Hz, and a census never shows the carriers'
   frequencies. `cat missing | census` reports on an empty site, and exits with 0. Should an empty
   site, or a last line with no line end, be refused or warned of?
2. **Names that only look alike are two carriers.** If `tx Fire 154280000` is pasted a second time
   with a zero-width space (U+200B) after the name, it's accepted. A receiver on that frequency then
   has 8 products in place of 1, and two rows that both read `with Fire`. Should a name with an
   invisible character be refused?
3. **A product in two overlapping passbands of one receiver counts once.** So the total can be less
   than the sections that were added up by hand. This is the open question in NOTES.md, and once
   agrees with SPEC.md.

### What was tried
- **Answers.** About 5,900 random sites of up to five transmitters, as a census and with `--rank`.
  Every line matched a model written for this review, apart from spacing. They had equal carriers,
  the highest frequencies, edges on a product or 1 Hz off it, up to nine passbands that overlap in
  any order, repeaters that share a band, and `--list` and `--tasks` up to 2^63 - 1.
- **A large site.** With 60 transmitters and five passbands, the 7 billion products that landed
  matched multiplied polynomials at every order. It took 95 s.
- **Input.** Unpaired, reversed and oversized edges, joined and wrapped lines, odd names, digits and
  line ends, UTF-16, the same site twice, a link, wrong options, and the report piped back in.
- **Failures.** A full disk, closed input and output, and SIGINT, SIGTERM and SIGHUP in a census.
  None exited with 0, and the signals left no report.
- **Speed.** Four one-band sites gave the same output as the build before passbands (96e5a65), with
  median times from 16% less to 4% more. Scanners of up to 300,000 channels, an 80 GHz link among
  VHF carriers, and lists of a million each took under 12 s. A ranking of a small site uses only
  about one core: 2,000 repeaters took 10 s for 12 transmitters and 24 receivers, and 47 s for 6
  transmitters and 2,000 receivers.

## 2027-01-07, at 0f401b4: no bug found

This looked where the review above didn't. Its three questions are still open.

### For the owner to decide
None of these counts as a bug, since each report is right, byte for byte, for the site as README.md
and NOTES.md say that it's read. The first two could mislead a user.

1. **Hebrew names can make a report read wrongly,** in a viewer that lays out right-to-left text.
   Name the two transmitters above `אש` (Fire) and `מדא` (Medic). The program prints
   `2*Fire - Medic`, but the Unicode bidirectional algorithm shows `2*Medic - Fire`, which is
   another product, at 156,400,000 Hz. It reverses the `with` rows too, so their counts stand under
   the wrong orders. That was seen with FriBidi on left-to-right lines, and not on a screen.
   README.md lists as tested that no accepted name makes a formula read as another product's.
   Should the report keep such names in place, or should they be refused?
2. **Pasted edges can give a false all-clear, with exit 0.** Only the heading shows it.

       tx A 462662500
       tx B 462762500
       rx FRS1 462 556 250 462 568 750

   Those edges have their digits in groups, and are taken as three passbands below 1 kHz. The
   report says "0 products", though `2*A - B` lands in the band that was meant. Most grouped edges
   are refused, as reversed. Likewise, if no-break spaces (U+00A0) join a receiver's name to its
   first two edges, they become part of the name, and only its other passbands are counted. Should
   a band below 1 kHz be warned of, and a receiver's name with a Unicode space be refused?
3. **Wide repeaters miss the speed that the ranking's ticket asked for,** as README.md warns. That
   was 100 candidates in less time than 100 censuses, for 24 transmitters and 24 receivers. Near
   700 MHz, repeaters with bands of 12.5 kHz took as long as 62 censuses, 10 MHz 84, 20 MHz about
   100, and 100 MHz 223, or 36 s. Is the target just for narrow bands?
4. **Two contrived names get past NOTES.md's rule against starting with a multiple.** One is `2*A`
   after a zero-width space, which then looks just like A's second harmonic. The other is
   `18446744073709551616*A`, which is harmless, since no product has such a multiple.

### What was tried
- **Answers on larger sites.** 173 random sites of 6 to 11 transmitters, as a census and with
  `--rank`, with lists of up to 3,000. All 256,000 lines matched a new model, apart from spacing. It
  took a candidate's hits as the difference of two censuses. The sites had carriers on a grid in up
  to three bands, so many ties, and mixed lines and line ends. Names included `tx`, `total`, `2`,
  `A-B`, `{x}` and Japanese.
- **Where the site comes from.** Named pipes, one that stalled for 35 s, `<(…)`, /dev/stdin, a
  non-blocking pipe, a terminal, a partly read file, a file name that isn't UTF-8, and a file that
  was rewritten during the run. All gave the right report. A folder, and a terminal that hung up,
  exited with 2.
- **Where the report goes.** Slow and non-blocking pipes, and the site's own file, got all of it. A
  limit on file size exited with 3, and a closed pipe with 141.
- **The machine.** A census and a ranking were each suspended for 65 s, and sent SIGHUP under nohup,
  and their reports were unchanged. So was a census's on one core, with `STET_CORES=256`, and with
  few file handles or a small stack. Running out of memory exited with 102, and printed no report.
- **Speed and memory.** By the clock, ranking 100 repeaters of up to 1 MHz took as long as 54 to 74
  censuses, on nine sites. README.md's times held, and 60 transmitters took 7 MB. With 24
  transmitters, twenty receivers of 25 to 1,300 MHz took 10 s, and 20,000 narrow ones took 13 s and
  256 MB, or 758 MB with `--tasks 600`.
