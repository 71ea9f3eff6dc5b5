# Reviews

## 2027-01-07, at d1d6394: no bug found

### For the owner to decide
README.md or NOTES.md names each of these, so none counts as a bug. The first could hurt most.

1. **A site that's cut short can give a false all-clear, with exit 0.** That sits badly with rule 6
   of NOTES.md. This site has one product in Watch, `2*Fire - Medic`:

       tx Fire 154280000
       tx Medic 155340000
       rx Watch 156787500 156812500 153212500 153227500

   Its first 65 bytes end after the first passband, and give "0 products". A last line that's cut
   to `tx Medic 15534` is taken as a carrier of 15,534 Hz, and a census never shows the carriers'
   frequencies. `cat missing | census` reports on an empty site, and exits with 0. Should an empty
   site, or a last line with no line end, be refused or warned of?
2. **Names that only look alike are two carriers.** If `tx Fire 154280000` is pasted a second time
   with a zero-width space (U+200B) after the name, it's accepted. A receiver on that frequency then
   has 8 products in place of 1, and two rows that both read `with Fire`. Should a name with an
   invisible character be refused?
3. **A product in two overlapping passbands of one receiver counts once.** So the total can be less
   than the sections that were added up by hand. This is the open question in NOTES.md, and once
   agrees with SPEC.md.

### What was tried
- **Answers.** About 5,900 random sites of up to five transmitters, as a census and with `--rank`.
  Every line matched a model written for this review, apart from spacing. They had equal carriers,
  the highest frequencies, edges on a product or 1 Hz off it, up to nine passbands that overlap in
  any order, repeaters that share a band, and `--list` and `--tasks` up to 2^63 - 1.
- **A large site.** With 60 transmitters and five passbands, the 7 billion products that landed
  matched multiplied polynomials at every order. It took 95 s.
- **Input.** Unpaired, reversed and oversized edges, joined and wrapped lines, odd names, digits and
  line ends, UTF-16, the same site twice, a link, wrong options, and the report piped back in.
- **Failures.** A full disk, closed input and output, and SIGINT, SIGTERM and SIGHUP in a census.
  None exited with 0, and the signals left no report.
- **Speed.** Four one-band sites gave the same output as the build before passbands (96e5a65), with
  median times from 16% less to 4% more. Scanners of up to 300,000 channels, an 80 GHz link among
  VHF carriers, and lists of a million each took under 12 s. A ranking of a small site uses only
  about one core: 2,000 repeaters took 10 s for 12 transmitters and 24 receivers, and 47 s for 6
  transmitters and 2,000 receivers.
