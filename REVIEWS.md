# Reviews

## 2027-01-06, after "Ask for a whole folder"
One small bug, in how good a route is. No file was lost or repeated, no time was wrong, and nothing panicked.

### Bug: four stretches wind for 20% more than they would as four files
NOTES.md allows stretches of 5 to 200 neighbours at most 10% more winding than if each were planned as one file and then read through. Here are 75 files of 2,000 blocks, all wanted, in four stretches that are given by their first address and their number of files:

    echo 209000 13  240000 23  302000 20  365000 19 | xargs -n 2 | awk -v size=2000 '{
      printf "s%d/\t%d\t%d\n", NR, $1, $2 * size > "tmp/spans"
      for (i = 0; i < $2; i++) printf "s%d/%d\t%d\t%d\n", NR, i, $1 + i * size, size }' > tmp/tape
    tmp/main plan tmp/tape tmp/tape                                              # 0:08:26.500
    tmp/main plan tmp/spans tmp/spans | cut -f 1 | tmp/main replay tmp/tape -    # 0:08:17.500

- **The right answer** winds for at most 48.95 s. Reading the files takes 0:07:33.000 in any order, so reading through `s3/`, `s2/`, `s1/` and `s4/` winds for 44.5 s.
- **The plan** winds for 53.5 s. Shuffling the list didn't change that.
- **A second case** is `39000 19  102000 18  165000 11  206000 10` with `size=3000`. It winds for 44.5 s against 39.5 s, or 13% more.

It's rare, and cost seconds. These were the only two among 30,501 drawn lists of 2 to 7 nearby stretches of large files. In about 7,750 other lists of stretches, some from the made-up tape, the worst was 4.2% more.

### For the owner to decide
These follow the rules as they're written, but could hurt. Each was tried, and exits with 0 and no warning.
- **A catalogue that's cut short gives part of a folder.** With the made-up catalogue's first 201 lines, `vostok/core-01/` plans 200 of its 400 scans, where their names would be refused. A cut inside the last label sends that file to a cartridge `ICE00`. Should a catalogue need a last line ending, or a count?
- **A folder that begins with `# ` is a comment.** The list `# old/` gets an empty plan, though rule 9 says that a folder with no files is never passed over. In a catalogue, such a file's line is dropped.
- **Some requests after a tab are left out:** a misspelt folder, a real one in quotes or with a space after it, and a file whose name is all digits.
- **A file named `core/` beside `core/a`** is NOTES.md's open question. Its line in a plan asks for that file alone, but add a column of notes to the plan and it's the folder again. `replay` then read `core/a` twice, and gave 10.501 s for a plan of 5.451 s.
- **One line can ask for a slow plan.** `vostok/` in twelve cartridges is 156,212 files, and took 39 s with no sign of progress.

### What else was tried
- About 10,000 drawn catalogues and lists, through `plan` and `replay`, against a separate model of README.md's rules. They had nested, overlapping and empty folders, odd names, extra columns, CR LF, byte-order marks, files at the ends of wraps and bands, up to 12 cartridges and up to 64 drives. The files, the totals and each refusal's line all agreed. Each plan replayed in its printed time, and none was slower than its list with the repeats.
- Folders of exactly ten million files (3.4 s and 3.2 GB to replay), and one folder more. A thousand folders in twelve cartridges (0.2 s extra). Routes for 2 to 50 whole cores.
- A plan piped into `replay`, a link, a folder or a missing file as input, closed input and output, a full disk, and options out of range.

## 2027-01-06, a second look
One bug, against the same 10% rule as above, but on another kind of list, where it's common and costs minutes. No file was lost or repeated, no time was wrong, and nothing panicked.

### Bug: short stretches that lie a wrap apart wind for up to 38% more than they would as single files
NOTES.md allows 10% more. Here are a thousand files of 100 blocks, all wanted, in 200 stretches of five that begin every 50,000 blocks:

    awk -v size=100 -v first=0 'BEGIN { for (s = 0; s < 200; s++) { at = first + s * 50000
      printf "s%d/\t%d\t%d\n", s, at, 5 * size > "tmp/spans"
      for (i = 0; i < 5; i++) printf "s%d/%d\t%d\t%d\n", s, i, at + i * size, size } }' > tmp/tape
    tmp/main plan tmp/tape tmp/tape                                              # 0:36:21.000
    tmp/main plan tmp/spans tmp/spans | cut -f 1 | tmp/main replay tmp/tape -    # 0:30:05.000

- **The right answer** winds for at most 0:27:35.500. Reading takes 0:05:00.000 in any order, so reading each stretch through winds for 0:25:05.000.
- **The plan** winds for 0:31:21.000, or 25% more. Shuffling the list, or giving the tape a label, didn't change that.
- **The worst that was seen** has `size=2` and `first=3644`. It winds for 0:29:49.648 against 0:21:38.344, which is eight minutes or 38% more.

It happens with the made-up tape's own scans too. These wind for 0:27:54.068 against 0:24:59.072, or 12% more:

    tmp/main catalogue | awk 'NR > 1 && s < 200 && $2 >= 1000 + s * 50000 { if (!n++) at = $2
      printf "s%d/%s\t%d\t%d\n", s, $1, $2, $3
      if (n == 5) { printf "s%d/\t%d\t%d\n", s++, at, $2 + $3 - at > "tmp/spans"; n = 0 } }' > tmp/tape
    tmp/main plan tmp/tape tmp/tape                                              # 0:32:55.160
    tmp/main plan tmp/spans tmp/spans | cut -f 1 | tmp/main replay tmp/tape -    # 0:30:00.164

With other sizes, first addresses and 50 to 200 stretches, 24 of 48 lists of the first kind broke the rule. With other first addresses, 7 of 50 of the second kind did. So did 174 stretches of five files of 120 blocks that begin every 60,000, by 14%. But 367 lists that take 5 to 10 of the made-up scans in every 100 to 1,000, such as the tops of the cores, wound for at most 1.1% more.

### For the owner to decide
Each was tried, and exits with 0 and no warning. The files are those of README.md's first example.
- **A plan is accepted as a catalogue.** Its wraps become addresses, its offsets sizes, and its hops' prices labels. `plan tmp/plan.txt tmp/wanted.txt` plans 45 hours on 693 cartridges that don't exist. Should a catalogue that begins with a plan's heading be refused?
- **`replay` doesn't notice a plan that's cut short or stale.** The plan's first 501 lines replay in 0:16:43.858, with half of its files gone. A plan for `vostok/core-01/` also replays against `catalogue --seed 2`, where its wraps and offsets no longer fit.
- **A plan doesn't remember its drives.** README.md's plan for four drives says 0:22:13.977, and replays in 1:27:56.678 if `--drives 4` is forgotten.
- **Standard input can be given twice.** `cat tmp/tape.tsv | tmp/main plan /dev/stdin -` prints an empty plan.

### What else was tried
- The order of visits, against a separate model, on 1,500 drawn lists of 3 to 70 cartridges, half of them with many ties. Every plan had just the order that README.md gives, with each cartridge's route as it would be alone. Request order won in 19.
- Whether a repeat can make a list finish sooner than its plan, in 300,000 lists on that model alone. None did.
- A thousand random scans from each of 100 made-up tapes, which wound for 26 to 28 minutes, and 120 crowded or overlapping tapes. None took 4 seconds to plan.
- 24 shuffled lists that were built from a known route, out and back. No plan wound for 0.5% more than that route.
- About 10,400 drawn lists of stretches: whole or half wanted, evenly spaced, side by side, and at the ends of wraps and bands. Three broke the 10% rule, and each had over 160 short stretches.
- Odd numbers in a catalogue, the extremes of `--seed` and `--count`, odd paths, swapped arguments, and a catalogue or a plan joined to itself.
