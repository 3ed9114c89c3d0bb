# Reviews

## 2027-01-06, after "Ask for a whole folder"
One small bug, in how good a route is. No file was lost or repeated, no time was wrong, and nothing panicked.

### Bug: four stretches wind for 20% more than they would as four files
NOTES.md allows stretches of 5 to 200 neighbours at most 10% more winding than if each were planned as one file and then read through. Here are 75 files of 2,000 blocks, all wanted, in four stretches that are given by their first address and their number of files:

    echo 209000 13  240000 23  302000 20  365000 19 | xargs -n 2 | awk -v size=2000 '{
      printf "s%d/\t%d\t%d\n", NR, $1, $2 * size > "tmp/spans"
      for (i = 0; i < $2; i++) printf "s%d/%d\t%d\t%d\n", NR, i, $1 + i * size, size }' > tmp/tape
    tmp/main plan tmp/tape tmp/tape                                              # 0:08:26.500
    tmp/main plan tmp/spans tmp/spans | cut -f 1 | tmp/main replay tmp/tape -    # 0:08:17.500

- **The right answer** winds for at most 48.95 s. Reading the files takes 0:07:33.000 in any order, so reading through `s3/`, `s2/`, `s1/` and `s4/` winds for 44.5 s.
- **The plan** winds for 53.5 s. Shuffling the list didn't change that.
- **A second case** is `39000 19  102000 18  165000 11  206000 10` with `size=3000`. It winds for 44.5 s against 39.5 s, or 13% more.

It's rare, and cost seconds. These were the only two among 30,501 drawn lists of 2 to 7 nearby stretches of large files. In about 7,750 other lists of stretches, some from the made-up tape, the worst was 4.2% more.

### For the owner to decide
These follow the rules as they're written, but could hurt. Each was tried, and exits with 0 and no warning.
- **A catalogue that's cut short gives part of a folder.** With the made-up catalogue's first 201 lines, `vostok/core-01/` plans 200 of its 400 scans, where their names would be refused. A cut inside the last label sends that file to a cartridge `ICE00`. Should a catalogue need a last line ending, or a count?
- **A folder that begins with `# ` is a comment.** The list `# old/` gets an empty plan, though rule 9 says that a folder with no files is never passed over. In a catalogue, such a file's line is dropped.
- **Some requests after a tab are left out:** a misspelt folder, a real one in quotes or with a space after it, and a file whose name is all digits.
- **A file named `core/` beside `core/a`** is NOTES.md's open question. Its line in a plan asks for that file alone, but add a column of notes to the plan and it's the folder again. `replay` then read `core/a` twice, and gave 10.501 s for a plan of 5.451 s.
- **One line can ask for a slow plan.** `vostok/` in twelve cartridges is 156,212 files, and took 39 s with no sign of progress.

### What else was tried
- About 10,000 drawn catalogues and lists, through `plan` and `replay`, against a separate model of README.md's rules. They had nested, overlapping and empty folders, odd names, extra columns, CR LF, byte-order marks, files at the ends of wraps and bands, up to 12 cartridges and up to 64 drives. The files, the totals and each refusal's line all agreed. Each plan replayed in its printed time, and none was slower than its list with the repeats.
- Folders of exactly ten million files (3.4 s and 3.2 GB to replay), and one folder more. A thousand folders in twelve cartridges (0.2 s extra). Routes for 2 to 50 whole cores.
- A plan piped into `replay`, a link, a folder or a missing file as input, closed input and output, a full disk, and options out of range.
