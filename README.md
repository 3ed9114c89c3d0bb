# Tape Recall Planner

Tape Recall Planner is a command that puts the files you want from a tape in a good order to read them. A serpentine tape runs back and forth in many wraps, so files with distant addresses may lie side by side. A thousand scattered files keep the drive winding for hours in the order that they were asked for, and for minutes in the planned order. It also plans a recall from several cartridges, on several drives. The tape and the drives are simulated.

## Planning a recall
These commands build the program, make up some input, plan a recall and check the plan's time:

    stet build -o tmp/tape-recall

    tmp/tape-recall catalogue > tmp/tape.tsv                    # make up a tape of ice-core scans
    tmp/tape-recall sample tmp/tape.tsv > tmp/wanted.txt        # ask for a thousand of them
    tmp/tape-recall plan tmp/tape.tsv tmp/wanted.txt > tmp/plan.txt
    tmp/tape-recall replay tmp/tape.tsv tmp/plan.txt            # run it on the drive: 0:32:05.080

Planning takes about two seconds. The plan has a line for each read, with where the file starts and what the hop to it costs, and then the comparison:

    # name	wrap	offset	hop_ms
    gisp2/core-05/section-069.tif	28	70	640
    dome-c/core-29/section-167.tif	180	729	3682
    ...

    # 1,000 files         winding      reading         total
    # this plan       0:26:51.328  0:05:13.752   0:32:05.080
    # address order   4:37:24.692  0:05:13.752   4:42:38.444
    # request order  10:55:51.140  0:05:13.752  11:01:04.892

"Winding" is all the time between reads, including wrap changes, reversals and the final rewind.

`catalogue` and `sample` take `--seed N` to make up other input, and `sample` takes `--count N` to pick another number of files.

## Your own files
A **catalogue** says what's on the tape. It has a line for each file: its name, its address and its size in blocks, with tabs between.

    # name	address	blocks
    vostok/top.tif	1000	100
    vostok/base.tif	85000	200
    law/top.tif	20000	100

A **list** says what you want. It has a name or a folder on each line.

    # for the paper
    law/top.tif
    vostok/

Save those as tmp/mine.tsv and tmp/mine.txt, and this plans all three files:

    tmp/tape-recall plan tmp/mine.tsv tmp/mine.txt

In a list's place, `-` reads one from standard input. In a catalogue and in a list, blank lines are skipped. So are comments, which begin with `#` and a space, so no file can have a name that begins that way.

For several cartridges, a catalogue's fourth column gives each file's label, which is 1 to 16 ASCII letters and digits. Then every file needs one, and no label may be a file's name. With or without labels, names are unique across the whole catalogue.

### Folders
A first column that ends with `/` is a **folder**, for `plan` and `replay` alike:

    echo vostok/core-01/ | tmp/tape-recall plan tmp/tape.tsv -      # all 400 scans of one core

It stands for every file whose name begins with exactly that text, at any depth and on any cartridge, as if you had written their names in its place in the catalogue's order. There are no wildcards, and case and spaces matter. Folders and names may be mixed, and may overlap.

## Several cartridges
These commands make up twelve cartridges, and plan a thousand files from them on four drives:

    tmp/tape-recall catalogue --cartridges 12 > tmp/tapes.tsv
    tmp/tape-recall sample tmp/tapes.tsv > tmp/wanted.txt
    tmp/tape-recall plan --drives 4 tmp/tapes.tsv tmp/wanted.txt > tmp/plan.txt
    tmp/tape-recall replay --drives 4 tmp/tapes.tsv tmp/plan.txt    # 0:22:12.829

That takes about a second to plan. Each visit's reads follow a line that runs from the start of mounting to the end of putting away:

    # name	wrap	offset	hop_ms
    # ICE006 in drive 1 from 0:00:00.000 to 0:07:59.352
    neem/core-191/section-093.tif	180	172	2844
    ...

    # 1,000 files    mounts       winding      reading        finish
    # this plan          12   1:12:56.864  0:04:58.170   0:22:12.829
    # address order      12   9:54:04.200  0:04:58.170   2:45:10.696
    # request order     917  28:22:31.760  0:04:58.170  11:25:31.754

Winding and reading are summed over all drives, with no mounting, putting away or waiting. Address order is by label, and then by address.

A **visit** is a run of consecutive reads on one cartridge. It takes 30 seconds to mount, then the drive's time for those reads with the rewind, and then 20 seconds to put away. Drives are numbered from 1, and begin empty. Visits are handed out in the list's order, each to the drive that's free first, or the lowest-numbered on a tie. If the cartridge is still in another drive, the visit's drive waits until it has been put away. The recall finishes when every cartridge is put away.

`--drives` is 1 by default, and it and `--cartridges` take 1 to 64. A catalogue without labels is one tape that's already mounted, whatever `--drives` says.

## Limits and refusals
### Catalogues
- The last line needs a line ending, even if it's blank or a comment. Without one, the catalogue may have been cut short, and is refused. An empty catalogue is accepted.
- A cut exactly between two lines can't be seen, so a folder then lacks the files that were lost, with no message.
- A plan's lines can look like a catalogue's, so a catalogue is refused if its first line is exactly a plan's heading, apart from a byte-order mark and the line ending. On a later line, that heading is a comment. A plan without its heading isn't recognised.

### Lists
- A list needs no final line ending. A very long one is accepted, but can be slow to plan, as "How long it takes" shows.
- A list is refused, with the line's number, if a name isn't in the catalogue, if a folder holds no file, or if its folders have come to more than ten million files, counting repeats.
- Each name or folder needs its own line. A list is refused if any column after a line's first is exactly the name of another file, or is a folder that holds one. Other columns ask for nothing, so they can hold your notes.
- A column of nothing but the digits 0 to 9 never counts as a name after a tab, so that a plan or a catalogue is a list too. So if a file's name is all digits and you put it after a tab, it's left out with no message.
- If a file's own name ends with `/`, that name is still a folder, which holds the file. The one exception is the file's line in a plan, with its wrap, its offset and a hop's price. That asks for the file alone, however many columns of notes follow, so that the plan replays in its printed time. Those columns are checked as in any list.

### Replaying a plan
- A plan doesn't remember how many drives it was made for, so `replay` needs `--drives` again. Without it, you get the time on one drive, with no message.
- `replay` reads a plan as it does any list, so it doesn't notice one that's cut short or stale. It times the files that are still listed, at the places that the catalogue now gives them.

### Exit codes
The exit code is 1 for input that's wrong, 2 for a bad command line or an unreadable file, and 3 if the answer or the help couldn't be written. If a pipe's reader goes away, as `head` does, it's 141.

## The tape and the drive
The tape has 208 wraps in 4 bands, and a wrap holds 50,000 blocks of 1 MB. Even wraps run away from the load point, and odd ones back. The figures are in src/tape.stet.

| Motion | Time |
|-|-|
| Read a block | 3 ms |
| Wind past a block | 2 ms, or 100 s from end to end |
| Reverse | 2.5 s |
| Change wrap | 0.5 s, and 2 s more if that changes band |

A file that's read in the direction the tape is moving needs no reversal if it's ahead, and two if it's behind. A file that's read the other way needs one.

## How it plans
One tape's route is found in five steps (src/plan.stet):
1. It builds a greedy route, always hopping to the cheapest unread file (src/greedy.stet).
2. It builds another route by reordering pieces of address order, as described below.
3. It takes the fastest of those two routes and request order.
4. It relocates runs of up to 8 reads, never reversing them, until none that it tries saves time, for at most 200 passes (src/tour.stet).
5. It anneals, accepting small losses for up to 10 million tries, and keeps the fastest route that any round ended with (src/improve.stet).

Step 2 lets stretches of neighbouring files move whole. It does these three things with at most 7 pieces, and then again with 15, 31 and so on up to 1,023. Each time, it keeps the fastest route so far.
- **It cuts** the route into pieces at its dearest hops (src/pieces.stet).
- **It relocates and anneals** the pieces as steps 4 and 5 do reads, but more daringly. A quarter of the tries join any two pieces, and the longer they are, the larger the loss that's accepted.
- **It matches** the same pieces, by finding the cheapest way to give each a different follower. That can make several rings, which it splices into one route (src/matching.stet).

With labels, each cartridge that holds a wanted file gets one visit, with the route that its files would get alone (src/library_plan.stet). The visits are ranked longest first, with ties by label in ASCII order. With up to eight, it tries every order, and takes the best-ranked of those that finish soonest. With more, it takes the ranked order, or label order if that's sooner (src/lineup.stet). If request order finishes sooner still, that's the plan.

## How long it takes
All 104,135 files of the made-up tape take about 7 seconds. Beyond that the time grows with the square of the count, and 400,000 took a minute. That sets in sooner if files overlap: 80,000 at one address took 36 seconds.

Reading a catalogue of 64 full cartridges takes about 4 seconds and 2 GB. All 1,248,212 files of twelve cartridges take about 90 seconds to plan.

All of a list's folders are found in one pass over the catalogue (src/folders.stet). For a thousand folders in twelve cartridges, that adds about 0.2 seconds, though their 400,000 files then take about 40 seconds to plan. Ten cores take about 7. Replaying ten million files from several cartridges takes about 4 seconds and 3.5 GB.

## What's proved
The compiler proves these for every input, when you run `stet prove`.

**One tape's plan, as it's printed.** For any catalogue without labels and any list that are accepted (`plan_output` in src/main.stet):
- Read back as a list, the plan has every requested file exactly once, and no other file.
- Each file's line has its own wrap and offset, and the price of the hop to it.
- Each row of the comparison has its own order's times. The total is exactly what the simulated drive takes to replay that order, and `replay` prints the drive's time.
- The drive takes no longer on the plan than on address order, or on request order, with or without its repeats.

**A plan for several cartridges, as it's printed.** For any catalogue with labels and any list that are accepted, and any number of drives (`library_plan_output` in src/main.stet, and src/library_plan.stet):
- Read back as a list, the plan has every requested file exactly once, and no other file. Each is under a visit to its own cartridge, with its wrap, its offset and the price of the hop to it.
- The visits, their drives and times, and the finish are what `replay` works out for that list with as many drives.
- Each row of the comparison has its own order's mounts, winding, reading and finish.
- The plan finishes no later than address order, or request order without its repeats.

**Drives and visits** (src/library.stet), for a plan or any other list:
- No cartridge is ever in two drives at once, and no drive holds two cartridges.
- Each visit has the reads, the drive and the times that "Several cartridges" above gives it, and `replay` prints the time when the last is put away.

**The input** (src/catalogue/). Once it has been read as UTF-8 text of at most 4 GB:
- Each line of a catalogue, other than blanks and comments, gives one file with the name, address, size and label that it says. There are no other files.
- A catalogue is refused just when it breaks a rule in "Your own files" or "Limits and refusals" above, or in NOTES.md. So one that stops in the middle of a line is never accepted, and nor is any plan as it was printed.
- A list gives the files of each of its lines in turn. A name gives the catalogue's file of that name. A folder gives all of its files, in the catalogue's order, and no others. But a plan's line for a file whose own name ends with `/` gives just that file.
- A plan with notes after the last column of any of its files' lines gives the same reads in the same order, unless it's refused as below.
- A list is refused if a line's first column is a folder with no files. After a tab or in a comment, such a folder is ignored.
- A list is also refused for an unknown name as a first column, another file's name after a tab, a folder after a tab that holds a file, folders that come to more than ten million files, or a line ending other than LF or CR LF. Every other list is accepted.
- If a list is accepted, every file whose name fills any column, outside a comment, is among those requested, unless the name is all digits.

**The tape** (src/tape.stet, src/cost.stet). Each file starts and ends where "The tape and the drive" above puts it, and each hop and each read costs what that section says. That holds for both the prediction and the simulated drive.

**Finishing.**
- If a command exits with 0, it printed its whole answer and nothing else. It exits with 3 just when it's told that a write failed. Both go for help too.
- The command never panics, on any input. It can still run out of memory.
- Parsing the input, planning, wording the plan and replaying always end.
- For one tape's route, relocating and annealing make at most 10 million tries, and 16,000 more for each file and for the load point. That's about 26 million for a thousand files, which usually take 12 million.

The proofs take Stet's own libraries at their word, as on what a line, a number or a control character is.

## What's only tested
These are only tried on examples and drawn inputs, when you run `stet test --scripts`.
- How long planning takes. The proof counts tries and not seconds, and puts no limit on the work of the greedy route or the matching. Scripts time a thousand files on the made-up tape and on seven awkward ones, the whole tape, and a thousand files from 8, 12 and 64 cartridges.
- How long finding folders takes. A script times a thousand of them in twelve cartridges.
- That the search finds good routes, with minutes of winding and not hours. Its parts, including the matching, are compared with plain versions, and on 7 files its answer is compared with every possible order.
- That stretches of neighbouring files wind for at most 10% more than if each were planned as one file. That's tried on lists from the made-up tape, on lists that once broke the rule, and on drawn lists of up to a thousand files: scattered, evenly spaced, touching, and leading on from each other. No list is known to break the rule, though the search doesn't guarantee it.
- That each cartridge gets one visit with the route that it would get alone, unless request order is sooner, and which order the visits go in. For up to six visits, that's compared with a plain version on drawn lengths.
- That a plan for several cartridges finishes no later than the list does with its repeats.
- That the plan is the same on every machine, by one plan's checksum, and that ties in address order keep their request order.
- That the command opens the files that it's given and exits with 0 if they're good, that `--drives` and `--cartridges` refuse other values, and the wording, line number and exit code of a refusal.
- The spacing of the comparison's columns.
- What `catalogue` makes up and prints, and which files `sample` picks.
