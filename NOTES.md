# Notes

## Open questions
- **Does a recall include the rewind?** The spec doesn't say. A cartridge has to be rewound before it can be unloaded, so every time here runs from the load point back to the load point.
- **What if a file is requested twice?** "Exactly once" is taken at its word: the file is read once. Request order is then the order of first mentions.
- **Is "minutes and not hours" owed for any thousand files?** It's taken to be about scans picked at random from a tape like the made-up one, since no order can give it for every list. A thousand of that tape's scans that lie side by side in ten stacks, all on outward wraps, wind for at least 95 minutes. A thousand files of 5 GB on outward wraps need nearly three hours.
- **Is the route good enough for files in clusters?** The search tries just the 8 cheapest hops from each file, and moves at most 8 reads, so it seldom reorders whole clusters. Fifty clusters of twenty small files wind for about 20 minutes where 5 or 6 would do, and scattered files are within 2% of the best. The spec allows that. The alternative is a search that also moves clusters, which would change the plans.
- **Do lists far beyond a thousand files matter?** They're accepted, but the time grows with the square of the count (README.md has figures). The alternatives are a cleverer index for the greedy route, or a limit.
- **Should a file that's named like a comment be refused?** A name such as `# 5.tif` is taken for a comment in both the catalogue and the list, so it's left out with no message. Refusing it would also refuse an entry that was commented out on purpose.
- **Should a list with several names on a line be refused?** If tabs part them, only the first is requested, with no message. The alternative is to allow only the columns of a plan or a catalogue.

## Rules that must always hold
1. Every file that I ask for is in the plan exactly once, and no other file is.
2. The time that I'm told is the time that the simulated drive takes to replay the plan.
3. The plan is never slower than reading my files in the order I asked for them, or in address order.
4. If a file that I ask for can't be found, I'm told so. I never get a plan that quietly leaves it out.
5. A thousand files are planned in a few seconds. If they're scans picked at random, they then take minutes of winding and not hours.

## Other rules
- The same catalogue and list always give the same plan, on any machine.
- `replay` reads a list exactly as it's written, so a file that's listed twice is read twice.
- Names have to match exactly, including case and spaces. Input has to be UTF-8.
- Lines end with LF or CR LF. A catalogue or a list with any other line ending, even in a comment, is refused. Those are CR alone, NUL, VT, FF, U+001C to U+001E, U+0085, U+2028 and U+2029.
- A catalogue or a list of more than 4 GB is refused as unreadable.
- A catalogue is refused if a name is blank or repeated, has control characters or marks that change the direction of text, or begins with a byte-order mark, or if a file has no blocks or runs past the end of the tape. Files may overlap.
- A file may run over the end of a wrap. The turn onto the next wrap counts as reading time.
- In address order, files at the same address keep their request order.
- An empty list has an empty plan, which takes no time.
- `sample` refuses to pick more files than the catalogue has.
