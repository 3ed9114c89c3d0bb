# Notes

## Open questions
None.

## Rules that must always hold
1. Every file that I ask for is in the plan exactly once, and no other file is.
2. The time that I'm told is the time that the simulated drive takes to replay the plan.
3. The plan is never slower than reading my files in the order I asked for them, or in address order.
4. If there's no plan, as when a file can't be found, I'm told why. I never get a plan that quietly leaves a file out.
5. A thousand files are planned in a few seconds. If they're scans picked at random, they then take minutes of winding and not hours.
6. The same catalogue and list always give the same plan, on any machine.

## Other rules
- Times include the rewind: each runs from the load point back to the load point.
- A plan reads a file that's requested twice just once. Request order is then the order of first mentions.
- "Minutes and not hours" is owed for scans picked at random. Some other lists need hours in any order.
- Up to a thousand files in stretches of 5 to 200 neighbours, with at least half of each stretch wanted, wind for at most 10% more than if each stretch were planned as one file and then read through in address order. That holds however the list is ordered, and a stretch may be split.
- The default sample winds for at most 1% more than 0:27:11.004.
- Very long lists are accepted, and may be slow.
- A line that begins with `#` and a space is always a comment, even if it was meant as a file's name.
- A line with another file's name after a tab is refused as a shared line, even if that file also has a line of its own, or the first column is no file's name.
- `replay` reads a list exactly as it's written, so a file that's listed twice is read twice.
- Names have to match exactly, including case and spaces. Input has to be UTF-8.
- Lines end with LF or CR LF. A catalogue or a list with any other line ending, even in a comment, is refused. Those are CR alone, NUL, VT, FF, U+001C to U+001E, U+0085, U+2028 and U+2029.
- A catalogue or a list of more than 4 GB is refused as unreadable.
- A catalogue is refused if a name is blank or repeated, has control characters or marks that change the direction of text, or begins with a byte-order mark, or if a file has no blocks or runs past the end of the tape. Files may overlap.
- A file may run over the end of a wrap. The turn onto the next wrap counts as reading time.
- In address order, files at the same address keep their request order.
- An empty list has an empty plan, which takes no time.
- `sample` refuses to pick more files than the catalogue has.
