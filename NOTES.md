# Notes

## Open questions
- **Does a recall include the rewind?** The spec doesn't say. A cartridge has to be rewound before it can be unloaded, so every time here runs from the load point back to the load point.
- **What if a file is requested twice?** "Exactly once" is taken at its word: the file is read once. Request order is then the order of first mentions.
- **Is "minutes and not hours" owed for any thousand files?** It's taken to be about scans like the made-up tape's. Files that overlap can need over an hour: a thousand at one address do in any order.

## Rules that must always hold
1. Every file that I ask for is in the plan exactly once, and no other file is.
2. The time that I'm told is the time that the simulated drive takes to replay the plan.
3. The plan is never slower than reading my files in the order I asked for them, or in address order.
4. If a file that I ask for can't be found, I'm told so. I never get a plan that quietly leaves it out.
5. A thousand files are planned in a few seconds, and then take minutes of winding and not hours.

## Other rules
- The same catalogue and list always give the same plan, on any machine.
- `replay` reads a list exactly as it's written, so a file that's listed twice is read twice.
- Names have to match exactly, including case and spaces. Input has to be UTF-8.
- Lines end with LF or CR LF. A catalogue or a list with any other line ending, even in a comment, is refused. Those are CR alone, NUL, VT, FF, U+001C to U+001E, U+0085, U+2028 and U+2029.
- A catalogue or a list of more than 4 GB is refused as unreadable.
- A catalogue is refused if a name is blank or repeated, has control characters or begins with a byte-order mark, or if a file has no blocks or runs past the end of the tape. Files may overlap.
- A file may run over the end of a wrap. The turn onto the next wrap counts as reading time.
- In address order, files at the same address keep their request order.
- An empty list has an empty plan, which takes no time.
- `sample` refuses to pick more files than the catalogue has.
