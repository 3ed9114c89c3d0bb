# Notes

## Open questions
None.

## Rules that must always hold
1. Every file that I ask for is in the plan exactly once, and no other file is. It's under its own cartridge.
2. The time that I'm told is the time that the simulated drive takes to replay the plan. With cartridges, the finish that I'm told is what `replay` gives for the plan with as many drives.
3. The plan is never slower than reading my files in the order I asked for them, or in address order. With cartridges, it never finishes later than either.
4. If there's no plan, as when a file can't be found, I'm told why. I never get a plan that quietly leaves a file out.
5. A thousand files are planned in a few seconds. If they're scans picked at random, they then take minutes of winding on each cartridge, and not hours.
6. The same catalogue, list and number of drives always give the same plan, on any machine.
7. No cartridge is ever in two drives at once, and no drive holds two cartridges.
8. A folder asks for all of its files, and for no others.
9. A folder that holds no file is never passed over in silence when I ask for it.
10. A catalogue that stops in the middle of a line, or begins as a plan does, never gives an answer.
11. Notes after a plan's last column never change the time that `replay` gives for it.

## Other rules
- Times include the rewind: each runs from the load point back to the load point.
- A plan reads a file that's requested twice just once. Request order is then the order of first mentions.
- "Minutes and not hours" is owed for each cartridge, and for scans picked at random. Some other lists need hours in any order.
- Up to a thousand files in stretches of 5 to 200 neighbours, with at least half of each stretch wanted, wind for at most 10% more than if each stretch were planned as one file and then read through in address order. That holds however the list is ordered, and a stretch may be split. With cartridges, it holds of each one's route, unless request order becomes the plan.
- The default sample winds for at most 1% more than 0:27:11.004.
- Very long lists are accepted, and may be slow.
- A line that begins with `#` and a space is always a comment, even if it was meant as a file's name.
- A line with another file's name after a tab is refused as a shared line, even if that file also has a line of its own, or the first column is no file's name.
- A folder that holds a file is refused after a tab, even if it's also the line's first column. So is a file's name after its own folder.
- A note after a tab on a plan's blank line is refused, as a request with no name.
- Files that are asked for by name don't count towards the ten million that a list's folders may come to.
- Finding the files of a thousand folders in twelve full cartridges adds a few seconds at most.
- `sample` and a catalogue give a name that ends with `/` as it is, so as lists they ask for that folder.
- `replay` reads a list exactly as it's written, so a file that's asked for twice, by name or by folder, is read twice.
- Names have to match exactly, including case and spaces. Input has to be UTF-8.
- Lines end with LF or CR LF. A catalogue or a list with any other line ending, even in a comment, is refused. Those are CR alone, NUL, VT, FF, U+001C to U+001E, U+0085, U+2028 and U+2029.
- A catalogue that's cut in the middle of a character is refused for not being UTF-8, with no line's number.
- A catalogue of nothing but a byte-order mark is empty.
- A catalogue or a list of more than 4 GB is refused as unreadable.
- A catalogue is refused if a name is blank or repeated, has control characters or marks that change the direction of text, or begins with a byte-order mark, or if a file has no blocks or runs past the end of the tape. Files may overlap.
- A file may run over the end of a wrap. The turn onto the next wrap counts as reading time.
- In address order, files at the same address on the same cartridge keep their request order.
- An empty list has an empty plan, which takes no time. If the catalogue has labels, the comparison still has a library's columns, with no mounts.
- Labels that differ in case are different cartridges.
- A label that's also a file's name is refused even if it's all digits, or the file's own. The line that's given is the first by which both have appeared.
- A catalogue's line that ends with a tab after the size has an empty label, which is malformed.
- A drive that waits for a cartridge takes no other visit meanwhile. The visit's printed time begins when the wait ends.
- A visit always mounts its cartridge, even if the same drive has just put it away.
- With more than eight cartridges, the visits go in ranked order, or in label order if that finishes sooner.
- `catalogue --cartridges 1` has labels too, and the first cartridge has the files that the same seed gives without the option.
- `sample` refuses to pick more files than the catalogue has.
