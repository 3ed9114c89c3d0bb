# Notes

## Open questions
None.

## Rules that must always hold
1. Every file that I ask for is in the plan exactly once, and no other file is. It's under its own cartridge. A folder asks for all of its files, and for no others.
2. The time that I'm told is the time that the simulated drive takes to replay the plan. With cartridges, the finish that I'm told is what `replay` gives for the plan with as many drives. Notes after a plan's last column never change that time.
3. The plan is never slower than reading my files in the order I asked for them, or in address order. With cartridges, it never finishes later than either.
4. If there's no plan, as when a file can't be found, I'm told why. I never get a plan that quietly leaves out a file, or that passes over a folder that I asked for because it holds none.
5. A thousand files are planned in a few seconds. If they're scans picked at random, they then take minutes of winding on each cartridge, and not hours. Some other lists need hours in any order.
6. The same catalogue, list and number of drives always give the same plan, on any machine.
7. No cartridge is ever in two drives at once, and no drive holds two cartridges.
8. A catalogue that stops in the middle of a line, or begins as a plan does, never gives an answer.

## Other rules
### Plans
- A file that's asked for twice, by name or by folder, is read once in a plan, and request order is then the order of first mentions. `replay` reads a list exactly as it's written, so it reads that file twice.
- In address order, files at the same address on the same cartridge keep their request order.
- Up to a thousand files in stretches of 5 to 200 neighbours, with at least half of each stretch wanted, wind for at most 10% more than if each stretch were planned as one file and then read through in address order. That holds however the list is ordered, and a stretch may be split. With cartridges, it holds of each one's route, unless request order becomes the plan.
- The default sample winds for at most 1% more than 0:27:11.004.
- An empty list has an empty plan, which takes no time. If the catalogue has labels, the comparison still has a library's columns, with no mounts.

### Times
- Each time on a tape runs from the load point back to the load point.
- A file may run over the end of a wrap. The turn onto the next wrap counts as reading time.
- A drive that waits for a cartridge takes no other visit meanwhile. The visit's printed time begins when the wait ends.
- A visit always mounts its cartridge, even if the same drive has just put it away.

### Catalogues and lists alike
- Input has to be UTF-8. So a catalogue that's cut in the middle of a character is refused for that, with no line's number.
- A catalogue or a list of more than 4 GB is refused as unreadable.
- Lines end with LF or CR LF. Any other line ending is refused, even in a comment. Those are CR alone, NUL, VT, FF, U+001C to U+001E, U+0085, U+2028 and U+2029.
- Names have to match exactly, including case and spaces. Labels that differ in case are different cartridges.

### Catalogues
- A catalogue is refused if a name is blank, has control characters or marks that change the direction of text, or begins with a byte-order mark, or if a file has no blocks or runs past the end of the tape. Files may overlap.
- A catalogue of nothing but a byte-order mark is empty.
- A line that ends with a tab after the size has an empty label, which is malformed.
- A label that's also a file's name is refused even if it's all digits, or the file's own. The line that's given is the first by which both have appeared.

### Lists
- After a tab, another file's name or a folder that holds a file is refused whatever the line begins with. That may be no file's name, the file's own folder or the same folder again, and the file may also have a line of its own. Any other note after a tab is refused only if the first column asks for nothing, as on a plan's blank line.
- Files that are asked for by name don't count towards the ten million that a list's folders may come to.
- Finding the files of a thousand folders in twelve full cartridges adds a few seconds at most.

### Made-up input
- `catalogue --cartridges 1` has labels too, and the first cartridge has the files that the same seed gives without the option.
- `sample` refuses to pick more files than the catalogue has.
