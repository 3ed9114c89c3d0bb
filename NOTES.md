# Notes

## Open questions
- **Does a recall include the rewind?** The spec doesn't say. A cartridge has to be rewound before it can be unloaded, so every time here runs from the load point back to the load point.
- **What if a file is requested twice?** "Exactly once" is taken at its word: the file is read once. Request order is then the order of first mentions.

## Rules that must always hold
1. Every file that I ask for is in the plan exactly once, and no other file is.
2. The time that I'm told is the time that the simulated drive takes to replay the plan.
3. The plan is never slower than reading my files in the order I asked for them, or in address order.
4. If a file that I ask for can't be found, I'm told so. I never get a plan that quietly leaves it out.
5. A thousand files are planned in a few seconds, and then take minutes of winding and not hours.
