# Notes

## Open questions
SPEC.md is a brief, so these were decided here. The owner may want them otherwise.
- **Does each stretch between breaks have its own scale?** No, a ruler has one step throughout. Otherwise a mistyped label after a break would pass as a change of scale.
- **Is an "open" interval one that leaves out its end, or one that has no end?** Both can be drawn.
- **What if data can't be drawn for a reason other than its times?** Drawing fails and names it, as it does for a time between columns. That covers a value with no letter, a lane name that wouldn't read back, and an interval or held value that doesn't end after it starts.

## Rules that must always hold
1. Marks in the same column have the same time, whichever lane they're in.
2. Time always increases to the right, across breaks too.
3. Every label is the time of its column. A ruler whose labels contradict its scale is refused.
4. What I draw reads back exactly, or I'm told every time that has no column. Nothing is rounded.
5. No mark that I drew is ignored or guessed at. It's in the data, or the diagram is refused.
6. A comparison passes only if my results are just what the diagram shows.
