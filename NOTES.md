# Notes

## Open questions
- **Should a size be recommended when a larger one failed?** SPEC.md asks for the smallest size for
  which every seed passed, so it is. The report warns of the larger size.
- **Should a sweep that was cut short recommend anything?** SPEC.md doesn't say. It doesn't, since
  the runs that were stopped might have passed at a smaller size.

## Rules that must always hold
1. A run that crashes, exceeds its time limit or prints an unreadable result is never a pass.
2. I'm never told to use a size unless every seed passed at that size.
3. I'm told the smallest size that held up, and "none" only if no size did.
4. No more simulations run at once than I allowed.
5. Every run that was launched is in the table exactly once.
6. A finished sweep has tried every seed at every size that I asked for, and nothing else.
