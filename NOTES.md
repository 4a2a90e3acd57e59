# Notes

## Open questions
- **Where is the station's own C module?** None was given, so legacy/ has one that's written from SPEC.md's description.
- **Should the slow search still run?** SPEC.md says that triangles replace it, and also that its alignment is kept whenever it matches more trees. Only running it can tell, so it always runs.
- **What area does a survey cover?** A list of treetops has no outline, so the area has to be inferred from the trees. When in doubt, a tree is outside, and not fallen.

## Rules that must always hold
1. No tree is matched twice.
2. No tree is matched beyond the allowed distance.
3. A tree outside the surveys' shared area is never reported as fallen, or as having appeared.
4. The old alignment is kept whenever it matches more trees.
5. Every tree of both surveys is reported exactly once.
