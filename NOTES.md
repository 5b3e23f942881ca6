# Notes

## Open questions about the spec
- Does the maze get a margin around the picture? It doesn't: it's exactly twice the picture's width
  and height, so the background is the light that she draws.
- How close is "about as often"? It's taken to be within 5 turns in 100 steps. A background that's
  small or cramped may not allow that, and the maze is then made anyway.

## Rules that must always hold
1. My maze has exactly one solution. No false passage is a shortcut.
2. The solution goes from border to border, through every dark cell exactly once.
3. Every light cell that the solution uses is counted, and shown in the preview.
4. The background is all dead ends that I can walk into, and they turn about as often as the solution.
5. The maze that I print has those very walls and no shading, and the reveal shades its solution.
6. I'm never left with a maze beside another maze's reveal, and my picture is never overwritten.
