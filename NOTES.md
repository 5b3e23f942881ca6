# Notes

## Open questions about the spec
- Does the maze get a margin around the picture? It doesn't: it's exactly twice the picture's width
  and height, so the background is the light that she draws.
- How close is "about as often"? It's taken to be within 5 turns in 100 steps. That needs enough room,
  which is 50 cells of background (`.` in the preview), of any shape. With fewer, one turn can count
  for more than 5 in 100, and the closest maze that was found is made anyway.
- Should a maze whose turns miss be refused? It's saved, and the preview gives both rates.
- Is a like turn rate disguise enough? It's all that's matched. A route that hardly turns, such as
  the way to a lone dot, gets plain lanes or a comb of stubs, and is easy to see. The alternative is
  to wind the route's bridges and its ways to the doors, which would use more light cells.
- Should a picture that isn't small be refused? There's no limit. Time and memory go with the longest
  line times the number of lines, so a short file with one long line and many empty ones can use up
  the memory.

## Rules that must always hold
1. My maze has exactly one solution. No false passage is a shortcut.
2. The solution goes from border to border, through every dark cell exactly once.
3. Every light cell that the solution uses is counted, and shown in the preview.
4. The background is all dead ends that I can walk into, and if it has 50 cells or more, they turn
   about as often as the solution.
5. The maze that I print has those very walls and no shading, and the reveal shades its solution.
   All of it is on the page, its passages are clear, and an arrow marks each door.
6. I'm never left with a maze beside another maze's reveal, and my picture is never overwritten.
7. A run that finds no room for both drawings, or may not replace one, leaves my folder as it was.

## Other rules that a user would notice
- `X`, `x`, `*`, `@`, `1` and `█` are dark too, and a space and `0` are light. Any other character is
  refused with its line and column, and so is a picture with nothing dark.
- Short and empty lines are light as far as the end of the longest line.
- Patches that touch only at a corner are separate, and get a bridge.
- Each bridge is the shortest to a patch that's still apart. Their total may not be the least.
- The entrance and exit are far apart if a route can be found between them, even at the cost of a
  few more light cells. A picture with many thin branches may get them side by side.
- A turn is a step in another direction than the one before. The step off the route into a false
  passage isn't counted.
- False passages are long where that lets them turn as often as the route. Where it doesn't, as
  among stripes or on a chessboard, they're shorter and fork more. In a long, narrow picture they
  may be straight lanes. If none is more than a cell long, the preview gives no rate for them.
- The reveal shades the route's light cells paler than its dark ones.
- A picture that's all dark has no false passages.
- If the folder's maze.svg or reveal.svg can be read as a picture, it may be the one that was piped
  in, so the run is refused and changes neither. It's refused too if one of them can't be read.
- A maze.svg or reveal.svg that's read-only, or is a link, a folder or a pipe, is never replaced, and
  the run is refused. The folder itself may be a link, and is made if it's missing.
- A run that's stopped, or whose disk breaks, just as the drawings are put in place may leave a maze
  with no reveal. Running it again makes both.
