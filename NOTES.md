# Notes

## Open questions

- **Does a lid seat inside the opening, or over it?** The page assumes inside, so the gap is the opening less the lid, across the whole diameter. Lids that cap over a neck would need that reversed.
- **Are the units and colors right?** It assumes millimeters to a tenth, a starting clearance of 0.5 to 3.0 mm, and six colors: black, green, blue, beige, gray and white.
- **Should he be able to lift one old rejection by itself?** That couldn't restore the previous pairings exactly, so there's only Undo, which first takes back all that came after. A rejection that's over 50 changes old can't be undone.
- **Should measuring a piece again lift its rejections?** The spec says "never offered again", so it doesn't.

## Rules that must always hold

- No tank or lid is in two pairs, whether confirmed or suggested.
- A suggested pair has one color, has a gap within the clearance (both ends included), and hasn't been rejected.
- The suggestions have the most pairs possible, and then the most even fits.
- Rematching never moves a confirmed pair.
- Undoing a rejection restores the previous pairings exactly.

## Other rules

- A chalked number is 0 to 9999, and is unique among the tanks, or among the lids, whatever the color. A tank and a lid may share one.
- A size is 0.1 to 1999.9 mm, which catches most missed decimal points. A gap is 0 to 99.9 mm.
- A fitted pair stays fitted under a clearance that would no longer allow it.
- A fitted piece can't be corrected or removed until its pair is taken apart. Taking apart isn't a rejection.
- A piece that's removed and entered again keeps its rejections only if its number, color and size are all the same. Otherwise it counts as a new piece.
- Instructions come in order of tank number. After Doesn't Fit he stays at that tank, if it gets another lid.
- One new lid rescues one tank. If it suits several leftover tanks, the evenness of the fits decides which.
- An empty yard keeps his clearance. The sample yard resets it.
- A second press is ignored for 0.7 s after Fits or Doesn't Fit, and for 0.3 s after Undo or the pad's yellow key. The answers also ignore a press in the first 0.3 s that they show.
- A half-typed piece survives a change of tab, but not a reload.
