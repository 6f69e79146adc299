# Notes

## Open questions

None.

## Rules that always hold

Who may do what:

- Nobody gets an account unless a host invites them or the server's settings add them. Accounts from when anyone could join keep working.
- No invitation gives someone a name that another account has, whether that's active, invited or disabled.
- A visitor who hasn't signed in sees nothing, and changes nothing.
- Everyone who is signed in may read every recipe, test tile and plan, and can report tiles and save plans.
- Only a host lists, edits or removes a recipe. An admin is a host who also gives out roles.
- Nobody reports a tile or saves a plan under someone else's account.
- Only the potter who reported a tile can correct it. They or a host can remove it.
- Only a plan's author can change or delete it. Not even a host can, and that holds once its author is disabled.

Temperatures:

- A saved temperature never joins one device's degrees to another's scale.

Recipes are never pooled:

- A recipe's chart and predictions come from its own tiles alone.
- Every tile and plan belongs to a listed recipe, and a tile never moves to another.
- A listed recipe's ingredients never change. A changed glaze is a new recipe.
- No two recipes have the same name.

Predictions:

- A tile with no crystals counts as zero growth, and is averaged in like any other.
- A point is the average of its pool, which is all of its recipe's tiles within 10 °C (18 °F) of it, inclusive. They count equally, however long their holds. It's zero just when they're all bare.
- A tile more than 10 °C from a point never affects that point's average or range.
- A recipe is never said to grow fastest at a temperature whose own tiles are all bare. It has a fastest temperature whenever any tile grew crystals.
- A recipe's curve has each tested temperature once, from the coolest to the hottest. Between two of them, a prediction lies on the straight line that joins the nearest on each side.
- A hold gets no prediction if it's cooler than its recipe's coolest tile, or hotter than the hottest. Every other hold gets one.
- A plan with an untested hold has no final width, not even an "at least". Its other holds are still drawn, as if that one had added nothing.
- No hold is predicted to grow faster than the recipe's fastest tile, or slower than its slowest.
- Rings are drawn to scale, from the center outward in the order of the holds, and each begins where the last one ended.
- In a drawing, no ring's number covers another's or the scale bar, and the numbers leave at least half of every ring in view.

Widths so far:

- A hold's width so far is never less than that of the hold before it.
- No hold changes the width so far of an earlier one.
- A saved plan and its editor show the same figures for the same holds.

Ranges:

- A prediction always lies within its range, for a point, a hold and a whole plan.
- No range goes beyond the slowest and fastest of the tiles that it rests on.

## Other rules that you'd notice

- A request to join is refused, with or without a code, and nothing is mailed. The welcome page says to ask a host for an invitation.
- Width is measured right across a crystal, to a tenth of a millimeter, from 0 to 300 mm. Growth is width gained per hour.
- Growth and rings are rounded up to a thousandth of a millimeter, so the slowest growth reads "< 0.1 mm", and never as none.
- A point has a range if its pool has at least three tiles. That runs from the slowest to the fastest once a quarter of them, rounded down, are set aside from each end, and is stretched just to include the average.
- A hold is read from the point at its temperature, or else from the nearest on each side. It has a range only if each of those does, and each end is found and rounded as the prediction is. It rests on the tiles in their pools, each counted once.
- A predicted hold shows its range, and how many tiles it rests on and how many were bare. If it has no range, it names each point that it's read from that lacks one, on the reader's scale and the cooler first. An untested hold shows none of that.
- On a saved plan and in its editor, a hold's width so far is the sum of what it and the holds before it add, rounded after adding. That's the width across its ring's outer edge, and it has no range.
- On a saved plan, each of a hold's figures has a label or a column heading that can be seen, on any screen from 360 pixels wide.
- The width so far is unknown for an untested hold and every later one. While a hold is half typed, neither it nor any later hold shows one.
- A plan has a range only if all its holds do, from the sum of their low ends to the sum of their high ends. Its count of tiles is of those that its holds rest on, each once. Rings and gallery cards show no range.
- The chart shades a band between neighboring points that both have a range, and draws a bar for a range that's in no band.
- On a plan's chart, a hold's number goes above its dot, or else below. Holds share a label if their dots would touch on a phone, or there'd be no room for it on either side. They do so on a wide screen too.
- A recipe grows fastest at the highest of the points where a tile at exactly that temperature grew crystals, even if another point is higher. That's the coolest of any that tie, to a thousandth of a millimeter an hour.
- A ring's number is on the ring if it fits within it, and otherwise outside the crystal, with a line to it. Neighboring rings that are each thinner than a hundredth of the drawing share a label such as "1–4", which gives the first and last of them. A gallery's cards have no numbers.
- Rings are shaded from the coolest to the hottest of the plan's predicted holds, including any that's predicted to add nothing. An untested hold's dashed mark is never so small that the center's number hides it.
- A hold is from 500 to 1400 °C (932 to 2552 °F) in whole degrees, and lasts from 1 minute to 48 hours. A plan has 1 to 20 of them.
- Each potter reads temperatures in °C or °F, as they choose. Tiles in either scale are compared exactly, so 2012 °F is 1100 °C, and 1093 °C is just below 2000 °F.
- If two devices change a hold's or a tile's degrees or scale, and end up with different entries, Save asks first and quotes the other's with its scale. Keep mine and Use theirs each take both. It also asks about 1135 °C and 2075 °F, though they're equally hot. Changes to different fields are merged.
- Anyone can start a plan of their own from a copy of another's.
- A new plan stays in its editor even if the plan that it was copied from changes or is deleted, or its first recipe is removed. If the editor is opened again after that, "Continue here" brings the whole plan back. Someone who has typed nothing is told that the original has been deleted.
- A half-typed tile, recipe or plan is kept on the device until it's saved or canceled. Escape or a click outside only puts its dialog away.
- If a draft has a temperature from a release that kept degrees and scale apart, what was typed is quoted and isn't put back.
- A plan keeps its holds and not its prediction, so it's redrawn as tiles come and go.
- Time spent heating or cooling between holds adds nothing.
- Each figure is rounded by itself, so the rings' widths may not quite add up to the widths so far, or to the total that's shown.
- A potter can keep 500 plans, and 1,000 tiles of each recipe. At a limit they can still change or remove what they have. The lists aren't paged.
- A recipe's name, color and firing notes can be edited. An edit that also changes its ingredients is refused whole.
- A tile that's sent for a removed recipe is refused, even if another now has its name.
- A recipe can only be removed while it has no tiles and no plans, including a disabled potter's.
- Names that differ only in capitals or extra spaces count as the same, for recipes and for people.
- An invitation with a name that's taken is refused at the name field. Nothing is saved or mailed, and an earlier link still works.
- Inviting a waiting person again sends a new link, under their own name or a free one. Withdrawing an invitation frees its name.
- Accounts that already share a name keep it, and one of them who is still waiting can be invited again under it.
- An admin whom the server's settings add is always added, as "Admin", even if another account has that name.
- A recipe suggests testing the coolest and hottest of its plans' untested holds, and the middle of its widest gap if that's over 25 °C. Of the points that have no range, it also suggests the one that most of its plans' holds are read from, if any are, and the coolest on a tie. A hold or a point that isn't a whole degree on the reader's scale is given on both.
- A new plan starts with two hours where its recipe grows fastest, or at 1100 °C if nothing has grown. That's rounded to the reader's scale, unless it would then be untested.
