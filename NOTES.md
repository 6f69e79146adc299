# Notes

## Open questions

None.

## Rules that always hold

Who may do what:

- Nobody gets an account unless a host invites them or the server's settings add them.
- No invitation gives someone a name that another account has, whether that's active, invited or disabled.
- A visitor who hasn't signed in sees nothing, and changes nothing. Everyone who is signed in may read every recipe, test tile and plan, and can report tiles and save plans, but only as themselves.
- Only a host lists, edits or removes a recipe. An admin is a host who also gives out roles.
- Only the potter who reported a tile can correct it. They or a host can remove it.
- Only a plan's author can change or delete it. Not even a host can, and that holds once its author is disabled.

What's saved:

- Every tile and plan belongs to a listed recipe, and a tile never moves to another.
- No two recipes have the same name, and a listed recipe's ingredients never change. A changed glaze is a new recipe.
- A saved temperature never joins one device's degrees to another's scale.

Predictions:

- A recipe's chart and predictions come from its own tiles alone.
- The chart has one point at each tested temperature, from the coolest to the hottest. A point is the average of its pool, which is all of the recipe's tiles within 10 °C (18 °F) of it, inclusive, and no other tile affects its average or its range. They count equally, however long their holds. A bare tile counts as zero, so a point is zero just when they're all bare.
- A recipe grows fastest at the highest of the points where a tile at exactly that temperature grew crystals, even if another point is higher. That's the coolest of any that tie, to a thousandth of a millimeter an hour. So it has a fastest temperature just when some tile grew, and that's never one whose own tiles are all bare.
- A hold gets a prediction just when it's from its recipe's coolest tile to its hottest. That lies on the straight line between the nearest point on each side, and is never faster than the fastest tile or slower than the slowest.
- A prediction lies within its range, for a point, a hold and a whole plan. No range goes beyond the slowest and fastest of the tiles that it rests on.
- A hold's width so far is the sum of what it and the holds before it add, which is the width across its ring's outer edge. So it's never less than the one before it, and no later hold changes it. It's unknown from the first untested hold onward, and the plan then has no final width, not even an "at least". The editor shows none from the first half-typed hold onward.
- A saved plan and its editor show the same figures for the same holds.

Drawings:

- Rings are drawn to scale, from the center outward in the order of the holds, and each begins where the last one ended. An untested hold is drawn as if it had added nothing.
- No ring's number covers another's or the scale bar, and the numbers leave at least half of every ring in view.

## Other rules that you'd notice

People:

- A request to join is refused, with or without a code, and nothing is mailed. The welcome page says to ask a host for an invitation.
- Names that differ only in capitals or extra spaces count as the same, for people and for recipes.
- An invitation with a name that's taken is refused at the name field. Nothing is saved or mailed, and an earlier link still works.
- Inviting a waiting person again sends a new link, under a free name or their own, even if that's shared. Withdrawing an invitation frees its name.
- An admin whom the server's settings add is always added, as "Admin", even if another account has that name.

Recipes and tiles:

- A recipe's name, color and firing notes can be edited. An edit that also changes its ingredients is refused whole.
- A recipe can only be removed while it has no tiles and no plans, including a disabled potter's. A tile that's sent for it afterward is refused, even if another now has its name.
- A recipe suggests testing the middle of its widest gap, and just the coolest and hottest of its plans' untested holds. A suggested hold or point that isn't a whole degree on the reader's scale is given on both.
- At their limit of plans or of a recipe's tiles, a potter can still change or remove what they have.

Measurements:

- Width is measured right across a crystal, to a tenth of a millimeter, from 0 to 300 mm. Growth is width gained per hour.
- A hold is from 500 to 1400 °C (932 to 2552 °F) in whole degrees, and lasts from 1 minute to 48 hours. A plan has 1 to 20 of them.
- Each potter reads temperatures in °C or °F, as they choose. Tiles in either scale are compared exactly, so 2012 °F is 1100 °C, and 1093 °C is just below 2000 °F.
- Growth and rings are rounded up to a thousandth of a millimeter, so the slowest growth reads "< 0.1 mm", and never as none. Each figure is then rounded by itself, after any adding, so the rings' widths may not quite add up to the widths so far or the total.

Plans:

- A plan keeps its holds and not its prediction, so it's redrawn as tiles come and go. Time spent heating or cooling between holds adds nothing.
- A new plan starts with two hours where its recipe grows fastest, or at 1100 °C if nothing has grown. That's rounded to the reader's scale, unless it would then be untested. Anyone can also start one from a copy of another's.
- A predicted hold that has no range names the points that lack one on the reader's scale, the cooler first. An untested hold shows no range and no count of tiles. Widths so far, rings and gallery cards never show a range.
- On a saved plan, each of a hold's figures has a label or a column heading that can be seen, on any screen from 360 pixels wide.

Charts and drawings:

- The chart shades a band between neighboring points that both have a range, and draws a bar for a range that's in no band.
- On a plan's chart, a hold's number goes above its dot, or else below. On any screen, holds share a label if on a phone their dots would touch, or there'd be no room for it on either side.
- A ring's number is on the ring if it fits within it, and otherwise outside the crystal, with a line to it. Neighboring rings that are each thinner than a hundredth of the drawing share a label such as "1–4", which gives the first and last of them. A gallery's cards have no numbers.
- Rings are shaded from the coolest to the hottest of the plan's predicted holds, including any that's predicted to add nothing. An untested hold's dashed mark is never so small that the center's number hides it.

Editing:

- A half-typed tile, recipe or plan is kept on the device until it's saved or canceled, and Escape or a click outside only puts its dialog away. A new plan stays in its editor even if its original changes or is deleted, or its first recipe is removed, and if the editor is opened again, "Continue here" brings all of it back. Someone who has typed nothing is told that the original has been deleted. There are two exceptions, in which what was typed is only quoted, and isn't put back:
  - An edit was left for another screen, and another device then removed a hold that it changed. The quotation may then be wrong.
  - The draft has a temperature from a release that kept degrees and scale apart.
- If two devices change a hold's or a tile's degrees or scale, and end up with different entries, Save asks first and quotes the other's with its scale. Keep mine and Use theirs each take both. It also asks about 1135 °C and 2075 °F, though they're equally hot. Changes to different fields are merged.
