# Rings in the Glaze

A web app for potters who grow crystals in their glazes. A host lists recipes, and everyone reports single-hold test tiles. The app charts each recipe's growth per hour against temperature, draws the rings that a planned firing might grow, to scale, and suggests what to test next. It works in °C and °F.

It's for a circle of potters who know each other, and takes invited people only. The lists of plans and tiles are loaded whole, so it suits a circle of that kind and not the public.

## Width so far

On a saved plan and in its editor, each hold shows the width that it adds, and its *width so far*. That's how wide the crystal is when the hold ends, right across the outer edge of its ring, so the last hold's is the whole crystal's. From the first hold that's outside the tested temperatures, it's unknown.

## Pools and ranges

The chart has a point at each tested temperature, joined by straight lines. Kilns differ by several degrees, so each point is the average of its *pool*: all of that recipe's tiles within 10 °C (18 °F) of it. Bare tiles, which grew no crystals, count as zero. **Pooling blurs a sharp change in growth.** If a glaze stops growing just above 1150 °C, a good tile there still lifts the point at 1160 °C, and bare ones at 1160 °C pull down the point at 1150 °C. Near such an edge, look at the tiles' own dots. A recipe is only said to grow fastest at a temperature where one of those grew crystals.

A point with at least three tiles in its pool also has a *middle range*. A quarter of the tiles, rounded down, are set aside from each end, and the range runs from the slowest to the fastest of the rest. It stretches to include the average if it has to. It's how the middle half of nearby tiles came out, so **many firings will fall outside it.**

A hold is read from the point at its temperature, or else the nearest on each side, and has a range if each of those does. Otherwise it names the ones that don't. It says how many tiles it rests on, and how many were bare. If all of a plan's holds have ranges, the plan's runs from the sum of their low ends to the sum of their high ends.

A prediction assumes that a crystal widens steadily through a hold, so take it as a sketch. NOTES.md has the rules.

## Starting it

    ADMIN_EMAIL=you@example.com ADMIN_PASSWORD=choose-a-password stet run --watch

Open http://127.0.0.1:8081, sign in as that admin, and list a recipe. Nobody can join by themselves, so invite the first potter:

1. Open People, enter their name and email address under "Invite someone", and press Invite. The name has to be one that nobody else has.
2. They're mailed a link, which lasts a week. If mail isn't set up, `stet run` prints it in its terminal instead, just below `mail: not sent, to` and their address. A built server prints it in its log if you set SMTP=log.
3. They open the link, choose a password and sign in. To try that yourself, use a private window.

On that screen, hosts also disable potters and withdraw invitations. Admins make hosts too, and can demote or disable each other. The server starts with no settings, but on new data nobody can then sign in.

A recipe's ingredients are fixed from the moment it's listed, so list a changed mix under a new name. To correct a typing slip, remove the unused recipe and list it again. **Don't give an old recipe's name to a different mix,** even after renaming or removing the old one. The app can't know what a potter mixed, so their tile of the old glaze would count for the new one.

To check a change:

    stet prove --thorough
    stet test --thorough --scripts    # needs Node 22.15 or later, and Chromium
    stet accept                       # after changing a saved type

## What's proved

The proofs cover what the server and the arithmetic answer, whenever they do answer, and take Stet's store on trust. They don't cover signing in, who counts as a host, or how the page shows an answer.

For every change to what's saved (src/state.stet):

- Stet's calls that make an account are only used for an invitation, or for the admin in the server's settings. The compiler checks that (src/main.stet).
- Only a host gives or removes a person's name. That every account gets one is only tested.
- Nobody is given a name that another account has, except that a new admin may be "Admin". Which spellings count as one name is only tested.
- Only a plan's author can save, change or delete it.
- Only the potter who reported a tile can write it, and only they or a host can remove it.
- Only a host lists, edits or removes a recipe.
- A listed recipe's ingredients never change.
- A tile or a plan is only saved for a listed recipe, and a tile never moves to another.
- A recipe isn't removed if any tiles or plans are found for it. Finding them is only tested.
- No change takes a potter past 500 plans, or 1,000 tiles of one recipe.

For an invitation (src/people.stet), the name is accepted just when it's free, or already belongs to the person who is being invited again.

For what the server sends to the screens (src/recipes.stet, src/tiles.stet and src/plans.stet):

- A recipe's curve, and its list and count of tiles, come from all of its own tiles, each counted once, and from no others. Every listed recipe is shown.
- A plan's crystal comes from its saved holds and its own recipe's tiles, and has that recipe's name, on its screen and in the galleries. A gallery misses no plan, and a recipe's gallery has no other recipe's.

For a signed-in potter's tiles and plans, with values that are within the limits:

- A new tile is accepted just when its recipe is listed with the ingredients that the potter saw and they're under their limit. A new plan is accepted just when its recipe is listed and they're under theirs. Each is stored as it was sent, and changes no other.
- After an edit, the server replies with just what it stored. A tile or a plan is only removed if it's still as the person saw it. Editing or removing one tile or plan changes no other. A plan's author can always delete it from a screen that's up to date.

For any tiles and holds (share/), with each division rounded up to a micrometer:

- Temperatures in °C and °F are compared exactly.
- A tile's growth is its width over its time, which is zero just when it has no crystals.
- A curve has each tested temperature once, from the coolest to the hottest. Each point is the average of all the tiles within 10 °C of it, with or without crystals, and of no others.
- A tile that's more than 10 °C from a point never affects its average or its range.
- A tile with no crystals never raises a point's average, and a point is zero just when its whole pool is bare.
- A prediction is never zero if the nearest test on either side grew a crystal, and any growth leaves a ring.
- A temperature gets a prediction just when there's a tile at or below it and one at or above it, which is just when it's in the tested range.
- That prediction is the point's average at a tested temperature, and otherwise lies on the straight line between the nearest point on each side. It's never faster than the fastest tile, or slower than the slowest.
- The point that's called the fastest has a tile at exactly its temperature that grew crystals. Of such points it has the highest average, and is the coolest of any that tie. There's none just when every tile came out bare.
- Each hold has one ring, in order, that adds its time at the predicted rate. Rings start at the center, and never overlap or leave a gap.
- A crystal has no final width just when one of its holds has no prediction. Otherwise that's the sum of what its rings add.
- A hold has no width so far just when it or an earlier hold has no prediction. Otherwise that's its ring's outer edge, and the sum of what it and the holds before it add. The last hold's is the final width.
- A hold's width so far is never less than the one before it. On the same curve, plans that begin with the same holds have the same widths that far, whatever comes later.
- A point has a range just when its pool has three tiles or more. That's the narrowest one that includes the average, and has at most a quarter of the pool beyond each end.
- A hold has a range just when it has a prediction and each point that it's read from has a range. Each end is found and rounded as the prediction is. A plan has one just when all its holds do, and its ends are the sums of theirs.
- A predicted hold has points to name just when it has no range. They're those of its points that lack one, each once and the cooler first.
- A prediction lies within its range, for a point, a hold and a whole plan.
- No point's or hold's range of growth goes beyond the slowest and fastest of the tiles that it rests on.
- The counts of tiles and of bare ones, for a hold or a plan, are of just those in the pools that it's read from, each counted once.

For the suggested tests (site/src/next_tests.stet):

- A gap is chosen just when there's one of over 25 °C. It's the widest, and has no test inside it.
- The temperatures chosen for plans are those of untested holds, and every other untested hold lies between them.
- A point is chosen for more tiles just when one without a range is used by a plan. Of those, it's the one that most holds are read from, and the coolest on a tie.

For the temperatures that the page offers:

- Given a curve on which something has grown, the first hold that's offered for a new plan has a prediction.
- The setting that's offered for a tile's or a hold's temperature is exactly that temperature, on the reader's scale if it has a whole degree there.

In the editor (site/src/hold_fields.stet), widths so far are worked out from just the holds before the first half-typed one, in order.

## What's checked as it runs

Each change is refused if it would give two recipes one name, or set someone else's temperature scale.

## What's only tested

- That visitors see nothing, that one who asks to join is mailed nothing, and that only hosts see email addresses.
- Who counts as a host, and who may give roles or disable an account.
- That the other allowed changes are accepted, that an edit stores what was typed, and what happens with stale screens, races, lost replies and crashes.
- The order of recipes and plans, and that none is listed twice.
- That what's typed outlasts a closed dialog, a reload or other people's changes, and that the keyboard reaches the tooltips. REVIEWS.md has a case in which it's lost.
- That a temperature comes whole from one device, and that a clash between two is asked about and settled by one press. This rests on Stet's forms, which take a `Temperature` as one part.
- That a saved plan and its editor show the same figures, that a saved plan's have labels, and that the holds' numbers on the chart can be read, on screens from 360 pixels wide.
- That the rings' numbers are clear of each other and the scale bar, are on or point at their own rings, and leave at least half of each ring in view.
- The rest of the page, including which curve and holds it works out widths so far, ranges, counts and suggestions from, which recipe's curve the plan editor draws from, the chart's bands, the rings' shades and marks, and how temperatures and widths are written. Its tests measure the rings against the scale bar, and read back the charts, figures and lists.

share/model.tests also compares curves, rings, widths so far, ranges and counts of tiles with a plain model in floats, on both scales and over the whole range. src/model.tests compares the running server with that model, while three people change two recipes' tiles and plans. test/flood.mjs fills one potter's limits on the built server, and checks that the screens' queries are still answered. test/old_data.mjs opens data from when anyone could join, and checks that its temperatures read the same, that potters who share a name work as before, and that the settings still add an admin.

## Where things are

- share/ has the arithmetic, which the server and the page both run.
- src/ is the server. Start with state.stet, for the data and its rules, and access.stet, for who may do what.
- site/ is the page, which starts in site/src/app.stet.

The page uses Stet's look, data tables, sortable list, dialogs, menus, toasts, tooltips and icons. Stet has no part for charts, so those and the crystals are plain SVG. It leaves out extra/zoomable, since a drawing already fits itself to its crystal, and the combobox, since a plain select suits a short list of recipes.

## Putting it online
Stet's pages are experimental, and `stet doc KNOWN.pages` lists their known bugs.

For a hosting service, run `stet release --verify --target x86_64-linux-gnu` and then `stet deploy docker`, which adds a Dockerfile and out/backup. Ship everything in out/, and give it these settings. `stet doc DEPLOY BACKUPS` has the rest.
- HOST=0.0.0.0 serves other machines, and PORT is 8080 by default. HOSTS lists the names that people call it by, separated by commas, such as notes.example.com or a router's nas.lan or nas.fritz.box. The server refuses any other, apart from an address or a local name such as localhost.
- STET_BEHIND_PROXY=https says that a proxy in front of it handles TLS. With no proxy, as on a local network, set it to `none`. Passwords and cookies then travel unencrypted.
- DATA is the folder that it saves in, which has to be on a disk that lasts. After the first start, set DATA_THERE=1, so that it won't start empty if that disk is missing. Back it up with `out/backup --from FOLDER --to NEW_FOLDER`, and never with cp.
- ADMIN_EMAIL and ADMIN_PASSWORD add an admin. Use an address that's yours, since its mail can reset the password. If no admin can sign in, a new address adds another.
- SMTP is the mail relay's HOST:PORT, and SMTP_LOGIN is user:password@HOST if it needs a login. MAIL_FROM is the sender's address, and SITE_URL is where a mail's links lead.
