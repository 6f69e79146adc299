# Rings in the Glaze

Some pottery glazes grow crystals while the kiln is held at a steady temperature, and changing that temperature can leave rings. This web app helps a circle of potters to plan those rings before they fire.

A host lists glaze recipes, and everyone reports test tiles that were fired with a single hold. The app charts how fast each recipe's crystals grow at each temperature, draws the crystal that a planned firing might grow, to scale, and suggests what to test next. It works in °C and °F, and takes invited people only.

## Running it

Start the server from this folder:

    ADMIN_EMAIL=you@example.com ADMIN_PASSWORD=choose-a-password stet run --watch

1. Open http://127.0.0.1:8081, and sign in with that address and password.
2. Press "List a recipe". Name it Cobalt, type any ingredients, and press "Save recipe".
3. Press "Report a tile". Enter 1040 for "Held at", 60 minutes and a crystal width of 4 mm, and press "Save tile".
4. Report five more tiles of 60 minutes: 6 and 8 mm at 1040 °C, and 10, 12 and 17 mm at 1080 °C. The recipe now says that it grows fastest at 1080 °C, at 13.0 mm/h.
5. Press "Plan a firing". Set the first hold to 1050 °C and 120 minutes. Press "Add a hold", and set that one to 1080 °C and 30 minutes.
6. Press "Save plan".

The plan shows a crystal with two rings that is 22.0 mm across, with a range of 16.0–29.0 mm. Its holds have these figures:

| Hold | Held at | Time | Growth | Width added | Width so far |
|-|-|-|-|-|-|
| 1 | 1050 °C | 2 h | 7.8 mm/h | +15.5 mm, range 11.0–20.5 mm, from 6 tiles | 15.5 mm |
| 2 | 1080 °C | 30 min | 13.0 mm/h | +6.5 mm, range 5.0–8.5 mm, from 3 tiles | 22.0 mm |

If you edit the plan and set the second hold to 1150 °C, it says "No prediction", because no tile has been fired that hot.

### What the figures mean

The chart has a *point* at each tested temperature, and straight lines join them. Kilns differ by several degrees, so a point is the average of its *pool*, which is all of that recipe's tiles within 10 °C (18 °F) of it. A *bare* tile, which grew no crystals, counts as zero. A hold is read from the point at its temperature, or else from the nearest on each side. Its *width so far* is how wide the crystal is when that hold ends.

A point with at least three tiles in its pool also has a *range*. A quarter of the tiles, rounded down, are set aside from each end, and the range runs from the slowest to the fastest of the rest. It stretches just far enough to include the average, if it has to. It's how the middle half of nearby tiles came out, so **many firings will fall outside it.**

A hold has a range if each point that it's read from does, and each end is found and rounded as the prediction is. Otherwise it names the points that have too few tiles. It rests on the tiles in those points' pools, and says how many there are and how many were bare. If all of a plan's holds have ranges, the plan's runs from the sum of their low ends to the sum of their high ends. A tile that's in several pools is counted once, for a hold and for a plan.

### Inviting potters

Nobody can join by themselves, so a host invites them:

1. Open People, enter their name and email address under "Invite someone", and press Invite. The name has to be one that nobody else has.
2. They're mailed a link, which lasts a week. If mail isn't set up, `stet run` prints it in its terminal instead, just below `mail: not sent, to` and their address. A built server prints it in its log if you set SMTP=log.
3. They open the link, choose a password and sign in. To try that yourself, use a private window.

On that screen, hosts also disable potters and withdraw invitations. Admins make hosts too, and can demote or disable each other. The server starts with no settings, but on new data nobody can then sign in.

## What's proved

The proofs cover what the server and the arithmetic answer, whenever they do answer, and take Stet's store on trust. They don't cover signing in, who counts as a host, or how the page shows an answer. Each division is rounded up to a thousandth of a millimeter.

**Your work stays yours.** Only a plan's author can save, change or delete it. Only the potter who reported a tile can write it, and only they or a host can remove it. Adding, editing or removing one tile or plan changes no other. A tile or a plan is only removed if it's still as the person saw it, and an author can always delete a plan from a screen that's up to date.

**A new tile or plan is saved as it was sent.** A new tile or plan with values that are within the limits is accepted just when its recipe is listed and the potter is under their limit. For a tile, the recipe also has to have the ingredients that the potter saw. No change takes a potter past 500 plans, or 1,000 tiles of one recipe. After an edit, the server replies with just what it stored.

**Accounts are by invitation.** The compiler checks that Stet's calls that make an account are only used for an invitation, or for the admin in the server's settings. Only a host gives or removes a name, and nobody is given one that another account has, except that a new admin may be "Admin". An invitation's name is accepted just when it's free or already that person's.

**Recipes are never mixed.** Only a host lists, edits or removes a recipe, and its ingredients never change. A tile or a plan is only saved for a listed recipe, a tile never moves to another, and a recipe isn't removed if any tiles or plans are found for it. What the server sends for a recipe comes from all of its own tiles, each counted once, and from no others. What it sends for a plan comes from its saved holds and its own recipe's tiles. It leaves no recipe or plan out of its lists, and a recipe's gallery has no other recipe's plans.

**Every tile counts, and a bare one counts as zero.** Temperatures in °C and °F are compared exactly, and a tile's growth is its width over its time. Each tested temperature has one point, which is the average of its pool, and no tile outside the pool affects its average or its range. A bare tile never raises a point, and a point is zero just when its whole pool is bare.

**Nothing is predicted outside the tests.** A hold gets a prediction just when there's a tile at or below its temperature and one at or above it. That's the point's average at a tested temperature, and otherwise lies on the straight line between the nearest point on each side. It's never faster than the fastest tile or slower than the slowest, and it's never zero if the nearest test on either side grew a crystal.

**A recipe is only fastest where something grew.** Of the points whose own tiles grew crystals, the fastest has the highest average, and is the coolest of any that tie. There's none just when every tile came out bare. If there is one, the first hold that's offered for a new plan has a prediction.

**The rings add up.** Each hold has one ring, in order, that adds its time at the predicted rate, so any growth leaves a ring. The rings start at the center, and never overlap or leave a gap. A hold's width so far is the sum of what it and the holds before it add, so it never shrinks, and no later hold changes it. It's unknown just when that hold or an earlier one has no prediction, and the last hold's is the crystal's final width.

**A plan and its editor agree.** From the same points, the editor works out the same width added and width so far for a hold as the saved plan does. After a half-typed hold it works out the same width added, and no width so far.

**A range is true to its tiles.** The ranges of points, holds and plans, the points that are named for having too few tiles, and the counts of tiles are as "What the figures mean" describes them. A prediction always lies within its range. No point's or hold's range of growth goes beyond the slowest and fastest of the tiles that it rests on.

**A suggestion goes where it's needed.** The temperatures that are chosen for plans are those of untested holds, and every other untested hold lies between them. A gap is chosen just when there's one of over 25 °C, and it's the widest. A point is chosen just when plans use one that has no range, and it's the one that most holds are read from, or the coolest on a tie. The setting that's offered for a tile's or a hold's temperature is exactly that temperature, on the reader's scale if that has a whole degree there.

## What's only tested

Two rules are checked on every call, and aren't proved. A change is refused if it would give two recipes one name, or set someone else's temperature scale. Everything below rests on tests alone.

- Visitors see nothing, someone who asks to join is mailed nothing, and only hosts see email addresses.
- The right people count as hosts, give roles and disable accounts. Every account gets a name, and names that differ only in capitals or spaces count as one.
- The tiles and plans that keep a recipe from being removed are all found.
- The other allowed changes are accepted, and an edit stores what was typed. Stale screens, races, lost replies and crashes lose nothing that was saved, and save nothing twice.
- Recipes and plans are listed in order, and none is listed twice.
- Half-typed work outlasts a closed dialog, a reload and other people's changes, apart from the known limits below.
- A temperature comes whole from one device, and a clash between two is asked about and settled by one press. This rests on Stet's forms, which take a `Temperature` as one part.
- The page gives the right recipe's points and the right holds to the proved arithmetic, and writes its answers correctly, on a saved plan and in its editor. The tests read back the figures, charts, bands and shades, and measure the rings against the scale bar.
- A saved plan's figures have labels, and the holds' numbers on its chart can be read, on screens from 360 pixels wide. The keyboard reaches the tooltips.
- The rings' numbers are clear of each other and the scale bar, are on or point at their own rings, and leave at least half of each ring in view.

The tests also compare the arithmetic, and the running server, with a plain model that's written separately. Two scripts run the built server. One fills a potter's limits, and the other opens an early release's data, in which some potters share a name.

## Known limits

- A prediction assumes that a crystal widens steadily through a hold, so take it as a sketch.
- Pooling blurs a sharp change in growth. If a glaze stops growing just above 1150 °C, a good tile there still lifts the point at 1160 °C, and bare ones at 1160 °C pull down the point at 1150 °C. Near such an edge, look at the tiles' own dots.
- The app can't know what a potter mixed. A recipe's ingredients are fixed, so list a changed mix under a new name, and **never give an old recipe's name to a different mix,** even after renaming or removing the old one. To correct a typing slip, remove the unused recipe and list it again.
- The lists of plans and tiles are loaded whole, so the app suits a circle of potters who know each other, and not the public.
- A half-typed edit that was left for another screen isn't put back if another device then removes a hold that it changed. It's only quoted, and the quotation may be wrong.
- Names that only look alike count as different, such as "ann" with and without an invisible space in it.
- A tap doesn't open a point's tooltip, so its figures can only be read with a mouse or a keyboard.
- A disabled host's invitations still work until they're withdrawn, and People doesn't say who sent each one.
- On a phone that's held sideways, a tile's question about another device's change can be just out of view, so scroll up if Save seems to do nothing.
- In a window from 960 to about 1,020 pixels wide, the plan editor cuts short the numbers in a hold's fields.
- Going back to a release that kept a temperature's degrees and scale apart may need a backup of the data from before the upgrade. A half-typed temperature that such a release left on a device is only quoted.

## Changing it

NOTES.md has the rules that a change has to keep. These commands check one:

    stet prove --thorough
    stet test --thorough --scripts    # needs Node 22.15 or later, and Chromium
    stet accept                       # after changing a saved type

- share/ has the arithmetic, which the server and the page both run. A tile's growth is in reading.stet, pools.stet turns tiles into points, growth.stet reads between those, and crystal.stet adds up the rings.
- src/ is the server. Start with state.stet, for the data and its rules, and access.stet, for who may do what.
- site/ is the page, which starts in site/src/app.stet.
- A module's own tests are beside it. The tests that open the page are in src/, in a file for each subject. They share the samples in share/samples.tests and the helpers in src/helpers/, and src/readme.tests follows the example above.

The page uses Stet's look, data tables, sortable list, dialogs, menus, toasts, tooltips and icons. Stet has no part for charts, so those and the crystals are plain SVG. It leaves out extra/zoomable, since a drawing already fits itself to its crystal, and the combobox, since a plain select suits a short list of recipes.

## Putting it online

Stet's pages are experimental, and `stet doc KNOWN.pages` lists their known bugs.

For a hosting service, run `stet release --verify --target x86_64-linux-gnu` and then `stet deploy docker`, which adds a Dockerfile and out/backup. Ship everything in out/, and give it these settings. `stet doc DEPLOY BACKUPS` has the rest.
- HOST=0.0.0.0 serves other machines, and PORT is 8080 by default. HOSTS lists the names that people call it by, separated by commas, such as notes.example.com or a router's nas.lan or nas.fritz.box. The server refuses any other, apart from an address or a local name such as localhost.
- STET_BEHIND_PROXY=https says that a proxy in front of it handles TLS. With no proxy, as on a local network, set it to `none`. Passwords and cookies then travel unencrypted.
- DATA is the folder that it saves in, which has to be on a disk that lasts. After the first start, set DATA_THERE=1, so that it won't start empty if that disk is missing. Back it up with `out/backup --from FOLDER --to NEW_FOLDER`, and never with cp.
- ADMIN_EMAIL and ADMIN_PASSWORD add an admin. Use an address that's yours, since its mail can reset the password. If no admin can sign in, a new address adds another.
- SMTP is the mail relay's HOST:PORT, and SMTP_LOGIN is user:password@HOST if it needs a login. MAIL_FROM is the sender's address, and SITE_URL is where a mail's links lead.
