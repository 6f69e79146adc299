# Rings in the Glaze

A web app for potters who grow crystals in their glazes. A host lists recipes, and everyone reports single-hold test tiles. The app charts each recipe's growth per hour against temperature, draws the rings that a planned firing might grow, to scale, and suggests what to test next. It works in °C and °F.

A prediction averages the tiles at each tested temperature, and joins those averages with straight lines. It assumes that a crystal widens steadily through a hold, so take it as a sketch. NOTES.md has the rules and the open questions.

## Starting it

    ADMIN_EMAIL=you@example.com ADMIN_PASSWORD=choose-a-password stet run --watch

Open http://127.0.0.1:8081, sign in as that admin, and list a recipe. Anyone can join as a potter, with a code that's mailed to them, which `stet run` prints instead. On the People screen, hosts invite and disable potters. Admins also make hosts, and can demote or disable each other. The server starts with no settings too, but then has no host.

    stet prove --thorough
    stet test --thorough --scripts    # needs Node 22.15 or later, and Chromium
    stet accept                       # after changing a saved type

## What's proved

For every mutation (src/state.stet):

- Only a plan's author can save, change or delete it.
- Only the potter who reported a tile can write it, and only they or a host can remove it.
- Only a host lists, edits or removes a recipe.
- Every tile and plan has a listed recipe, and a tile never moves to another. A recipe that has tiles keeps its ingredients.

For any tiles and holds (share/growth.stet, share/crystal.stet and src/access.stet):

- Looking up a recipe's tiles finds all of its own, and none of another's.
- A tile has zero growth just when it has no crystals, and an average counts every tile that it's given.
- A temperature gets a prediction just when there's a tile at or below it and one at or above it. That's never faster than the fastest tile, or slower than the slowest.
- Each hold has one ring, in order, that adds its time at the predicted rate. Rings start at the center, and never overlap or leave a gap.
- A crystal has no final width just when one of its holds has no prediction.

The proofs are about calls that return, and take Stet's store on trust.

## What's only tested

- That each chart and plan is handed its own recipe's tiles, and each average the tiles at its temperature.
- A tile's growth per hour, the straight lines between tests, and the conversion between °C and °F.
- That visitors see nothing, that only hosts see email addresses, and that recipe names are unique.
- That what's allowed does get saved, and what happens with stale screens, races, lost replies and crashes.
- Everything on the page. Its tests measure the rings against the scale bar, and read back the charts, figures and lists.

## Where things are

- share/ has the arithmetic, which the server and the plan editor both run.
- src/ is the server. Start with state.stet, for the data and its rules, and access.stet, for who may do what.
- site/ is the page, which starts in site/src/app.stet.

The page uses Stet's look, data tables, sortable list, dialogs, menus, toasts, tooltips and icons. Stet has no part for charts, so those and the crystals are plain SVG. It leaves out extra/zoomable, since a drawing already fits itself to its crystal, and the combobox, since a plain select suits a short list of recipes.

## Putting it online
Stet's pages are experimental, and `stet doc KNOWN.pages` lists their known bugs.

For a hosting service, run `stet release --verify --target x86_64-linux-gnu` and then `stet deploy docker`, which adds a Dockerfile and out/backup. Ship everything in out/, and give it these settings. `stet doc DEPLOY BACKUPS` has the rest.
- HOST=0.0.0.0 serves other machines, and PORT is 8080 by default. HOSTS lists the names that people call it by, separated by commas, such as notes.example.com or a router's nas.lan or nas.fritz.box. The server refuses any other, apart from an address or a local name such as localhost.
- STET_BEHIND_PROXY=https says that a proxy in front of it handles TLS. With no proxy, as on a local network, set it to `none`. Passwords and cookies then travel unencrypted.
- DATA is the folder that it saves in, which has to be on a disk that lasts. After the first start, set DATA_THERE=1, so that it won't start empty if that disk is missing. Back it up with `out/backup --from FOLDER --to NEW_FOLDER`, and never with cp.
- ADMIN_EMAIL and ADMIN_PASSWORD add an admin. Use an address that's yours, since its mail can reset the password. If no admin can sign in, a new address adds another.
- SMTP is the mail relay's HOST:PORT, and SMTP_LOGIN is user:password@HOST if it needs a login. MAIL_FROM is the sender's address, and SITE_URL is where a mail's links lead.
