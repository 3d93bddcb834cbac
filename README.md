# Room for Our Satellite

A launch broker's portal for small satellites that share a rocket. Each customer lists their parts as estimated, calculated or weighed. The app adds the broker's growth allowance, and shows whether the satellite is likely to stay within its booked mass, and which part to weigh next. A team can revise its list from a spreadsheet, and a trend shows how its mass has moved. Customers give back spare mass or ask for more, and the broker grants it from what is unbooked. If a satellite runs late, the broker can move it to another launch.

    ADMIN_EMAIL=you@example.com ADMIN_PASSWORD=a-long-password stet run --watch

Open http://127.0.0.1:8081, sign in as that admin, who is the first broker, and add a launch. Then create a customer's account in another browser, and ask for a place. `stet run` prints the code that it would mail. It needs Node 22.15 or later. The server also starts with no settings, but then has no broker.

Anyone can create a customer's account, unless share/joining.stet says otherwise. Admins give out roles, and can demote or disable each other. NOTES.md has the rules.

A customer can't start another satellite while they have 100 with no booking, and those that once had a booking count too. Histories and accounts have no limit. If strangers abuse that, the remedy is to make the site invitation only, by setting `anyone_may_join` to false in share/joining.stet. Do that early, since a satellite with much over 500,000 entries in its history is too large to delete.

In an imported CSV sheet, a comma that's not in quotes always ends a cell. So under `Name,Stage,Quantity,Grams each,Notes`, the row `Frame,weighed,1,1,200` is a frame of 1 g with the note "200". Write `1200`, and check the preview, which lists every row as it was read. A sheet whose cells are separated by tabs or semicolons isn't cut at commas.

## What's proved
`stet prove` shows these for every input. It takes Stet's store on trust, including that changes take effect one at a time, and that sign-in finds the right person and role. A proof says nothing of a call that panics or runs out of memory, which saves nothing.

**For every mutation,** including any that's added later. They're also checked at each change (src/state.stet), and none is skipped.
- The bookings on a rocket never total more than its capacity.
- A booking only grows when a broker grants its team's request, by no more than was asked, and that uses the request up. An open request is never replaced by another.
- A customer never lowers a booking below the likely total of the parts that are listed at that moment. A broker can cancel one, but can't trim it.
- Only a satellite's team starts or renames it, changes its parts, asks for mass, withdraws a request or gives mass back. A broker never counts as its team.
- Only its team or a broker deletes a satellite. Once its history has a grant, no customer removes that history.
- Only a broker changes a launch, or the team of a satellite that exists.
- A launch closes at the end of its day in UTC. After that no booking changes or is asked for, and its percentages are fixed, until it's given a new date. That date can't be in the past.
- Only a broker moves a satellite, and only to an open launch. One that has mass booked never leaves a closed launch. A move never changes its parts, team, booked mass or open request.
- A launch that has satellites isn't removed, nor a satellite that has mass booked. A satellite's parts, trend, history and team are deleted with it.
- Each move, and each change to a booking, a request or the percentages, adds one entry to the satellite's history, with the right kind, amount, person and time. A move's has both launches' names as they were then, and the new percentages. No other entry is added, and none is rewritten. An entry's note is only tested.
- A trend's newest point always gives its satellite's present listed mass and likely total. A point from before today is never changed or made up, and only goes with its satellite.
- Each change to a satellite's parts makes today its day of last update, and gives its trend a point. New percentages or a move that change its likely total give it a point, and aren't an update. Nothing but those, or a save by its team, changes a trend. If the clock has been set back, the point may have a later day than today.

These are about changes. Of the rows that an earlier release saved, a start checks only that loads and histories add up.

**For the amounts** (src/amounts.stet).
- A grant adds just what was typed to the booking, and a give-back takes just that off it. Neither changes another satellite.
- Each is accepted exactly when the right person sends it from a screen that's up to date, the launch is open, and the amount is allowed.
- A move is accepted exactly when a broker sends it, the satellite's launch, booking and request are as they saw them, the new launch is another open one with room for the booking, and the old one is open or nothing is booked. That assumes that its parts and trend were saved under its own id. A move puts it on the launch that was chosen, and changes no other satellite.
- A team's delete is accepted exactly when its screen is up to date, nothing is booked and the history has no grant. A broker's is accepted exactly when nothing is booked, and the launch, the booking, the request and the number of entries in the history are as they saw them. Each removes that satellite and changes no other.
- A revision is accepted exactly when its team sends it, the parts are as they were in its preview, and the sheet has 1 to 500 parts. It counts as an update even if it changes nothing, and it changes no booking, request or history, and no other satellite's parts. It saves just the list that the preview is worked out from, which is claimed in src/parts.stet. Drawing that preview is only tested.
- A trend's reply gives its saved points.
- A history's reply says that there has been a booking exactly when the history has a grant, however old.
- A request for more, a capacity and the percentages are saved as they were typed. For a satellite's first request, and for parts that aren't from a revision, that's only tested.
- A satellite's summary gives its saved booking and request, and the sums below for its saved parts and its launch's percentages. It gives the saved day of its last update, and says that it's stale exactly when that's more than 30 days ago, mass is booked and the launch is open.

**For the sums** (share/).
- A line's allowance is its stage's percentage of its mass, rounded up to a gram. The likely total adds up the lines and their allowances.
- The weighed, calculated and estimated subtotals each add up just that stage's parts, and the rest of the likely total is allowance.
- A satellite with parts and a booking is "Within booking" exactly when its likely total fits, "Likely over" when only its listed mass does, and "Over" when that doesn't either.
- No part would free more allowance than the one that's advised, a tie goes to the one that was listed first, and none is advised only if none would free any.
- A revision uses each row of its sheet once, with that row's values, and only matches it with a part of the same name. Each part is either matched once or listed as removed. That it finds every match, pairs repeated names in order and keeps each part's place is only tested, against a plain model.

**For privacy** (src/privacy.stet). No reply or refusal that's listed here depends on any rocket's load, or on another team's satellites, parts, trends, updates, histories or members, or on how many there are.
- It covers what a customer reads: the launches on offer, their list of satellites, and a satellite's summary, parts, trend, history and team.
- It covers what they do: starting, renaming or deleting a satellite, asking, withdrawing, giving back, and each change to parts, including a revision. Apart from deleting, where just the reply is covered, it also shows that none copies anything hidden into their own rows.
- When a team or a broker deletes a satellite, or a broker moves one, nothing that those replies depend on changes for a customer outside its team.
- It treats launches and people's names as known, and a new satellite's random id as unused. It says nothing of how long a reply takes, or of what a broker's decision or note gives away. An export that's added later needs a proof of its own.

The compiler also checks that only src/access.stet and the rules can grant the right to read a private row. That doesn't cover an index, such as the one that tells whether a satellite has had a grant.

## What's checked at run time
That a booking is what its whole history adds up to is checked at each change, and on all the rows when a new release starts. Each step of that sum is proved, as above.

The limit on a customer's satellites that have no booking is checked whenever one is started.

## What's only tested
- That the other routes keep customers apart: accounts, password resets, and refusing a customer what's for brokers. One test tries every route as a stranger, and another compares a customer's replies with and without a neighbor.
- That only an admin gives out roles.
- That the mutations other than a grant, a give-back, a move, a revision and deleting a satellite accept what they should, and the figures in a broker's manifest and the entries in a history's reply. src/model.tests compares the server with a plain model of bookings, moves and trends, and a search sends generated requests to every route, looking for a panic.
- That saving a part by hand counts as an update even if it changes nothing.
- Everything on the page, including its words, figures, bars, tables and chart, a revision's counts and warnings, a move's confirmation, the likely mass aboard, and how many weighings would bring a satellite back within its booking.
- Importing and downloading parts. Generated sheets with stray quotes, commas in numbers or a repeated heading have to be read as they were meant, or refused, unless the slip leaves a valid table, as above. The preview has to list just the parts that are then saved.
- People who act at once. With `--thorough`, each race is run many times in varied orders, and three calls at once have to match the model in some order.
- Stale screens, lost replies, crashes and restarts.

## Finding your way
- share/ has the arithmetic and the matching of a sheet with a list, which the server and the page both use.
- src/ is the server. Start with records.stet, state.stet and access.stet. amounts.stet and privacy.stet are only proofs, and most of the other files export what the screens call.
- site/src/ is the page, which starts in app.stet. Its tests are in src/screens/, since they run the real server too.
- `stet test` runs the tests, some of them in Chromium. Run `stet accept` after changing a saved type.

The page uses Stet's look, data table, dialogs, menus, tabs, toasts, tooltips, combobox and file button. It leaves out the data table's editable grid, since a part's form previews its allowance and asks about a colleague's change, and the upload queue, since a sheet is read in the browser. It leaves out the diff view, which compares lines of text, since a revision's preview compares parts' values. A move's launch is picked from a plain select, since the combobox is for lists that are too long to scroll through. Stet has no chart part, so the bars are plain markup and the trend is plain SVG.

## Putting it online
Stet's pages are experimental.

Once a trend has a point, a release from before trends won't start on the data unless it's told to drop them (`stet doc STORE-MIGRATIONS.back`). Once a history has a move, a release from before moves won't start on the data at all, so going back takes a backup.

For a hosting service, run `stet release --verify --target x86_64-linux-gnu` and then `stet deploy docker`, which adds a Dockerfile and out/backup. Ship everything in out/, and give it these settings. `stet doc DEPLOY BACKUPS` has the rest.
- HOST=0.0.0.0 serves other machines, and PORT is 8080 by default. HOSTS lists the names that people call it by, separated by commas, such as notes.example.com or a router's nas.lan or nas.fritz.box. The server refuses any other, apart from an address or a local name such as localhost.
- STET_BEHIND_PROXY=https says that a proxy in front of it handles TLS. With no proxy, as on a local network, set it to `none`. Passwords and cookies then travel unencrypted.
- DATA is the folder that it saves in, which has to be on a disk that lasts. After the first start, set DATA_THERE=1, so that it won't start empty if that disk is missing. Back it up with `out/backup --from FOLDER --to NEW_FOLDER`, and never with cp.
- ADMIN_EMAIL and ADMIN_PASSWORD add an admin. Use an address that's yours, since its mail can reset the password. If no admin can sign in, a new address adds another.
- SMTP is the mail relay's HOST:PORT, and SMTP_LOGIN is user:password@HOST if it needs a login. MAIL_FROM is the sender's address, and SITE_URL is where a mail's links lead.
