# Room for Our Satellite

This is a launch broker's portal for small satellites that share a rocket. Each customer books a mass, and lists their parts as estimated, calculated or weighed. The app adds the broker's growth allowance to each part. It then shows whether the satellite is likely to stay within its booking, and which part to weigh next.

A team can revise its list from a spreadsheet, and a trend shows how its mass has moved. Customers give back spare mass or ask for more, and the broker grants it from what is unbooked. If a satellite runs late, the broker can move it to another launch. Anyone can create a customer's account. An admin is a broker who also gives out roles, and admins can demote or disable each other. NOTES.md has the rules.

## From an empty server to the part to weigh next
You need Stet, and Node 22.15 or later. Start the server from this folder. Without these two settings it would start with no broker.

    ADMIN_EMAIL=you@example.com ADMIN_PASSWORD=a-long-password stet run --watch

1. **Add a launch.** Open http://127.0.0.1:8081, and sign in with that address and password. You're now the broker. Press "Add a launch", and enter the name `Dawn`, the rocket `Heron 2`, any date that's still to come, and a capacity of `100` kg. Press "Add". A new launch adds 20% to estimated parts, 10% to calculated ones and 2% to weighed ones, until you change that.
2. **Become a customer.** Open the same address in another browser or a private window, and press "Create an account". Enter `ann@example.com`, a name and a password, and press "Join". The server prints the code that it would have mailed. Enter that, and press "Join" again.
3. **Ask for a place.** Press "Ask for a place" beside Dawn. Enter the name `Kite`, the organization `Kite Lab` and a mass of `10` kg, and press "Send request".
4. **Grant it.** The request appears on the broker's screen. Press "Grant…" there, and then "Grant". Dawn now has 10.000 kg booked and 90.000 kg unbooked.
5. **List the parts.** On the customer's screen, press "Import", and paste this sheet. The preview says "4 parts, 8,464 g before allowance". Press "Add these parts".

   ```
   Name,Subsystem,Stage,Quantity,Grams each
   Telescope,Payload,estimated,1,5000
   Frame,Structure,weighed,1,2100
   Wheel,Attitude control,calculated,4,330
   Bracket,Structure,calculated,4,11
   ```

Kite's screen now says "Likely to fit, with 0.357 kg to spare", above these figures.

| Parts as listed | Growth allowance | Likely final mass | Booked |
|-|-|-|-|
| 8.464 kg | 1.179 kg | 9.643 kg | 10.000 kg |

The likely final mass is what the rest of this page calls the likely total. Under "Weigh next", the screen says "Telescope would free 900 g of allowance." That's because the telescope's allowance is 1,000 g while it's estimated, and would be 100 g once it was weighed. src/screens/first_use.tests follows these steps, and checks the screen's figures.

## What's proved, and what's only tested
A rule that's proved has been checked by machine for every possible input, while one that's tested has been tried on examples. It's proved that the bookings on a rocket never total more than its capacity, and that a booking only grows when a broker grants a request. It's proved that allowances are rounded up, that the likely total adds them up correctly, and that no team can give back mass that its listed parts are likely to need. It's also proved that what the server tells a customer about their satellites doesn't depend on anyone else's.

Signing in, reading a spreadsheet and everything that's drawn on the screen are only tested. So check an import's preview before you save it. The exact lists follow.

### What's proved
`stet prove` shows these for every input. They have some conditions in common:
- They cover the server and the shared sums. Reading what's typed or imported, and all that the page shows, is only tested.
- They trust Stet's store, including that changes take effect one at a time, and that sign-in finds the right person and role.
- They say nothing of a call that panics or runs out of memory, which saves nothing.

**Every change keeps these rules,** even a kind of change that's added later (src/rules.stet, src/history_rules.stet and src/trend_rules.stet). Data that an earlier release saved is only checked for two things, at a start: that each rocket's booked mass is the sum of its bookings, and that each booking is the sum of its history.
- The bookings on a rocket never total more than its capacity.
- A booking only grows when a broker grants its team's request, by no more than was asked, and that uses the request up. An open request is never replaced by another.
- A customer never lowers a booking below the likely total of the parts that are listed at that moment. A broker can cancel one, but can't trim it.
- Only a satellite's team starts or renames it, changes its parts, asks for mass, withdraws a request or gives mass back. A broker never counts as its team.
- Only its team or a broker deletes a satellite. Once its history has a grant, no customer removes that history.
- Only a broker changes a launch, or the team of a satellite that exists.
- A launch closes at the end of its day in UTC. After that no booking changes or is asked for, and its percentages are fixed, until it's given a new date. That date can't be in the past.
- Only a broker moves a satellite, and only to an open launch. One that has mass booked never leaves a closed launch. A move never changes its parts, team, booked mass or open request.
- A launch that has satellites isn't removed, nor a satellite that has mass booked. A satellite's parts, trend, history and team are deleted with it.
- Each move, and each change to a booking, a request or the percentages, adds one entry to the satellite's history, with the right kind, amount, account and time. A move's entry has both launches' names as they were then, and the new percentages. An entry's note is only tested.
- No other entry is added, and no saved entry is rewritten. But the screen shows just the latest 200, each under the name that its account has now, which its owner can change.
- A trend's newest point always gives its satellite's present listed mass and likely total. A point from before today is never changed or made up, and is only deleted with its satellite.
- Changing a satellite's parts is an update, so it sets the day of last update and gives the trend a point for today. New percentages or a move that change the likely total give it a point too, but aren't an update. Only those, or a save by its team, change a trend. If the clock has been set back, the point may have a later day than today.

**These calls are accepted exactly when they should be** (src/outcomes.stet), assuming that a satellite's parts and trend were saved under its own id. Here "as they saw it" means that the satellite's launch, booking and request are those that the sender's screen showed. Its parts and percentages may have changed since.
- A broker can grant mass to a satellite that's as they saw it, on an open launch, up to what was asked for and what's unbooked. Its booking grows by just that amount.
- A team can give mass back from a satellite that's as they saw it, on an open launch, if what's left covers its likely total. Its booking falls by just that amount.
- A broker can move a satellite that's as they saw it to another open launch with room for its booking, if its own launch is open or it has nothing booked. It ends up on the launch that they chose.
- A team can delete a satellite that's as they saw it, if it has nothing booked and has never had a grant.
- A broker can delete a satellite that's as they saw it, if it has nothing booked and its history has no new entry.
- A team can revise its list with 1 to 500 rows, if the parts are as they were in its preview. That saves just the list that the preview was worked out from (src/parts.stet). It counts as an update even if it changes nothing, and it changes no booking, request or history.
- None of these changes another satellite's booking, request or launch, and a move or a revision leaves other satellites' parts alone.

**These figures are saved and sent as they should be** (src/outcomes.stet).
- A request for more, a capacity and the percentages are saved as they were sent. For a satellite's first request, and for parts that aren't from a revision, that's only tested.
- A satellite's summary has its saved booking, request and day of last update, and the sums below for its saved parts and its launch's percentages.
- It's marked stale exactly when its last update was more than 30 days ago, it has mass booked and its launch is open.
- A trend is sent with just its saved points.
- A satellite is said to have had a booking exactly when its history has a grant, however old.

**The sums are right** (share/).
- A line's allowance is its stage's percentage of its mass, rounded up to a gram. The likely total adds up the lines and their allowances.
- The weighed, calculated and estimated subtotals each add up just that stage's parts, and the rest of the likely total is allowance.
- A satellite with parts and a booking is "Within booking" exactly when its likely total fits, "Likely over" when only its listed mass does, and "Over" when that doesn't either.
- No part would free more allowance than the one that's advised, a tie goes to the one that was listed first, and none is advised only if none would free any.
- What weighing everything would free or add is the true change in the likely total, if each part comes out as listed. Putting that in words, with how far over it would leave the satellite, is only tested.
- A revision uses each row that was read from its sheet once, with that row's values, and only matches it with a part of the same name. Each part is either matched once or listed as removed. That it finds every match, pairs repeated names in order and keeps each part's place is only tested, against a plain model.

**Customers learn nothing of each other's satellites** from the calls below (src/privacy.stet). No reply or refusal depends on how full a rocket is, or on other teams' satellites, parts, trends, updates, histories or members, or on how many there are.
- That covers what a customer reads: the launches on offer, their list of satellites, and a satellite's summary, parts, trend, history and team.
- It covers what they do: starting, renaming or deleting a satellite, asking, withdrawing, giving back, and each change to parts, including a revision. None of those copies another team's data into their own, though for deleting only the reply is covered.
- When a satellite is deleted or moved, none of those replies changes for a customer outside its team.
- It doesn't cover who else has an account, since the proof treats people's names, like launches, as public. Nor does it cover how long a reply takes, or what a broker's decision or note gives away.
- It assumes that a new satellite's random id is unused. A call that's added later needs a proof of its own.

The compiler also checks that only src/access.stet and the rules can grant the right to read a private row. That doesn't cover an index, such as the one that tells whether a satellite has had a grant.

### What's checked at run time
That a booking is what its whole history adds up to is checked at each change, and on all the rows when a new release starts. Each step of that sum is proved, as above.

The limit on a customer's satellites that have no booking is checked whenever one is started.

### What's only tested
- The other routes keep customers apart. Those are the ones for accounts and password resets, and those that refuse a customer what's for brokers. One test tries every route as a stranger, and another compares a customer's replies with and without a neighbor.
- Only an admin gives out roles.
- The mutations other than a grant, a give-back, a move, a revision and deleting a satellite accept what they should. The figures in a broker's manifest and the entries in a history's reply are right. src/model.tests compares the server with a plain model of bookings, moves and trends, and a search sends generated requests to every route, looking for a panic.
- Saving a part by hand counts as an update even if it changes nothing.
- Everything on the page is only tested. That includes its words, figures, bars, tables and chart, a revision's counts and warnings, a move's confirmation, the likely mass aboard, and how many weighings would bring a satellite back within its booking.
- A broker is shown an account's whole address before adding it to a team. That's tried with ten kinds of name.
- A rocket's colors are in proportion. That's worked out from where Chromium puts its bands.
- Parts are imported and downloaded as they should be. Generated sheets with stray quotes, commas in numbers or a repeated heading have to be read as they were meant, or refused, unless the slip leaves a valid table, as one of the limits below describes. In others, whose rows may leave off their last cells, each line has to become one part, or the sheet be refused, and a quote that's left open has to be reported at its row. The preview has to list just the parts that are then saved.
- People can act at once. With `--thorough`, each race is run many times in varied orders, and three calls at once have to match the model in some order.
- The app copes with stale screens, lost replies, crashes and restarts. Each dialog that changes a booking or a request has to close once that's saved, in short outages and long ones.

## Limits
**Sizes**
- A satellite lists up to 500 parts, each of up to 10,000 pieces of up to 10,000 kg.
- A customer can't start another satellite while they're on the teams of 100 that have no booking. Declined ones, and those that once had a booking, count until they're deleted.
- Histories and accounts have no limit. A satellite with much over 500,000 entries in its history is too large to delete, so its launch can't be removed either, and a stranger's script can make one in about three minutes. To prevent that, make the site invitation only, by setting `anyone_may_join` to false in share/joining.stet.

**Sheets and parts**
- In a CSV sheet, a comma that's not in quotes always ends a cell. So under `Name,Stage,Quantity,Grams each,Notes`, the row `Frame,weighed,1,1,200` is a frame of 1 g with the note "200". Write `1200`, and check the preview. A sheet whose cells are separated by tabs or semicolons isn't cut at commas.
- A cell can't have a line break, since a stray quote mark can't always be told from a real one. That refuses notes of several lines, even when they're pasted, and a downloaded list in which a part's name has a line break. Remove the line break, and try again.
- Adding from a sheet doesn't warn that a part is already listed if the listed name ends in a space.
- After a reload with an unsaved sheet, a notice that quotes it can cover the next import's button until it's dismissed.
- If your session ends with a revision's preview open, then after you sign in again, your first press of Save can remove a part that a teammate added meanwhile.
- A team's delete isn't stopped by parts that were added while its confirmation was open, and deletes them too.

**Bookings and launches**
- The app only knows the parts that are listed, so a team can remove one, give back the mass that it needs, and list it again.
- Moving a booked satellite that missed its flight takes a new date for the flown launch, which reopens that launch for everyone, and its real date can't be put back.
- Nothing marks a likely mass aboard that's over the rocket's capacity, though each satellite that's over its booking is marked.
- A request doesn't say whose account it's from, so two with the same names look alike until the broker opens each satellite's Team tab.
- A disabled customer's request can still be granted, and the Team tab doesn't say that they're disabled.
- A customer who is made a broker can grant their own open request.
- Nobody is emailed about a request or a decision, though open screens show them at once.

**Names and records**
- Anyone can take any name, so a broker who adds someone to a team has to go by their address.
- An address may be in any script, and one whose letters only look like another's is allowed, with no warning.
- A history shows each person's present name, so a customer who renames themselves Admin appears in it as Admin.
- A history shows only its latest 200 entries, so a team can push a grant out of sight by asking and withdrawing 100 times, though it stays saved.
- A change to a team isn't in the history, so nothing there shows who could once see a satellite, or who let them in.
- One save while the server's clock is ahead sends all of that satellite's updates into one point of its trend until that date comes, and nothing can mend that.

## Finding your way
- share/ has the arithmetic and the matching of a sheet with a list, which the server and the page both use.
- src/ is the server. Start with records.stet, state.stet, rules.stet and access.stet. outcomes.stet and privacy.stet are only proofs, and most of the other files export what the screens call.
- site/src/ is the page, which starts in app.stet. Its tests are in src/screens/, since they run the real server too.
- `stet test` runs the tests, some of them in Chromium. Run `stet accept` after changing a saved type.

The page uses Stet's look, data table, dialogs, menus, tabs, toasts, tooltips, combobox and file button. It leaves out the data table's editable grid, since a part's form previews its allowance and asks about a colleague's change, and the upload queue, since a sheet is read in the browser. It leaves out the diff view, which compares lines of text, since a revision's preview compares parts' values. A move's launch is picked from a plain select, since the combobox is for lists that are too long to scroll through. A teammate is picked from the plain combobox, since SearchableSelect can't keep a name apart from its address. Stet has no chart part, so the bars are plain markup and the trend is plain SVG.

## Putting it online
Stet's pages are experimental.

Once a trend has a point, a release from before trends won't start on the data unless it's told to drop them (`stet doc STORE-MIGRATIONS.back`). Once a history has a move, a release from before moves won't start on the data at all, so going back takes a backup.

For a hosting service, run `stet release --verify --target x86_64-linux-gnu` and then `stet deploy docker`, which adds a Dockerfile and out/backup. Ship everything in out/, and give it these settings. `stet doc DEPLOY BACKUPS` has the rest.
- HOST=0.0.0.0 serves other machines, and PORT is 8080 by default. HOSTS lists the names that people call it by, separated by commas, such as notes.example.com or a router's nas.lan or nas.fritz.box. The server refuses any other, apart from an address or a local name such as localhost.
- STET_BEHIND_PROXY=https says that a proxy in front of it handles TLS. With no proxy, as on a local network, set it to `none`. Passwords and cookies then travel unencrypted.
- DATA is the folder that it saves in, which has to be on a disk that lasts. After the first start, set DATA_THERE=1, so that it won't start empty if that disk is missing. Back it up with `out/backup --from FOLDER --to NEW_FOLDER`, and never with cp.
- ADMIN_EMAIL and ADMIN_PASSWORD add an admin. Use an address that's yours, since its mail can reset the password. If no admin can sign in, a new address adds another.
- SMTP is the mail relay's HOST:PORT, and SMTP_LOGIN is user:password@HOST if it needs a login. MAIL_FROM is the sender's address, and SITE_URL is where a mail's links lead.
