# Room for Our Satellite

A launch broker's portal for small satellites that share a rocket. Each customer lists their parts as estimated, calculated or weighed. The app adds the broker's growth allowance, and shows whether the satellite is likely to stay within its booked mass, and which part to weigh next. Customers give back spare mass or ask for more, and the broker grants it from what is unbooked.

    ADMIN_EMAIL=you@example.com ADMIN_PASSWORD=a-long-password stet run --watch

Open http://127.0.0.1:8081, sign in as that admin, who is the first broker, and add a launch. Then create a customer's account in another browser, and ask for a place. `stet run` prints the code that it would mail. It needs Node 22.15 or later. The server also starts with no settings, but then has no broker.

Anyone can create a customer's account, unless share/joining.stet says otherwise. Admins give out roles, and can demote or disable each other. NOTES.md has the rules, and the questions that the brief left open.

## What's proved
`stet prove` shows these for every input, and takes Stet's store on trust.

**For every mutation,** including any that's added later. They're also checked at each change (src/state.stet).
- The bookings on a rocket never total more than its capacity.
- A booking only grows when a broker grants its team's request, by no more than was asked, and that uses the request up.
- A customer never lowers a booking below its likely total.
- Only a satellite's team changes its parts or asks for mass for it, and no other customer can change it.
- Only a broker changes a launch, or the team of a satellite that exists.
- No booking changes once its launch has closed. That this is at the end of the launch day is only tested.

**For the sums** (share/).
- A line's allowance is its stage's percentage of its mass, rounded up to a gram. The likely total adds up the lines and their allowances.
- A satellite with parts is called "within booking" exactly when its likely total is no more than its booking.
- No part would free more allowance than the one that's advised, and none is advised only if none would free any.
- The checks on a grant and on giving back accept every amount that's allowed. That the right amount is then saved is only tested.

**For privacy** (src/privacy.stet). The replies that give a customer a satellite's summary and its parts, and their refusals, don't depend on another team's satellite or parts, or on any rocket's load. The compiler also checks that only src/access.stet and the rules can grant the right to read a private row.

## What's only tested
- That no other reply tells a customer about another's parts or booking. One test tries every route as a stranger, and another compares a customer's replies with and without a neighbor.
- Everything on the page, including its figures, bars and tables, and how many weighings would bring a satellite back within its booking.
- Histories, and importing and downloading parts.
- People who act at once, stale screens, lost replies, crashes and restarts.

## Finding your way
- share/ has the arithmetic, which the server and the page both use.
- src/ is the server. Start with records.stet, state.stet and access.stet. The other files export what the screens call.
- site/src/ is the page, which starts in app.stet. Its tests are in src/screens/, since they run the real server too.
- `stet test` runs the tests, some of them in Chromium. Run `stet accept` after changing a saved type.

The page uses Stet's look, data table, dialogs, menus, tabs, toasts, tooltips, combobox and file button. It leaves out the data table's editable grid, since a part's form previews its allowance and asks about a colleague's change, and the upload queue, since a sheet is read in the browser. Stet has no chart part, so the bars are plain markup.

## Putting it online
Stet's pages are experimental.

For a hosting service, run `stet release --verify --target x86_64-linux-gnu` and then `stet deploy docker`, which adds a Dockerfile and out/backup. Ship everything in out/, and give it these settings. `stet doc DEPLOY BACKUPS` has the rest.
- HOST=0.0.0.0 serves other machines, and PORT is 8080 by default. HOSTS lists the names that people call it by, separated by commas, such as notes.example.com or a router's nas.lan or nas.fritz.box. The server refuses any other, apart from an address or a local name such as localhost.
- STET_BEHIND_PROXY=https says that a proxy in front of it handles TLS. With no proxy, as on a local network, set it to `none`. Passwords and cookies then travel unencrypted.
- DATA is the folder that it saves in, which has to be on a disk that lasts. After the first start, set DATA_THERE=1, so that it won't start empty if that disk is missing. Back it up with `out/backup --from FOLDER --to NEW_FOLDER`, and never with cp.
- ADMIN_EMAIL and ADMIN_PASSWORD add an admin. Use an address that's yours, since its mail can reset the password. If no admin can sign in, a new address adds another.
- SMTP is the mail relay's HOST:PORT, and SMTP_LOGIN is user:password@HOST if it needs a login. MAIL_FROM is the sender's address, and SITE_URL is where a mail's links lead.
