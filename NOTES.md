# Notes

## Rules that must always hold

### Who may see and do what
- **A visitor** can only sign in, create an account or reset a password.
- **A customer** sees each launch's name, rocket, date and growth percentages, and can ask for a place on one. That starts a satellite, with them as its team.
- **A satellite's team** sees its parts, booking, history and trend. Only they can rename it, change its parts, ask for more mass, withdraw a request or give mass back. They can delete it if it has never had a booking.
- **A broker** sees every satellite, and its parts and trend, which they can't change. Only a broker can add or change a launch, set its growth percentages, grant or decline a request, cancel a booking, move a satellite to another launch, or change a team. A broker can delete any satellite that has no mass booked, whether or not it once had, and whether its launch is open or closed. A broker never acts for a team, even one that they were on.
- **An admin** is a broker who also gives out roles.
- A customer outside a satellite's team learns nothing of it. That covers its parts, booking, trend and updates, its being moved or deleted, and anything that's worked out from those, such as how much of the rocket is unbooked. So a request is never refused for being more than is left, though a broker who grants only part of one may hint at it.
- A broker is shown an account's whole, true address before it's added to a team, whatever its name.

### Bookings
- The bookings on a rocket never total more than its capacity, even when two increases are granted at the same moment, a satellite is moved to it, or the capacity is lowered.
- A booking only grows when the broker grants a request, and by no more than was asked. No request is granted twice.
- Nobody can give back mass that their likely total needs.
- A broker can cancel a whole booking, but can't trim one. The team keeps its parts, and can ask again.
- No booking changes after its launch day, or is moved off that launch.
- A move never changes a satellite's parts, team, booked mass or open request.
- Every move, and every change to a booking, is in the satellite's history, which is never rewritten. A booking is what its history adds up to. Once mass has been booked, no customer can remove that history.
- Nobody deletes a satellite that has mass booked, even at the moment that it's granted.

### Parts
- An allowance is rounded up to a whole gram, and never down. That's done for each line of the parts list, so four brackets of 11 g at 10% get 5 g, and not 8 g. The likely total adds up the rounded lines.
- The part that we say to weigh next frees at least as much allowance as any other would.
- What the screen says that weighing everything would do is what it does, if each part comes out as listed.
- Each line of a sheet is one row, so an import never joins two lines into one part. A sheet is refused if a quoted cell in any column runs past the end of its line. The message gives the row where that cell starts, and says to remove the stray quote mark or the line break.
- A saved revision leaves exactly the list that its preview showed, and changes no booking or request.
- A trend's newest point always gives the satellite's present listed mass and likely total, and a point from an earlier day never changes.

## Other rules

### Percentages and weighing
- Parts are typed in whole grams, bookings in kilograms to the gram, and percentages to a tenth. A mass and its unit are never split over two lines.
- Each percentage can be from 0% to 100%, and a change applies at once to all of the launch's satellites. The broker is warned if a less certain stage has a smaller one, but may save it.
- A part, a percentage or a move is saved even if it takes a satellite over its booking, since the list has to tell the truth. The team and the broker are shown how far over it is.
- What weighing would free is the part's allowance now, less its allowance as a weighed part of the same mass.
- Weighing everything counts every part, including those whose allowance would grow. The screen says what it would free or add, or that it would change nothing, and how far over its booking that would leave the satellite. If weighing the top parts would bring it back within its booking, the screen says that instead. If no part is worth weighing, it only speaks of weighing everything where that would add mass.

### Requests, moves and deletes
- A satellite has one open request at a time. Granting part of it closes it, and so does canceling the booking. The confirmations for canceling and deleting say so when a request is open, and give its mass.
- After a launch has closed, parts can still change, and requests can be declined or withdrawn.
- Every decision about a booking or a request, by a broker or the team, is refused if the satellite's launch, booking or request isn't as their screen showed.
- Once such a decision is saved, its dialog closes, and no further press in it decides anything. It also closes, with a notice, if the page can't find out whether the decision was saved.
- A moved satellite takes its history and its trend, and the new launch's percentages then apply. Its mass on the old launch becomes unbooked, and any note from the broker goes in its history.
- A move needs no room for an open request. If there's none for the booking, the broker is told how much is unbooked there.
- The confirmation for a move gives the booking, any open request, and the likely total now and with the new launch's percentages.
- A team whose satellite has had a booking isn't offered Delete. Once nothing is booked, their screen says that it's kept as a record.
- Both confirmations for deleting a satellite say what will be lost, including its trend. The broker's also names the satellite and its customer, and says so if it once had a booking.

### Imports and revisions
- An import either adds to the list or revises it, and saves all of its rows or none. Adding is the default, and never replaces a part.
- A sheet needs one column each of Name, Stage, Quantity and Grams each. A subsystem that's missing or unknown becomes Other. A sheet is refused if a row has more cells than the first, or if quote marks seem to have joined a row's cells.
- Before anything is saved, an import's preview lists every row as it was read, in the sheet's order, with its name, subsystem, stage, quantity and grams each. Its buttons stay in view, however long it is.
- A revision matches rows to parts by name, ignoring spaces at either end but not capitals. Where a name repeats, its rows and parts pair off in order.
- A matched part takes its row's values, and keeps its place and its name as it was typed. It keeps its subsystem only if the sheet has no Subsystem column. Other rows are added at the end, and other parts are removed.
- A revision's preview marks each row as new, changed or unchanged, with the old value beside each changed one, and lists the parts to be removed. It counts each kind, can show just the changes, and gives the likely total before and after, with the outlook against the booking. It names each weighed part that would be removed or stop being weighed.
- If a revision is refused because the parts have changed since its preview, the sheet is kept for a fresh one.

### Trends and the broker's launch screen
- A trend has one point for a day in UTC, which gives the figures after that day's last update, new percentages or move. If the server's clock is set back to before the newest point's day, that point takes the new figures, and keeps its day.
- A trend is shown as a chart, with today's booking as a line, and as a table of every point, newest first, with how far the likely total moved.
- A launch's screen gives the day of each satellite's last update, in UTC, where that's known. One with no known update isn't marked stale.
- "Likely mass aboard" adds up the booked satellites. It counts one with no parts at its booking, and says how many it counted that way.
- A rocket's picture has the booked share in the legend's colors, in proportion, however small its bookings. Dividing lines take a quarter of it at most, and a narrow band has none. The largest booking comes first, but those under a fiftieth of the capacity are gathered by color.

### People and teams
- Disabling someone who has been invited ends their link. Once they're enabled, they need inviting again.
- A broker finds an account to add to a team by its name or its address, and addresses that match are offered first. Each option begins with the address, and has the name on one line below. The field, once it's filled, has the address alone.
- Adding to a team takes a confirmation, which names the satellite, and names the account by its whole address alone.
- Teammates see each other's names and addresses. A team's list and the People screen show each address whole, under at most two lines of its name.
- A customer who is made a broker stays on their teams' lists.
