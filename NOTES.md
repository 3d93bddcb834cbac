# Notes

## Rules that must always hold

### Who may see and do what
- **A visitor** can only sign in, create an account or reset a password.
- **A customer** sees each launch's name, rocket, date and growth percentages, and can ask for a place on one. That starts a satellite, with them as its team.
- **A satellite's team** sees its parts, booking, history and trend. Only they can rename it, change its parts, ask for more mass, withdraw a request or give mass back. They can delete it if it has never had a booking.
- **A broker** sees every satellite, and its parts and trend, which they can't change. Only a broker can add or change a launch, set its growth percentages, grant or decline a request, cancel a booking, move a satellite to another launch, or change a team. A broker can delete any satellite that has no mass booked, whether or not it once had, and whether its launch is open or closed. A broker never acts for a team, even one that they were on. They stay on its list, and may grant a request that was already open, since the history names who granted it.
- **An admin** is a broker who also gives out roles.
- A broker is shown an account's whole, true address before it's added to a team, whatever its name.

### Mass
- The bookings on a rocket never total more than its capacity, even when two increases are granted at the same moment, a satellite is moved to it, or the capacity is lowered.
- A booking only grows when the broker grants a request, and by no more than was asked. No request is granted twice.
- Nobody can give back mass that their likely total needs.
- A broker can cancel a whole booking, but can't trim one. The team keeps its parts, and can ask again.
- An allowance is rounded up to a whole gram, and never down. That's done for each line of the parts list, so four brackets of 11 g at 10% get 5 g, and not 8 g. The likely total adds up the rounded lines.
- The part that we say to weigh next frees at least as much allowance as any other would.
- What the screen says that weighing everything would do is what it does, if each part comes out as listed.
- Customers never see each other's parts or bookings, or anything that's worked out from them, such as how much of the rocket is unbooked. So a request is never refused for being more than is left, though a broker who grants only part of one may hint at it.
- No booking changes after its launch day, or is moved off that launch.
- Every change to a booking is in the satellite's history, which is never rewritten. A booking is what its history adds up to.
- Once mass has been booked for a satellite, no customer can remove its history.
- Nobody deletes a satellite that has mass booked, even at the moment that it's granted.
- Deleting a satellite changes nothing that a customer outside its team can see.

### Moves
- Only a broker moves a satellite, and every move is in its history.
- A move never changes a satellite's parts, team, booked mass or open request.
- A move changes nothing that a customer outside the satellite's team can see.

### Imports, revisions and trends
- An import never joins two lines of a sheet into one part.
- A saved revision leaves exactly the list that its preview showed, and changes no booking or request.
- A trend's newest point always gives the satellite's present listed mass and likely total, and a point from an earlier day never changes.
- No customer outside a satellite's team learns anything of its trend or its updates.

## Other rules
- Parts are typed in whole grams, bookings in kilograms to the gram, and percentages to a tenth.
- A new launch adds 20% to estimated parts, 10% to calculated and 2% to weighed, until the broker changes that. A change applies at once to all its satellites, and goes in their histories.
- Each percentage can be from 0% to 100%. The broker is warned if a less certain stage has a smaller one, but may save it.
- A part or a percentage is saved even if it takes a satellite over its booking, since the list has to tell the truth. The team and the broker are shown how far over it is.
- What weighing would free is the part's allowance now, less its allowance as a weighed part of the same mass. Of two parts that free the same, the one that was listed first is advised.
- Weighing everything counts every part, including those whose allowance would grow. The screen says what it would free or add, or that it would change nothing, and how far over its booking that would leave the satellite. If weighing the top parts would bring it back within its booking, the screen says that instead. If no part is worth weighing, it only speaks of weighing everything where that would add mass.
- A satellite has one open request at a time. Granting part of it closes it, and so does canceling the booking. The confirmations for canceling and deleting say so when a request is open, and give its mass.
- A satellite is "likely over" if only its allowance takes it past its booking, and "over" if its listed parts do.
- A launch closes at the end of its day in UTC. Its percentages are then fixed too, but parts can still change, and requests can be declined or withdrawn. A new date, which can't be in the past, opens it again.
- A satellite can be moved to any other open launch that has room for its booking. It takes its whole booking, its open request, and its parts, team, history and trend, and its mass on the old launch becomes unbooked. The new launch's percentages then apply, even if that takes it over its booking.
- A move needs room for the whole booking, though not for an open request. Without that it's refused, and the broker is told how much is unbooked there.
- A booked satellite can't leave a closed launch until that has a new date. One with nothing booked can.
- The confirmation for a move gives the booking, any open request, and the likely total now and with the new launch's percentages. The move is refused if the satellite's launch, booking or request isn't as the broker saw it. New parts or percentages don't stop it.
- Any other decision about a booking or a request, by a broker or the team, is refused if the satellite isn't on the launch that their screen showed.
- Once a decision about a booking or a request is saved, its dialog closes, and no further press in it decides anything. It also closes, with a notice, if the page can't find out whether the decision was saved.
- A move's entry in the history has the broker, the time, any note, the new percentages, and both launches' names as they were then.
- A launch can only be removed while it has no satellites. A satellite's parts, history, trend, team and open request are deleted with it. Both confirmations for deleting name its trend among what will be lost.
- A satellite has had a booking if its history has a grant. Its team is then not offered Delete, and once nothing is booked, their screen says that it's kept as a record.
- A broker's confirmation for deleting names the satellite and its customer, says what will be lost, and says so if it once had a booking. It's refused if the history has a new entry since they saw it. That covers a booking or a request that has changed and changed back, and new percentages or a move too.
- A customer who is on the teams of 100 satellites that have no booking can't start another. Declined ones, and those that once had a booking, count until they're deleted. Histories and accounts have no limit.
- A satellite lists up to 500 parts, each of up to 10,000 pieces of up to 10,000 kg. Its screen shows the latest 200 entries of its history.
- An import either adds to the list or revises it, and saves all of its rows or none. Adding is the default, and never replaces a part. A sheet needs one column each of Name, Stage, Quantity and Grams each. A subsystem that's missing or unknown becomes Other.
- Before anything is saved, an import's preview lists every row as it was read, in the sheet's order, with its name, subsystem, stage, quantity and grams each.
- Each line of a sheet is one row. A sheet is refused if a quoted cell runs past the end of its line, in any column, when adding or revising. The message gives the row where that cell starts, and says to remove the stray quote mark or the line break.
- An import is also refused if a row has more cells than the first, or if quote marks seem to have joined a row's cells.
- A revision matches rows to parts by name, ignoring spaces at either end but not capitals. Where a name repeats, its rows and parts pair off in order.
- A matched part takes its row's values, and keeps its place and its name as it was typed. It keeps its subsystem only if the sheet has no Subsystem column. Other rows are added at the end, and other parts are removed.
- A revision's preview marks each row as new, changed or unchanged, with the old value beside each changed one, and lists the parts to be removed. It counts each kind, can show just the changes, and gives the likely total before and after, with the outlook against the booking. It names each weighed part that would be removed or stop being weighed.
- A revision is refused if the parts aren't as they were in its preview, and the sheet is kept for a fresh one. New percentages, a new booking or a move don't stop it. A sheet with no parts, or over 500, is refused.
- An update is any save of a satellite's parts, by hand or from a sheet, even one that changes nothing. New percentages aren't an update, and nor is a move.
- A trend has one point for each day in UTC on which its satellite was updated, or new percentages or a move changed its likely total. The point gives the listed mass and the likely total after that day's last such event. Nothing is made up for the days before trends were kept.
- If the server's clock is set back to before the day of a trend's newest point, that point takes the new figures, and keeps its day.
- A trend is shown as a chart, with today's booking as a line, and as a table of every point, newest first, with how far the likely total moved.
- A broker's launch screen gives the day of each satellite's last update, where that's known. A booked satellite on an open launch is marked stale once that day is more than 30 days ago, in UTC. One with no known update isn't.
- "Likely mass aboard" adds up the booked satellites. It counts one with no parts at its booking, and says how many it counted that way.
- A rocket's picture has the booked share in the legend's colors, in proportion, however small its bookings. Dividing lines take a quarter of it at most, and a narrow band has none. The largest booking comes first, but those under a fiftieth of the capacity are gathered by color.
- An import's buttons stay in view, however long its preview. A mass and its unit are never split over two lines.
- Disabling someone who has been invited ends their link. Once they're enabled, they need inviting again.
- A broker finds an account to add to a team by its name or its address, and addresses that match are offered first. Each option begins with the address, and has the name on one line below. The field, once it's filled, has the address alone.
- Adding to a team takes a confirmation, which names the satellite, and names the account by its whole address alone.
- A team's list and the People screen show each address whole, under at most two lines of its name.
- Teammates see each other's names and email addresses.
- Nobody is emailed about a request or a decision. Open screens show them at once.
