# Reviews

## 2027-01-09, of c6105cb
I ran the built server, over HTTP and in Chromium, and used scenes for the clock and a lost reply. These gave right answers:
- **Moves:** a launch that's added, redated or removed under an open confirmation, another broker's move, a reload, a double click, a lost reply, a repeat, and midnight on launch day. Three moves, a grant and a give-back at once, 40 times, never overfilled a rocket.
- **Access:** a visitor and another customer asking for a satellite, a broker acting on an admin, and inviting or joining with an address that's in use.
- **Parts:** some 20 odd sheets, downloading 31 odd names and revising from that file, 500 parts at every limit, a give-back to the gram, and amounts typed in English and German browsers.
- **The server:** a restart after `kill -9`, and one customer with 100 satellites, 99 of them with 500 parts.

### Bugs
**1. Two ditto marks can make an import drop a part, and give its mass to another.** On a satellite with no parts and 3 kg booked, choose Import and paste this:

    Name,Subsystem,Stage,Quantity,Grams each,Notes
    Frame,Structure,weighed,1,2100
    Panel,",weighed,4,900
    Bolt,",weighed,1,5,spare

- Right answer: a refusal, since NOTES.md says that an import is refused "if quote marks seem to have joined cells or rows". The same sheet without `,spare` is refused. Reading it as three parts of 5,705 g, which is over the booking, would be right too.
- What it did: with no warning, the preview had Frame, and Panel as 1 × 5 g, with no Bolt. That was saved, and the screen said "Likely to fit, with 0.852 kg to spare". The preview is the same with tabs for commas, and in a revision.
- A row was lost in the same way under `Name,Stage,Quantity,Grams each,Notes,Supplier,Finish`, from the rows `A,weighed,1,5,,Acme,"` and `B,weighed,1,900,"`.

**2. "Weighing everything would free…" is wrong when weighed parts have a larger percentage than another stage.** The broker is warned about such percentages, but may save them. Set 20, 0 and 5. Book 11.3 kg, and list A as 1,000 g estimated and B as 10,000 g calculated, which is likely to be 11.200 kg.
- Right answer: weighing both adds 0.350 kg, since A frees 150 g and B gains 500 g. So the screen should say that, or say which parts it means.
- What it did: it said "Weighing everything would free 0.150 kg, if each part comes out as listed." I weighed both as listed, and it then said "Likely to be 0.250 kg over the booking".

### For the owner to decide
I saw each of these. No rule forbids them, but they could hurt someone.
- **A team can push the record of its booking out of sight.** After 100 requests and withdrawals, which took a script under a second, the broker's History had no grant or give-back. They're still saved, but nothing shows an entry before the latest 200.
- **A history shows each person's present name, and anyone can take any name.** Ann gave back 4 kg and renamed herself Admin. The broker then read "Admin gave back 4.000 kg" above "Admin granted 10.000 kg".
- **Moving a satellite that missed its flight reopens the flown launch for everyone, and loses its real date.** This bears on the first question in NOTES.md. I gave Dawn a new date, as the refusal advises. It was then on offer again, and Bo gave back all 5 kg of a satellite that had flown on it. Putting the real date back was refused, since it had passed.
- **A stranger can make a satellite that nobody can delete, in about three minutes.** One new account's script put 700,000 entries in a history. The broker's delete then ran out of memory, and its launch couldn't be removed. README.md names the limit, but not how soon it can be reached.
- **A team can give back mass that it needs, by unlisting a part first.** With 10 kg booked, Ann removed Telescope, gave back 6 kg and listed it again. That left 4 kg booked for a likely 9.643 kg.
- **A team's delete isn't stopped by parts that were added while its confirmation was open.** They're deleted too.
- **A customer who is made a broker can grant their own open request,** as NOTES.md says.
- **An unquoted `1,200` under Grams each, before a Notes column, is read as 1 g,** as README.md says.
- **After a reload with an unsaved sheet, the notice that quotes it covers the next import's button** and much of its preview.

## 2027-01-09, a second look, of 91e717a
The code is the same as above, so those two bugs are still open. I ran the built server, over HTTP and in Chromium, and used a scene for the clock. These gave right answers:
- **Upgrades:** data from three earlier releases, a page left open across an upgrade, and going back after a move.
- **Running it:** a data file cut short, a linked or missing data folder, two servers on one folder, a restart with mail waiting on a silent relay, and ADMIN_EMAIL set to a demoted admin, a customer or an invitee.
- **Accounts:** open screens of people who are taken off a team, demoted or disabled, and two admins demoting each other at once, 20 times.
- **Two people editing:** the same part, a part that a revision removes, removing a part that has just been weighed, and the percentages.
- **Input:** grams typed in four languages, the year 9999 and beyond, odd addresses, a dozen odd sheets, a file that isn't UTF-8, and one of 50,000 rows.

### Bugs
**1. A stranger can appear under someone else's address when a broker adds to a team.** Create an account as eve@example.com, with the name `Bo (bo@example.com)` followed by 80 em spaces (U+2003). Bo has no account yet. As the broker, in a window 1,280 pixels wide, open the Team tab of Ann's Kite, type `bo@example.com`, pick the one match, and press "Add to the team".
- Right answer: the broker sees that the account's address is eve@example.com before adding it. That address is all that they have to go by, and customers must never see each other's parts or bookings.
- What it did: both the option and the filled field showed just "Bo (bo@example.com)", in the form of a real account. The true address was out of sight to the right, with only a scroll bar under the list as a hint. The team's list showed it once Eve was on the team. She then read Kite's parts, and gave back 4 kg of its 10 kg.
- If Bo does have an account, the list has two options that begin alike.

**2. After a lost reply, a grant's dialog can stay open as if nothing was saved, and a second press grants again.** Kite has 10 kg booked, and asks for 2 kg. The broker presses Grant in its dialog, and their browser's replies are lost for 14 seconds. Meanwhile Ann, who has her 2 kg, asks for 5 kg more. The connection comes back, and the broker presses Grant again.
- Right answer: 12 kg booked, and the request for 5 kg still open. The broker made one decision, so the dialog should close once that's saved, or the second press should be stopped, as it is when a request changes under an open dialog.
- What it did: the dialog stayed open with 2.000 in its field and no notice, though its sentence now had the new figures. The second press made the booking 14 kg, and closed the new request as "granted 2.000 kg of the 5.000 kg asked for". A broker can't trim a booking, so they can't undo that.
- Decline does the same, and its second press declined the new request.

**3. An import doesn't warn of a part that's already listed, if its name was typed with a space at the end.** Add a part by hand as `Telescope `, of 5,000 g. Then choose Import, leave it on "Add to the list", and paste this:

    Name,Stage,Quantity,Grams each
    Telescope,estimated,1,5000

- Right answer: "1 name is already on the list", as for a name that was typed without the space. Nobody can see the space, and a revision takes the two for the same part.
- What it did: it offered to add a second telescope, with no warning. It does so even if the sheet has the space too.

**4. The picture of a rocket draws small bookings as empty space.** On a launch of 300 kg, book 100 satellites at 2 kg each, and list 2,500 g for 20 of them and 1,000 g for the rest. Open the launch on a screen 390 pixels wide.
- Right answer: two thirds of the rocket is colored, and some of that is red for "Over", as its legend says.
- What it did: the booked part was blank, and paler than "Unbooked", so the rocket looked empty. The figures above it were right. At 1,280 pixels the same happened to 60 bookings of 1.33 kg on a launch of 1,000 kg.

### For the owner to decide
I saw each of these. No rule forbids them, but they could hurt someone.
- **Signing in again lets a revision remove a part that was added meanwhile.** Ann's session ended with a preview open, and Bo added a weighed Radio. She signed in, and her first press of Save removed it. The preview had changed to say so, but it's only while she stays signed in that such a change stops the press.
- **A request doesn't say whose account it's from.** Two customers each asked for 3 kg for "Kite", of "Lab", and the broker's two rows were identical. Only the satellite's Team tab has an address.
- **A change to a team isn't in the history,** so nothing there shows who could once see a satellite, or who let them in.
- **A disabled customer's request can still be granted,** and the Team tab doesn't say that they're disabled.
- **One save while the server's clock is ahead stops a trend until that date.** After a save with the clock a year ahead, updates in March, April and May all went into one point, dated the next March. NOTES.md has that rule, but nothing can mend the trend afterward.
- **Nothing marks a likely mass aboard that's over the capacity.** A rocket of 10 kg gave 14.400 kg as a plain figure, beside 5.000 kg unbooked. Only the satellite was marked as over.
