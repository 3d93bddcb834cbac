# Reviews

## 2027-01-09, of c6105cb
I ran the built server, over HTTP and in Chromium, and used scenes for the clock and a lost reply. These gave right answers:
- **Moves:** a launch that's added, redated or removed under an open confirmation, another broker's move, a reload, a double click, a lost reply, a repeat, and midnight on launch day. Three moves, a grant and a give-back at once, 40 times, never overfilled a rocket.
- **Access:** a visitor and another customer asking for a satellite, a broker acting on an admin, and inviting or joining with an address that's in use.
- **Parts:** some 20 odd sheets, downloading 31 odd names and revising from that file, 500 parts at every limit, a give-back to the gram, and amounts typed in English and German browsers.
- **The server:** a restart after `kill -9`, and one customer with 100 satellites, 99 of them with 500 parts.

### Bugs
**1. Two ditto marks can make an import drop a part, and give its mass to another.** On a satellite with no parts and 3 kg booked, choose Import and paste this:

    Name,Subsystem,Stage,Quantity,Grams each,Notes
    Frame,Structure,weighed,1,2100
    Panel,",weighed,4,900
    Bolt,",weighed,1,5,spare

- Right answer: a refusal, since NOTES.md says that an import is refused "if quote marks seem to have joined cells or rows". The same sheet without `,spare` is refused. Reading it as three parts of 5,705 g, which is over the booking, would be right too.
- What it did: with no warning, the preview had Frame, and Panel as 1 × 5 g, with no Bolt. That was saved, and the screen said "Likely to fit, with 0.852 kg to spare". The preview is the same with tabs for commas, and in a revision.
- A row was lost in the same way under `Name,Stage,Quantity,Grams each,Notes,Supplier,Finish`, from the rows `A,weighed,1,5,,Acme,"` and `B,weighed,1,900,"`.

**2. "Weighing everything would free…" is wrong when weighed parts have a larger percentage than another stage.** The broker is warned about such percentages, but may save them. Set 20, 0 and 5. Book 11.3 kg, and list A as 1,000 g estimated and B as 10,000 g calculated, which is likely to be 11.200 kg.
- Right answer: weighing both adds 0.350 kg, since A frees 150 g and B gains 500 g. So the screen should say that, or say which parts it means.
- What it did: it said "Weighing everything would free 0.150 kg, if each part comes out as listed." I weighed both as listed, and it then said "Likely to be 0.250 kg over the booking".

### For the owner to decide
I saw each of these. No rule forbids them, but they could hurt someone.
- **A team can push the record of its booking out of sight.** After 100 requests and withdrawals, which took a script under a second, the broker's History had no grant or give-back. They're still saved, but nothing shows an entry before the latest 200.
- **A history shows each person's present name, and anyone can take any name.** Ann gave back 4 kg and renamed herself Admin. The broker then read "Admin gave back 4.000 kg" above "Admin granted 10.000 kg".
- **Moving a satellite that missed its flight reopens the flown launch for everyone, and loses its real date.** This bears on the first question in NOTES.md. I gave Dawn a new date, as the refusal advises. It was then on offer again, and Bo gave back all 5 kg of a satellite that had flown on it. Putting the real date back was refused, since it had passed.
- **A stranger can make a satellite that nobody can delete, in about three minutes.** One new account's script put 700,000 entries in a history. The broker's delete then ran out of memory, and its launch couldn't be removed. README.md names the limit, but not how soon it can be reached.
- **A team can give back mass that it needs, by unlisting a part first.** With 10 kg booked, Ann removed Telescope, gave back 6 kg and listed it again. That left 4 kg booked for a likely 9.643 kg.
- **A team's delete isn't stopped by parts that were added while its confirmation was open.** They're deleted too.
- **A customer who is made a broker can grant their own open request,** as NOTES.md says.
- **An unquoted `1,200` under Grams each, before a Notes column, is read as 1 g,** as README.md says.
- **After a reload with an unsaved sheet, the notice that quotes it covers the next import's button** and much of its preview.
