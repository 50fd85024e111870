# Reviews

## 2027-01-09, of commit 39cd148

I played the built page in Chromium, by mouse, keyboard and emulated touch. No real phone was used.

### Bugs, worst first

**1. A finger that's on the scene as the evening closes presses a button of the summary, and can throw the week away.**

- *Input.* On a 360 × 640 touch screen, start a week at `?crowd=1`, open the stall and press nothing. In the last moment of 8:59 pm, put a finger on the scene at (100, 454). Lift it 0.3 seconds later, when the evening has closed.
- *Right answer.* The summary stays, with "The week is lost" and "Try tonight again". Pressing anywhere is how the game is played, and this press began before there was a summary. The player hasn't chosen to leave it.
- *What happened.* Lifting the finger pressed "Back to the menu". The menu offered only "Start a week", so the week was gone with its second try unused.
- *Also seen.* After an evening that paid its rent, the same touch pressed "On to Thursday" or "Menu", which accepts the evening. It happens at 640 × 360 and 390 × 844 too. A tap or a click just after the close does the same, while the summary is still transparent. A mouse button that's held across the close presses nothing, and nor does a finger on the big button.

**2. The browser's Back button brings back a summary that was left, and with it a lost week.** This one is small, since the week still gets just one second try.

- *Input.* With ₹400 in the box, press nothing on Wednesday, which loses the week. From the summary, go to `/?crowd=5` in the same tab. Its menu has no week to carry on. Press Back.
- *Right answer.* There's no offer. README.md says that leaving the summary "in any other way, even by a reload, accepts the evening", and the ticket adds that a lost week is then gone.
- *What happened.* The summary came back with "Try tonight again", and yes restored Wednesday's shop with ₹400. The offer also came back after a visit to another site, and after another week had been started and lost in between.

### For the owner to decide

- **Should a tab that still runs the old page be able to give the second try back?** Use the second try, and then buy something in a tab that has the page from before there were second tries (commit e9fa47a). The shop then says "This week's second try is still there." It can happen only while such a tab stays open.
- **Should yes go ahead when the browser refuses to save it?** The page warns, and shows Wednesday's shop with the second try used. A reload then brings back both the first try and the second try's offer for later evenings. README.md allows this.
- **May the warning that nothing could be saved cover the buttons?** At 360 × 640 it hides most of "Open the stall", and then all of the big button and its advice. It stays until it's dismissed.
- **Should a Space that's left over from play scroll the summary?** At 640 × 360, one press scrolls "In the box now" and all three buttons out of sight. One that's held across the close scrolls far down the bills.

### Tried, and found right

- Three weeks by a scripted player, careful and careless, at crowds 1, −3 and 2^63 − 1, with purchases and a second try in each. In those 15 evenings and some 2,000 turns, the circle's order, each bill, the takings, the stars, the box, the regulars and the doubters agreed with a count kept apart from the game.
- When a shell reaches the brim and bursts, with and without the ladle and thick shells.
- Double clicks and double taps where the second half lands on "Buy", "Yes, try again", "On to Thursday" or "Back to the menu".
- The box and the buttons of a paid, a lost and a finished week's summary, at 105 sizes of window.
- Storage that's full or blocked, damaged records, sorting the bills, and the help over a pause.
- Two tabs that buy in the same millisecond. One purchase is lost and isn't charged for, as README.md says.
