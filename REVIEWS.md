# Reviews

## 2027-01-09, of commit 39cd148

I played the built page in Chromium, by mouse, keyboard and emulated touch. No real phone was used.

### Bugs, worst first

**1. A finger that's on the scene as the evening closes presses a button of the summary, and can throw the week away.**

- *Input.* On a 360 × 640 touch screen, start a week at `?crowd=1`, open the stall and press nothing. In the last moment of 8:59 pm, put a finger on the scene at (100, 454). Lift it 0.3 seconds later, when the evening has closed.
- *Right answer.* The summary stays, with "The week is lost" and "Try tonight again". Pressing anywhere is how the game is played, and this press began before there was a summary. The player hasn't chosen to leave it.
- *What happened.* Lifting the finger pressed "Back to the menu". The menu offered only "Start a week", so the week was gone with its second try unused.
- *Also seen.* After an evening that paid its rent, the same touch pressed "On to Thursday" or "Menu", which accepts the evening. It happens at 640 × 360 and 390 × 844 too. A tap or a click just after the close does the same, while the summary is still transparent. A mouse button that's held across the close presses nothing, and nor does a finger on the big button.

**2. The browser's Back button brings back a summary that was left, and with it a lost week.** This one is small, since the week still gets just one second try.

- *Input.* With ₹400 in the box, press nothing on Wednesday, which loses the week. From the summary, go to `/?crowd=5` in the same tab. Its menu has no week to carry on. Press Back.
- *Right answer.* There's no offer. README.md says that leaving the summary "in any other way, even by a reload, accepts the evening", and the ticket adds that a lost week is then gone.
- *What happened.* The summary came back with "Try tonight again", and yes restored Wednesday's shop with ₹400. The offer also came back after a visit to another site, and after another week had been started and lost in between.

### For the owner to decide

- **Should a tab that still runs the old page be able to give the second try back?** Use the second try, and then buy something in a tab that has the page from before there were second tries (commit e9fa47a). The shop then says "This week's second try is still there." It can happen only while such a tab stays open.
- **Should yes go ahead when the browser refuses to save it?** The page warns, and shows Wednesday's shop with the second try used. A reload then brings back both the first try and the second try's offer for later evenings. README.md allows this.
- **May the warning that nothing could be saved cover the buttons?** At 360 × 640 it hides most of "Open the stall", and then all of the big button and its advice. It stays until it's dismissed.
- **Should a Space that's left over from play scroll the summary?** At 640 × 360, one press scrolls "In the box now" and all three buttons out of sight. One that's held across the close scrolls far down the bills.

### Tried, and found right

- Three weeks by a scripted player, careful and careless, at crowds 1, −3 and 2^63 − 1, with purchases and a second try in each. In those 15 evenings and some 2,000 turns, the circle's order, each bill, the takings, the stars, the box, the regulars and the doubters agreed with a count kept apart from the game.
- When a shell reaches the brim and bursts, with and without the ladle and thick shells.
- Double clicks and double taps where the second half lands on "Buy", "Yes, try again", "On to Thursday" or "Back to the menu".
- The box and the buttons of a paid, a lost and a finished week's summary, at 105 sizes of window.
- Storage that's full or blocked, damaged records, sorting the bills, and the help over a pause.
- Two tabs that buy in the same millisecond. One purchase is lost and isn't charged for, as README.md says.

## 2027-01-09, a second look, of commit 52f9372

The code is the same as above, so those two bugs are still open. This time I looked at the pause, the sound, single evenings, the menu and the browser's own settings. I played the released page in Chromium, with emulated touch and no real phone.

### Bugs, worst first

None of these costs a saved week, a record or money that's in the box.

**1. A finger that's filling a shell as the game pauses presses a button of the pause, and can throw the evening away.** It's like bug 1 above, but on another screen.

- *Input.* On a 1280 × 800 touch screen with a keyboard, play a week's evening until about 8:40 pm. Put a finger on the scene at (640, 530) to fill a shell. Press P within a second, and then lift the finger.
- *Right answer.* The game stays paused. README.md says that pausing puts the shell down, and this press began before there was a dialog.
- *What happened.* Lifting the finger pressed "Give up for tonight". The menu came up, and the evening was gone.
- *Also seen.* At 390 × 844, a finger at (195, 552) does the same. One that's a button higher presses "Start the evening again", and the clock goes back to 7:00. Both also happened when I sent the window a `blur` event in place of P.

**2. Pause and Mute do nothing while another finger is filling a shell.**

- *Input.* On a 390 × 844 touch screen, open the stall at `?crowd=1`. Hold the big button with one finger, and 0.4 seconds later tap Pause with another. Keep the first finger down.
- *Right answer.* The game pauses and the shell is put down, as README.md says. A phone has no P to do it with.
- *What happened.* Play went on and the shell burst, which breaks the round. A tap on Mute was ignored in the same way. Both buttons work when no other finger is down.

**3. A tab that's unmuted from another tab shows the sound as on, and stays silent.** This one is small.

- *Input.* Mute the game and reload. Open the stall and pause. Press M in a second tab, go back to the first, carry on and serve a shell.
- *Right answer.* There's sound, since this tab's own button now shows that it's on. A tab that was never muted started 7 notes for the same play.
- *What happened.* No note started, even after "Start the evening again" or "Play again". The sound came back after pressing M twice, or opening the stall from the menu.

### For the owner to decide

- **Should "Give up for tonight" and "Start the evening again" ask first?** One press drops the evening, however far it has got. The pause can open by itself, in the middle of a scene where the player presses anywhere.
- **May "Replace it" appear under "New week"?** On a sideways phone it covers the top 10 pixels of where that button was. At 844 × 390, taps at (500, 275) and (503, 273), about 0.6 seconds apart, replaced a week that had ₹812. A quicker double tap is ignored, as it should be.
- **Should a phone's layout hold with larger text?** With the browser's font at 24 pixels, at 390 × 844, the third goal is cut off during play, and the menu and the shop scroll sideways. The shop does at 320 pixels wide too, with the usual font. README.md promises neither.

### Tried, and found right

- Nine single evenings, three of each, at three levels of filling. Each bill was ₹5 a shell, the bills and tips made the takings, each record kept its own best, and the saved week didn't change.
- 3,722 random steps in two tabs, with keys, dialogs, reloads and five second tries. The box always added up, no second try came back, and the page raised no error.
- A whole week at 360 × 640 and at 640 × 360 on a touch screen, whose text is larger. The shop fitted with 23 regulars. A paid, a lost and an uncounted summary showed their box and buttons at ten sizes, also after another tab had changed the week.
- Going Back to a shop that's out of date, or to an evening in mid-pour. A summary in a frozen tab, while another tab buys something. A second try whose save is refused, and then a purchase that's saved.
- A whole Diwali by touch in real time, with the processor slowed four times.
- A double click on Pause, Space after a click on the scene or on Mute, letting go outside the window, and odd values of `?crowd=`.
- The menu and play, by eye, in high contrast with reduced motion.
