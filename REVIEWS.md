# Reviews

## 2027-01-08, of b32f432

I found one bug, and five gaps for the owner to decide. Each was seen on the page in Chromium, and starts from the made-up zoo on Monday, March 1, 2027. Deliveries are of willow, hazel and bamboo, in that order.

### Bug: a real count that equals the made-up one stays made up, and its leftovers are lost

- **Input.** Type 40 willow, 11 hazel and 12 bamboo, with Enter after each. (11 is also the made-up hazel count. Clearing the field first, or leaving it by Tab, makes no difference.) The van shows 4, 11 and 7 left over. Finish the morning.
- **Right answer.** The store has 4 willow, 11 hazel and 7 bamboo, and the morning is logged as real. The keeper entered all three counts. README.md says that entering a count clears its made-up label, and that finishing stores what's left of each real count. Typing 12 hazel and then 11 does store all 22.
- **What it did.** The store has 4 willow, 7 bamboo and no hazel, and the morning is logged as made up. Tuesday is 30 short before its van, and not 19. The only sign was the tally's "The hazel count is still made up", after she had typed it. Finish asked nothing, and said "Monday is logged". This can only happen on the first morning, or after Start over.

### For the owner to decide

1. **Should a late morning be finished, or its notes copied, without a question?** Enter 60, 0 and 12, and finish. Open the page on Friday, when it shows Tuesday, and enter 30, 14 and 12. The notes say to fetch 24 willow whose last day was Wednesday. Finish logs that delivery as Tuesday's, and then says to throw out 18 willow that came that morning. The only warning is the notice at the top, "This is still the split for Mar 2."
2. **Should handing back be allowed before the van is entered?** Enter 30, 14 and 12, and finish. On Tuesday the giraffes have 3 of 12 from the store. Hand one back, and enter 30, 14 and 12. They get 2 of 2 while 40 bundles are left over, so "take one back" has cost them ten. That follows the ticket, and saving the group mends it.
3. **Should a handed-back bundle be stored as its plant's oldest?** It's counted as the newest. Add 4 bamboo of February 24 to the store, and enter 40, 0 and 1. The red pandas hold all 5. Hand one back, and finish. It's stored as good through March 6, though four of those five had their last day on March 1, and the page doesn't say which to take back.
4. **Should a reshare be able to take more from a group that handed back?** On the opening morning, hand back a hazel from the giraffes, who then have 7 of 7. Reshare, as the toolbar suggests, and finish. They're logged as 6 of 7, so 1 short. Their note did say that a reshare would take 1 back.
5. **Should Finish ask, when a reshare would feed a short group?** Enter 33, 0 and 7, hand back one of the red pandas' bamboo, and finish. It's stored, and the giraffes are logged as 11 of 12, though a swap by the gorillas would have filled them. The toolbar and their note did suggest a reshare.

README.md's open question still stands too: on the opening morning, that hazel goes to the black rhinos, and not to the leftovers as the ticket says.

### Also tried, with no bug found

- 360 drawn steps of counts, pins, handing back, reshares, reloads and finishing. After each, the leaves that were drawn were approved, added up, and left nothing that a short group could eat. No reshare moved a pin. Another 300 random presses caused no panic.
- A double click on handing back, and on each of a late morning's three buttons at five widths. Enter held down on Finish, and Undo by the keyboard after handing back and behind a question.
- Another tab removing a group while a bundle's menu is open, full storage overnight, and a save that's cut short.
- Erasing the log on an early morning and a late one, and finishing one that's nine days late.
- Odd names and amounts, stored dates from year 1 to 9999, and time zones of UTC−11 and UTC+14 in five languages.
- 60 groups, 54 of them wanting 99, with the van and the store full: dealt, replayed, handed back, finished and reloaded.
