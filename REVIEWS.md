# Reviews

## 2027-01-08, of b32f432

I found one bug, and five gaps for the owner to decide. Each was seen on the page in Chromium, and starts from the made-up zoo on Monday, March 1, 2027. Deliveries are of willow, hazel and bamboo, in that order.

### Bug: a real count that equals the made-up one stays made up, and its leftovers are lost

- **Input.** Type 40 willow, 11 hazel and 12 bamboo, with Enter after each. (11 is also the made-up hazel count. Clearing the field first, or leaving it by Tab, makes no difference.) The van shows 4, 11 and 7 left over. Finish the morning.
- **Right answer.** The store has 4 willow, 11 hazel and 7 bamboo, and the morning is logged as real. The keeper entered all three counts. README.md says that entering a count clears its made-up label, and that finishing stores what's left of each real count. Typing 12 hazel and then 11 does store all 22.
- **What it did.** The store has 4 willow, 7 bamboo and no hazel, and the morning is logged as made up. Tuesday is 30 short before its van, and not 19. The only sign was the tally's "The hazel count is still made up", after she had typed it. Finish asked nothing, and said "Monday is logged". This can only happen on the first morning, or after Start over.

### For the owner to decide

1. **Should a late morning be finished, or its notes copied, without a question?** Enter 60, 0 and 12, and finish. Open the page on Friday, when it shows Tuesday, and enter 30, 14 and 12. The notes say to fetch 24 willow whose last day was Wednesday. Finish logs that delivery as Tuesday's, and then says to throw out 18 willow that came that morning. The only warning is the notice at the top, "This is still the split for Mar 2."
2. **Should handing back be allowed before the van is entered?** Enter 30, 14 and 12, and finish. On Tuesday the giraffes have 3 of 12 from the store. Hand one back, and enter 30, 14 and 12. They get 2 of 2 while 40 bundles are left over, so "take one back" has cost them ten. That follows the ticket, and saving the group mends it.
3. **Should a handed-back bundle be stored as its plant's oldest?** It's counted as the newest. Add 4 bamboo of February 24 to the store, and enter 40, 0 and 1. The red pandas hold all 5. Hand one back, and finish. It's stored as good through March 6, though four of those five had their last day on March 1, and the page doesn't say which to take back.
4. **Should a reshare be able to take more from a group that handed back?** On the opening morning, hand back a hazel from the giraffes, who then have 7 of 7. Reshare, as the toolbar suggests, and finish. They're logged as 6 of 7, so 1 short. Their note did say that a reshare would take 1 back.
5. **Should Finish ask, when a reshare would feed a short group?** Enter 33, 0 and 7, hand back one of the red pandas' bamboo, and finish. It's stored, and the giraffes are logged as 11 of 12, though a swap by the gorillas would have filled them. The toolbar and their note did suggest a reshare.

README.md's open question still stands too: on the opening morning, that hazel goes to the black rhinos, and not to the leftovers as the ticket says.

### Also tried, with no bug found

- 360 drawn steps of counts, pins, handing back, reshares, reloads and finishing. After each, the leaves that were drawn were approved, added up, and left nothing that a short group could eat. No reshare moved a pin. Another 300 random presses caused no panic.
- A double click on handing back, and on each of a late morning's three buttons at five widths. Enter held down on Finish, and Undo by the keyboard after handing back and behind a question.
- Another tab removing a group while a bundle's menu is open, full storage overnight, and a save that's cut short.
- Erasing the log on an early morning and a late one, and finishing one that's nine days late.
- Odd names and amounts, stored dates from year 1 to 9999, and time zones of UTC−11 and UTC+14 in five languages.
- 60 groups, 54 of them wanting 99, with the van and the store full: dealt, replayed, handed back, finished and reloaded.

## 2027-01-08, of eec9d52

A second look at the same code, where the review above didn't go. I found no new bug, and seven more gaps for the owner to decide. That review's bug and questions still stand. Each case was seen on the built page in Chromium, and starts as those above do.

### For the owner to decide

1. **Should a bundle be handed back from tomorrow's morning without a question?** Enter 30, 14 and 12, and finish. The page now shows Tuesday's piles, from the store. Later on Monday, the red pandas' keeper says to take one back, so hand back one of their bamboo. On Tuesday, enter 30, 14 and 12. They get 3 of 3, not 5, while 16 bamboo are left over. That follows the ticket, as the page was dated Tuesday, but it's the harm that the ticket rules out: Monday's handing back has lowered Tuesday's amount. Unlike question 2 above, it needs only that she has already finished.
2. **Should "This is today’s delivery" say that today's first delivery is dropped?** Enter 30, 14 and 12, and finish. When a second van brings 5 willow, enter those, press that button, agree and finish. Monday is logged as 5 bundles of 41, and the 15 stored ones are gone. The question says that March 1 leaves the log and the store goes back, but also that the morning "keeps its delivery". Only README.md says to enter the whole day's counts.
3. **Should Undo, on a refused count, also take back the change before it?** Enter 30, 14 and 12, finish, and leave the page open until Tuesday. Type `2o` willow, and press Undo to clear it. That also unfinishes Monday. Entering Tuesday's 20, 3 and 1 then replaces Monday's counts, and Redo is gone. The signs are the date, the old counts and the late morning's notice.
4. **Should the notes be copied while a count is refused?** Enter 30, 14 and 12, and pin the red pandas' whole pile. Correct the bamboo to 3, and press Copy the notes. The crate shows 3, and the copied notes give out 5. The page says both that the count is refused and that the notes are copied. Finish would have stopped.
5. **Should a logged day be correctable?** Enter 3 willow by mistake for 30, with 14 and 12, and finish. Open the page on Tuesday. The log has 13 bundles missed that never were, which count for a week, and only erasing the whole log or starting over removes them.
6. **Should finishing early warn that it costs past days for good?** Finish five mornings on Monday to try the page, bring the morning back to today, and enter 17, 11 and 4 again. The question names only March 1 to 5, but February 22 to 26 are gone too. The okapis have missed 2, not 8, and get 5, not 6. README.md has this under Limits, but the page doesn't say it.
7. **Are two of README.md's other limits acceptable?** Erase the log, add four groups that eat willow and want 4, and deliver 1 willow a day. In 24 days, eight groups get 3 each, and the gorillas none. And there's no backup: clearing the browser's storage brings back the made-up zoo, and a save that can't be read is kept where the page can't reach it.

### Also tried, with no bug found

- Six runs of 70 drawn steps over several days, which mixed stored counts, keeping times, editing and removing groups, pins, handing back, and late, early, skipped and erased mornings. After each step, the leaves that were drawn were approved, matched the van and what the store said to fetch, and left nothing that a short group could eat. Undoing each run to its start, redoing it and reloading gave the same page at every step.
- Undo in the middle of a drag, with a bundle's menu open, behind a group's form, and after a second tab was opened. Dragging a bundle while a count is half typed, and dropping one on the van.
- A double click on Finish, Add and reshare, and Stop watching, and Enter held down in the store's form. On a phone, Finish appears where Stop watching was. A second tap 0.3 seconds later is ignored, but one after 0.45 seconds finishes the morning.
- Storage that's blocked, which the page reports. A zoo with no groups. Sorting the log through a removal and Undo.
- Browsers set to Persian, Pashto, Thai, Arabic and Hebrew, whose dates stayed right, and amounts such as `2,5` in German.
- A phone in dark mode and on its side, and that the middle of each bundle presses that bundle, in piles of up to 99.
