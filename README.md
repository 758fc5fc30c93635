# Sharing the Morning's Branches

A page that divides a zoo's daily delivery of willow, hazel and bamboo fairly among its animals, and keeps the leftovers in a cold store for lean days. It has no server, and keeps what you enter in your browser. It's written in Stet, whose pages are experimental, and has only been tried in Chromium.

**The animals, diets, past week, first delivery and keeping times are made up,** and the page labels them so. They aren't feeding advice.

## Using it

1. Enter the bundles on the van. They're dealt at once, along with the cold store's good bundles, with a note for each pile's keeper. The store says what to fetch and what to throw out. **Watch the deal** replays that a bundle at a time, and then any swaps for what spoils sooner.
2. To pin a bundle, drag it to an enclosure, or press it for a menu. Then **Reshare the rest**. A pin counts toward its group's share, so to keep a pile larger than its share, pin all of it. If a group is off its feed, choose **Hand this one back** from the same menu.
3. **Finish the morning** logs who went short, stores the leftovers, and begins the next day. After days away, log the waiting morning if it's within the week, skip it, or keep its bundles and pins with **This is today’s delivery**. That button also brings back a morning that's dated after today.

For a real zoo, **Edit** or add groups, set or **Confirm** how long each plant keeps, and **Erase the log**. Undo takes back a refused number, or else any change, until the page is reloaded or another tab changes it. A tab that has missed another's change refuses its own, and shows the latest. In an open form, the keeper's entries stand, and the other fields follow the other tab.

    stet run --watch                  # serves the page, and needs Node 22.15 or later
    stet prove --thorough
    stet test --thorough --scripts    # the page's tests need Chromium

## How it shares

Each bundle goes to the worst-served group that's short and can get one. That's the group with the smallest pile for its *need*, which is what it wants today plus half of what it missed in the past seven days. If a group's plants have run out, other groups swap theirs for what's left, to free one. A tie goes to the group that missed more for its size, then to the one with fewer approved plants, then to the one that wants less, and then to the one listed first.

The brief left these open, and they're now decided:

- Raising the worst-served comes before saving a scarce plant. With 8 willow, 4 hazel and 4 bamboo, the gorillas get 2 bamboo, though the red pandas are short and can eat nothing else. Such a group's note says how many unpinned bundles went to which groups with longer lists, and why, unless a reshare would change anything.
- A pin may take a group past what it wants, but a deal never does. Extra bundles don't cancel another day's shortfall.
- A move by hand isn't followed by a reshare, but if it leaves the giver short, the leftovers are dealt. That may swap unpinned bundles, and feeds any short group that a swap can reach, worst-served first, so the giver may stay short. A pin that takes from nobody, or leaves the giver with all it wants, moves nothing else.
- While there's nothing to share, on the van or in the store, each note says only that no delivery is entered yet, and whether its group has a lower amount from handing back.
- A change to the delivery, the store or a group reshares by itself.
- Any change that would leave a plant fewer good bundles than pins is refused, even a change of the morning's date. Taking a plant off a group's list takes back its pins of that plant, after a warning.
- A morning is only logged with the counts that the keeper sees on the van and in the store. A refused count or keeping time stays in its crate, with a line that says what's allowed, and nothing is logged until she corrects it. Escape, Undo and Redo put the saved count back, and so does Enter on a count that's below its pins. While any crate shows a refused number, that's all that Undo does. A blank count is 0, and a blank keeping time is refused.
- A refusal that's repeated while it's showing replaces itself, so it shows only once.
- A morning is only logged when the keeper says so, and a day that isn't logged counts as nobody going short.
- A morning may be finished before its day, for trying the page out, but only after a question that names its date and today's. If the van is empty too, there's just one question: "Did nothing come?", with both dates.
- A morning that's dated before today is asked about in the same way, by either button. If its van has bundles, the question also says which date they'll be logged under, or that the log doesn't go back that far, and points to **This is today’s delivery**.
- If the date changes while a question about finishing is open, nothing is logged, and she's told. Redo brings back a finish that she has already made, and doesn't ask again.
- While the morning is dated after today, a notice offers **This is today’s delivery**, even if the van is empty. After a question that names them, that takes today and any later days out of the log. It dates the morning today, keeps its delivery and pins, and reshares. If today is in the log, the question says that its earlier delivery and leftovers are dropped, how many bundles will be the whole day's, and that for a second van she should cancel and enter the day's totals.
- A made-up count is labeled so until the keeper enters that count, and a morning that's finished with one is logged as made up.
- Typing a count or a keeping time, and then pressing Enter or leaving the field, makes it real and reshares, even if it's the made-up number. Passing through without typing, Escape and a refused number leave the label. Typing a real number again changes nothing.

## The cold store

- Finishing a morning stores its leftovers, except those of a made-up count, and each keeps the date it came. A skipped morning stores and uses nothing.
- Each plant keeps for 0 to 14 days, so willow that keeps 2 and came on Monday is good through Wednesday. The times start as willow 2, hazel 3 and bamboo 5, each labeled as made up until it's confirmed or entered. A change applies to stored bundles too.
- All of this goes by the morning's date. A bundle past its last day counts for nothing, and is listed to throw out until a morning is finished.
- While the morning is dated before today, **Copy the notes** copies nothing, and says to make it today's delivery or skip to today first. A row that was good that morning but is past its last day today says so, in place of any warning about tomorrow, and its figures stay.
- The keeper can correct a stored count, or add bundles from any day before the morning's.
- The van and the store's good bundles are shared together, and the piles are as large as if all came by van. Within those sizes and the pins, a reshare feeds as many bundles as it can with the soonest last day, then the next, and so on, by swaps if need be. On a tie it feeds the older.
- A pin is of a plant, with no date. Each plant's oldest good bundles go first, even by hand, whichever leftover is picked up.
- Bringing an early morning back restores the store to just before the first removed day was finished, and drops anything dated today or later. If no day is removed, it only drops those. Erasing the log does likewise on an early morning, and otherwise keeps the store. Start over empties it.
- A save from before there was a store opens with the same piles and an empty store.

The ticket left these open, and they're now decided:

- Between plants that came on the same day and keep as long, the deal's own choice stands.
- Bundles that are added to a day join those that it has. A count that's corrected to 0 stays on its shelf until the morning is finished, so that nothing moves.
- Bringing a morning back restores the bundles, and leaves the keeping times as they are. Start over makes those the made-up ones again.
- On an early morning, erasing the log restores the store by the first day that's dated today or later, and not by the older days that it also erases. Its question says what becomes of the store, so it's refused if the zoo or the date changes while that's open.
- A crate on the van counts only the van's leftovers, and the tally counts the store's too. The van's are warned of as well, if their plant keeps 0 days.
- A note says which of a pile's plants are from the store. If a plant came from both, it doesn't say who has which.
- The copied notes end with what to fetch and what to throw out, and leave out either line if there's nothing on it. They say that some figures are made up while any keeping time is.
- An empty van still asks "Did nothing come?", and says how many bundles come from the store, if any do.

## Handing a bundle back

- Any bundle in a pile can be handed back, except the pile's last. It loses any pin, and there's no reshare.
- If a short group can eat the bundle, it goes to the worst-served such group, with ties settled as in a deal, and a message says who got it. Otherwise it joins the leftovers. No other bundle moves, so a group that only a swap could feed waits for a reshare.
- On a morning that's dated after today, it's refused, and the page says which day the piles are for.
- Otherwise, if the van is empty and it would lower the group's amount, a question first gives the new amount and the usual one, and says that a later delivery won't raise it. A yes doesn't count if the zoo or the date has changed since.
- For this morning, the group then wants no more than it still holds. So 5 of 5 becomes 4 of 4, 3 of 5 becomes 2 of 2, and 6 of 4 becomes 5 of 4.
- That lower amount is what it wants on its enclosure, in the tally, in any later deal or replay, and in the log. Its note says that it handed some back, and what it usually wants.
- The lower amount lasts through a reload, a reshare, pins, new counts and a change of the morning's date. It ends when the morning is finished or skipped, or that group is saved. **Edit** shows the usual amount, and warns of that.
- What a group hands back never counts as going short, and never changes what it wants on a later morning.

The ticket left these open, and they're now decided:

- The lower amount also lasts through erasing the log, a change to the store or a keeping time, and saving or removing another group. Pinning a bundle back to the group doesn't raise it.
- A group that later gets less than its lower amount is short by the difference.

## Limits

- A group wants 1 to 99 bundles, the van holds up to 999 of each plant, and the store up to 999 of each plant and day.
- A missed bundle counts half, for seven days, and is then forgotten. Of two groups that want 12 and share 12, one that had nothing all week gets 10. If nine groups share one bundle a day, one of them may never get it.
- Each finished morning moves the week on, even an early one. Days that have dropped out of the week stay gone when a morning is brought back to today, so its past week is then shorter, and what they took from the store isn't put back.
- A logged day can't be corrected once Undo is gone. Its shortfalls count for a week, unless the whole log is erased.
- Notes that are copied while a count is refused use the saved count, and not the one that its crate shows.
- A page that's left in view may take 15 minutes to show that a new day has begun, in its notices and the store's rows. Finishing, copying the notes and handing back don't wait for that.
- There's no backup, so a zoo is only in this browser. A browser that's killed can lose its last minute of saves, and a save that can't be read can't be recovered from the page.

## What's proved

These always hold, whether the bundles were dealt or moved by hand. What a group wants is this morning's amount, which is never more than its usual one.

- No group has a plant that's missing from its approved list (`pile.stet`).
- For each plant, the delivery plus the store equals what's given out, left over and to be thrown out (`yard.stet`, `freshness.stet`).
- No bundle is given out after its last day. The piles have just what's fetched from the store and taken off the van. A stored bundle is to be thrown out exactly when it's past its last day, and none of those is fetched (`freshness.stet`).
- None of a plant's good bundles is left while a newer one of that plant is given out (`freshness.stet`).
- No good bundle is left while a group that can eat it is short (`split.stet`). The middle of a replay isn't a split, and is never saved.
- What a group is said to have missed is the sum of its shortfalls in the log. No morning is in the log twice, and no two groups share an id (`zoo.stet`).

These hold after a reshare, and after every change to the delivery, the store, the groups or the log (`fairness.stet`, `freshness.stet`, `zoo.stet`). A pin, an unpin or handing back may break them until the next reshare, and a morning can be finished without one.

- If a group holds an unpinned bundle that a short group can eat, then without that bundle it would be no better served than the short group is now.
- No group holds such a bundle while it could take a leftover instead.
- Whatever the past week was like, no group gets nothing while another has two or more bundles, one of which is unpinned and could feed it.
- If two groups want the same, the one that missed more doesn't get less, so long as the other has two or more bundles, one of which is unpinned and could feed it.
- Only pins take a group past what it wants.
- No group holds an unpinned bundle while one that it can eat is left over and spoils sooner, or has the same last day and is older.
- Feeding what spoils soonest changes no pile's size (`split.stet`).

Each change does just this (`by_hand.stet`, `zoo.stet`).

- **A reshare** never moves a pinned bundle. Nor does changing the delivery, a stored count or a keeping time, editing or removing a group, making a late or early morning today's, or erasing the log, except for the pins of a group or a plant that's taken away.
- **Entering a count** changes that plant's delivery and clears its made-up label, and no other's. It's refused exactly when it and the store's good bundles are fewer than the pins, and then nothing changes.
- **Setting a stored count** changes that plant's count for that day, and no other. **Setting a keeping time** changes that plant's and clears its made-up label, and no other's.
- Setting a stored count or a keeping time, changing the morning's date and erasing the log are each refused if they'd leave a plant fewer good bundles than pins. A stored count is also refused if its day isn't before the morning's. No other rule refuses them, and a refusal changes nothing.
- **Saving a group** puts that group, with its new list, in place of the old one, and alters no other. A group with a fresh id has no pins and no past week.
- **Pinning a bundle** adds just that pin, and no pile shrinks except by the bundle that was picked up. Unless that leaves its group short, no other bundle moves. Topping up takes no group past what it wants.
- **Pinning a pile, unpinning a bundle and unpinning all** leave every bundle where it is, and change no other pins.
- **Handing a bundle back** takes just that bundle from its pile, with any pin. It's left over, unless a short group can eat it, and then a worst-served such group gets it. No other bundle moves. It's refused exactly when the morning is dated after today, or the bundle is its pile's last or isn't in a pile, and then nothing changes.
- **A group that hands one back** then wants what it still holds, or what it wanted if that's less. No other group's amount changes, nor any usual amount, and no group is shorter than it was. If the morning is finished straight away, the group isn't logged as short. A later change, even a reshare, can still leave it short of its lower amount.
- **A lower amount** stays through every other change, except that saving its group, finishing the morning and skipping it each put the usual amount back. So handing back never changes what a group wants on the next morning. But **This is today’s delivery** and **Erase the log** give the same morning today's date, so its lower amounts come with it.
- **Finishing a morning** begins a later one with an empty van and no pins. The store then has exactly what stayed in it and what's left of each real count, with their dates. If the new morning is at most seven days later, the log records what each group wanted and got, whether any count was made up, and the store as it was.
- **Skipping a morning** adds nothing to the store, and keeps all that came before the new date.
- **Bringing a morning back to today** keeps every bundle delivered and every pin. Of the days in the log, it keeps just those before today.
- Bringing a morning back and erasing the log both put the store back to just before the first logged day that's today or later, if there is one. Either way, the store loses anything dated today or later, and nothing else changes in it.
- The delivery, the store, the keeping times, the groups and the log each stay as they are, unless the change is about them.

Every deal ends, and so do its swaps. None of these changes panics, except in working out the next date (the calendar ends in 9999), or for a group with the largest possible id. Only one function writes to the browser's storage (`app.stet`).

These hold of every control (`app.stet`, `morning.stet`, `zoo.stet`). Today's date is read from the clock after the press, so they hold on a page that was left open overnight.

- None finishes a morning, or undoes a change, until the numbers in the crates have passed a check.
- None finishes a morning that isn't today's, or one with an empty van, unless the keeper has said yes to a question. Redo can bring back a finish that she made earlier.
- None copies anything until it has a list of what to fetch today. A morning that's dated before today has no such list, every other has one, and no list fetches a bundle that's past its last day today.
- None hands a bundle back from a morning that's dated after today.

### Where the proofs stop

- Apart from the copied notes, every rule about spoiling goes by the morning's date. An earlier morning's piles and rows still count bundles that have since spoiled, and finishing it gives the van's leftovers that earlier date. That such a row is marked is only tested, and so is that the copied text says what's on the list.
- The page counts a pile's bundles by plant, and doesn't know how old each is. It takes a bundle that's handed back to be the newest of its plant that was given out, so an older one can be stored as fresher than it is.
- Besides counting bundles, the proofs share four definitions with the code, so those are only tested: how well served a group is for its need, which days are in the past week, whether a bundle is where it was picked up from, and which counts are made up.
- The made-up keeping times are only tested.
- The proofs let any group have the first bundle. When there aren't enough for one each, that the leaner week wins is only tested.
- What each change does is proved. That each control makes the right change and saves it is only tested, and so are Undo and Start over.
- That the check of the crates finds each number that differs from what's saved is only tested. So are what the questions say, that they're about the morning that's saved, and that a yes doesn't count after midnight. So are the question before handing back with an empty van, and which keys enter a number.

## What's checked as it runs

A save is checked as it's read, against the rules that always hold, the log's seven days, the store's dates, the limits on counts, and that a lower amount is below the usual one. One that fails is set aside, and the keeper is told. It isn't checked for fairness, since a move by hand may be unfair. The made-up zoo's ids and dates are checked as it's made.

## What's only tested

- That the piles are as large and as even as longer chains of swaps allow, and the tie-breaks, by comparing them with a model that uses Hall's theorem in place of swaps (`model.tests`).
- That a reshare feeds as many of the soonest-spoiling bundles as any mix of plants could, against a model that tries every mix (`model.tests`).
- Which days count, what each group wants and what's in the store, against a diary that keeps each bundle, over drawn runs of finished, skipped, redated and erased mornings with changes to the groups, the store and the pins, and bundles handed back (`diary.tests`).
- Every figure and reason in the keepers' notes, against that model, on drawn mornings with moves by hand (`notes.tests`).
- The replay, on drawn deals, that a broken save is refused, and that saves from before the store and before handing back open.
- That no control saves over another tab's work. A browser has no lock for that, so two saves within a few milliseconds could still lose one.
- That a zoo of hundreds of groups, and one of 60 with a full store, is shared within a test's limit on work.
- That entering a count doesn't move the van's or the toolbar's buttons, at seven widths from 320 to 1280 pixels, and that a number in the store doesn't, at five. Adding a new day to the store does make it taller. The notes wait for the end of a press that enters a count, for up to a second, so that they don't move its button either.
- All that the page draws, saves and does when it's pressed. The tests see where bundles land, but not their flights.
- That the notes, the replay and the page don't panic.

## The code

It's all in site/src. The rules build up from `plants`, `group` and `pile`, and from `store`, `keeping` and `stock`, through `routes`, `yard` and `split`, to `week` and `zoo`. `notes`, `story`, `heap` and `arrivals` work out what to say and draw. `morning`, `crates`, `hand`, `replay` and `flights` hold the page's state, and `app` puts the views together.

The page uses Stet's look, data table, dialogs, menus, toasts, tooltips, shortcuts, icons and undo. From extra/sortable it uses just `dragging`, since a sortable board keeps rows in order, while a pile has no order and has to refuse some drops. Approved plants are checkboxes and not a MultiSelect, since there are only three, and all should be in sight. The store isn't a data table, since it's drawn as crates like the van's, with bundles to drag and rows that can't change height, and has nothing to sort or filter.
