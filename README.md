# Sharing the Morning's Branches

This page divides a zoo's daily delivery of willow, hazel and bamboo fairly among its animals, and keeps the leftovers in a cold store for lean days. It's for the keeper in charge of feed. It has no server, and keeps what she enters in her browser.

**The animals, diets, past week, first delivery and keeping times are made up,** and the page labels them so. They aren't feeding advice.

## Starting it

The page is written in Stet, whose pages are experimental, and has only been tried in Chromium. Run the first of these commands, and open http://127.0.0.1:8080.

    stet run --watch                  # serves the page, and needs Node 22.15 or later
    stet prove --thorough             # proves its claims
    stet test --thorough --scripts    # runs its tests, which need Chromium

## Sharing a morning

The page opens on a made-up zoo of six groups, who want 41 bundles. **Start over** brings that zoo back.

1. **Enter the delivery.** Type 20 willow, 6 hazel and 14 bamboo on the van, and press Enter after each. They're dealt at once. The giraffes get 9 of the 12 that they want, the black rhinos get 7 of 8, and the other groups get enough. The tally is 40 delivered = 37 given out + 3 left over. Those 3 are bamboo, which neither short group can eat.
2. **Read the notes.** Each pile has one for its keeper. The okapis' says, "You get the 6 bundles you want (5 willow and 1 hazel). You went 8 short in the past week, which won you 1 of these." **Copy the notes** copies them all, and **Watch the deal** replays the deal a bundle at a time, and then any swaps for what spoils sooner.
3. **Move a bundle by hand.** Drag one of the rhinos' willow to the giraffes, or press it and choose **Pin to Giraffes**. They now have 10, and the rhinos have 6.
4. **Reshare the rest.** The pinned willow stays, but it counts toward the giraffes' share, so the piles go back to 9 and 7. To keep a pile larger than its share, pin all of it.
5. **Finish the morning.** The log has the giraffes 3 short for the week, and the 3 bamboo go in the cold store. The page moves on to tomorrow, when the store says to fetch all 3. Until a van comes, the red pandas have 2 of them and the gorillas have 1.

For a real zoo, **Edit** or add groups, set how long each plant keeps, and **Erase the log**.

## What's proved

Stet proves these for every zoo, whether its bundles were dealt or moved by hand. What a group wants is this morning's amount, which is never more than its usual one.

- No group has a plant that's missing from its approved list.
- For each plant, the delivery plus the store equals what's given out, left over and to be thrown out. The piles have just what's fetched from the store and taken off the van.
- No good bundle is left while a group that can eat it is short. The middle of a replay doesn't count, and is never saved.
- No bundle is given out after its last day, going by the morning's date, and exactly those past it are to be thrown out.
- No pinned bundle is moved by a reshare, or by a change to the delivery, the store, the groups, the log or the morning's date. The exceptions are the pins of a group or an approved plant that's taken away, and of a morning that has ended.
- The delivery, the store, the keeping times, the groups and the log each stay as they are, unless a change is about them.
- Every deal ends, and so do its swaps. No change to the zoo panics, except when the calendar ends in 9999, or for a group with the largest possible id.

In the rules below, **a line that begins with ✓ is proved too, and the rest is only tested.** The proofs say what a change does to the zoo. That each control makes the right change and saves it is only tested, as is all that the page shows.

## The rules

### The deal

Each bundle goes to the worst-served group that's short and can get one. That's the group with the smallest pile for its *need*, which is what it wants this morning plus half of what it missed in the past seven days. If a group's plants have run out, other groups swap theirs for what's left, to free one. A tie goes to the group that missed more for its size, then to the one with fewer approved plants, then to the one that wants less, and then to the one listed first.

Raising the worst-served comes before saving a scarce plant. With 8 willow, 4 hazel and 4 bamboo, the gorillas get 2 bamboo, though the red pandas are short and can eat nothing else.

The van and the store's good bundles are shared together. Within the piles' sizes and the pins, a reshare feeds as many bundles as it can with the soonest last day, then the next, and so on, by swaps if need be. On a tie it feeds the older. Between plants that came on the same day and keep as long, the deal's own choice stands.

A change to the delivery, the store, the groups or the log reshares by itself, and these hold after any reshare. A pin, an unpin or handing back may break them until the next reshare, and a morning can be finished without one.

- ✓ If a group holds an unpinned bundle that a short group can eat, then without that bundle it would be no better served than the short group is now. Nor does it hold one while it could take a leftover instead.
- ✓ No group gets nothing while another has two or more bundles, one of which is unpinned and could feed it. Nor does it get less than such a group, if they want the same and it missed more.
- ✓ Only pins take a group past what it wants.
- ✓ No group holds an unpinned bundle while one that it can eat is left over and spoils sooner, or has the same last day and is older.
- ✓ Feeding what spoils soonest changes no pile's size, so the piles are as large as if all came by van.

### Pins

- ✓ Pinning a bundle adds just that pin, and no pile shrinks except by the bundle that was picked up. Unless that leaves its group short, no other bundle moves.
- If it does, the leftovers are dealt, with no reshare. That may swap unpinned bundles, and feeds any short group that a swap can reach, worst-served first, so the giver may stay short.
- ✓ That topping up takes no group past what it wants.
- ✓ Pinning a pile, unpinning a bundle and unpinning all leave every bundle where it is, and change no other pins.
- ✓ A pin is of a plant, with no date. Each plant's oldest good bundles go first, whichever leftover is picked up.
- ✓ A change to a count, a keeping time or the morning's date, or erasing the log, is refused if it would leave a plant fewer good bundles than pins. A stored count is also refused unless its day is before the morning's. No other rule refuses a number that's in range, or those changes, and a refusal changes nothing.

### Handing a bundle back

If a group is off its feed, press one of its bundles and choose **Hand this one back**.

- ✓ It's refused, and nothing changes, exactly when the morning is dated after today, or the bundle is its pile's last or isn't in a pile. No control gets around the date, which is read from the clock at the press.
- ✓ The bundle loses any pin. It goes to a worst-served short group that can eat it, or to the leftovers if there's none. No other bundle moves, so a group that only a swap could feed waits for a reshare.
- Ties are settled as in a deal, and a message says who got the bundle. The refusal on an early morning says which day the piles are for.
- ✓ The group then wants no more than it still holds. So 5 of 5 becomes 4 of 4, 3 of 5 becomes 2 of 2, and 6 of 4 becomes 5 of 4. No other group's amount changes, nor any usual amount, and no group is shorter than it was.
- If the van is empty and the amount would be lowered, a question first gives the new amount and the usual one, and says that a later delivery won't raise it.
- ✓ The lower amount ends when its group is saved, or the morning is finished or skipped, so it never reaches a later morning. It lasts through every other change, even a pin back to that group, a new date or erasing the log.
- It also lasts through a reload. It's what the group wants on its enclosure, in the tally, in any later deal or replay, and in the log, so what's handed back never counts as going short. **Edit** shows the usual amount, and warns that saving brings it back.
- ✓ If the morning is finished straight away, the group isn't logged as short. If it later gets less than its lower amount, even from a reshare, it's logged as short by the difference.

### Entering numbers

- ✓ Entering a count, a stored count or a keeping time sets that number and clears its made-up label. No other number or label changes.
- A number is entered by typing it, and then pressing Enter or leaving the field. That makes it real and reshares, even if it's the made-up number. Passing through without typing, Escape and a refused number leave the label. Typing a real number again changes nothing.
- A blank count is 0, and a blank keeping time is refused.
- A refused number stays in its crate, with a line that says what's allowed. Escape, Undo and Redo put the saved number back, and so does Enter on one that's too low for its pins. That's then all that Undo does.
- A refusal that's repeated shows only once at a time.

### The cold store

- Each plant keeps for 0 to 14 days, so willow that keeps 2 and came on Monday is good through Wednesday. The made-up times are willow 2, hazel 3 and bamboo 5, and **Confirm** makes one real. A change applies to stored bundles too.
- The store says what to fetch and what to throw out, and lists a spoiled bundle until a morning is finished.
- The keeper can correct a stored count, or add bundles from any day before the morning's, which join those that the day has. A count that's corrected to 0 stays on its shelf until the morning is finished, so that nothing moves.
- A row warns of bundles that stay and won't be good tomorrow. The van's leftovers are warned of as well, if their plant keeps 0 days. On a late morning, a row that has since spoiled says so in place of that warning, and its figures stay.
- A crate on the van counts only the van's leftovers, and the tally counts the store's too.

### The notes

- While there's nothing to share, on the van or in the store, each note says only that no delivery is entered yet, unless its group has a lower amount. Such a group is always told that it handed some back, and what it usually wants.
- A short group that eats one plant is told how many unpinned bundles of it went to which groups with longer lists, and why, unless a reshare would change anything.
- A note says which of a pile's plants are from the store. If a plant came from both, it doesn't say who has which.
- The copied notes end with what to fetch and what to throw out, and leave out either line if there's nothing on it. They say that some figures are made up while any count, keeping time, diet or logged day is.
- ✓ No control copies anything until it has a list of what to fetch today, by the clock. A morning that's dated before today has no such list, every other has one, and no list fetches a bundle that's past its last day today.

### Finishing a morning

- A morning is only logged when the keeper says so, and a day that isn't logged counts as nobody going short.
- ✓ No control finishes a morning, or undoes a change, until the numbers in the crates have passed a check.
- Whatever is being typed is entered first, and the check fails while any number is refused. So a morning is only logged with the counts that she sees.
- ✓ No control finishes a morning with an empty van, or one that isn't today's by the clock, unless she has said yes to a question. Redo can bring back a finish that she has already made, and doesn't ask again.
- There's only ever one question, and it names both dates if the morning isn't today's. An empty van's is "Did nothing come?", and says how many bundles come from the store, if any do. Otherwise a late morning's says which date the bundles will be logged under, or that the log doesn't go back that far, and points to **This is today’s delivery**.
- ✓ Finishing begins the next day, or today if that's later, with an empty van and no pins. The store then has exactly what stayed in it and what's left of each real count, with the dates that they came. A made-up count's leftovers aren't stored.
- ✓ If the new morning is at most seven days later, the log records what each group wanted and got, whether any count was made up, and the store as it was.
- ✓ What a group has missed is the sum of its shortfalls in the log, so extra bundles don't cancel another day's shortfall. No morning is in the log twice.

### Late and early mornings

A morning is *late* if it's dated before today, as it is after days away. It's *early* if it's dated after today, as it is once today's has been finished. An early one can be finished too, for trying the page out.

- A late morning's notice offers to log it if it's within the week, to skip to today, or to make it today's delivery if its van has bundles. **Copy the notes** copies nothing, and says to make it today's or skip it first.
- ✓ Skipping a morning stores and uses nothing. The store keeps all that came before the new date.
- ✓ **This is today’s delivery** dates the morning today, keeps its delivery and pins, and reshares. Today and any later days leave the log, and an early morning loses no other. The store goes back to just before the first of those days was finished, if there is one, and loses anything dated today or later. The keeping times stay as they are.
- An early morning's notice offers that even if the van is empty, and first asks a question that names the days that will leave the log. If today is one, it says that today's earlier delivery and leftovers are dropped, how many bundles will be the whole day's, and that for a second van she should cancel and enter the day's totals.
- ✓ **Erase the log** dates the morning today in the same way, and forgets every logged day. The store is only taken back by those dated today or later, so it's kept unless the morning is early.
- Erasing asks first, and says what becomes of the store.

### Groups, Undo and other tabs

- ✓ Saving a group puts it in place of the old one, and alters no other. A group with a fresh id has no pins and no past week, and no two groups share an id.
- Taking a plant off a group's list takes back its pins of that plant, after a warning.
- **Start over** asks first, and then restores the made-up zoo and keeping times, with an empty store.
- A yes to any other question doesn't count if the date or the zoo changed while it was open, and the keeper is told.
- Undo takes back any change, until the page is reloaded or another tab changes it.
- ✓ Only one function writes to the browser's storage.
- A tab that has missed another's change refuses its own, and shows the latest. In an open form, the keeper's entries stand, and the other fields follow the other tab.
- Older saves still open. One from before there was a store has the same piles and an empty store.

## Limits

- A group wants 1 to 99 bundles, the van holds up to 999 of each plant, and the store holds up to 999 of each plant and day.
- A missed bundle counts half, for seven days, and is then forgotten. Of two groups that want 12 and share 12, one that had nothing all week gets 10. If nine groups share one bundle a day, one of them may never get it.
- A logged day can't be corrected once Undo is gone. Its shortfalls count for a week, unless the whole log is erased.
- Notes that are copied while a count is refused use the saved count, and not the one that its crate shows.
- Each finished morning moves the week on, even an early one. Days that have dropped out of the week stay gone when a morning is brought back to today, so its past week is then shorter, and what they took from the store isn't put back.
- Apart from the copied notes, spoiling goes by the morning's date. A late morning's piles and rows still count bundles that have since spoiled, and finishing it gives the van's leftovers that earlier date.
- A pile doesn't know how old each of its bundles is. One that's handed back is taken to be the newest of its plant that was given out, so an older one can be stored as fresher than it is.
- A page that's left in view may take 15 minutes to show that a new day has begun, in its notices and the store's rows. Finishing, copying the notes and handing back don't wait for that.
- A browser has no lock on its storage, so if two tabs save within a few milliseconds, one save can be lost.
- There's no backup, so a zoo is only in this browser. A browser that's killed can lose its last minute of saves, and a save that can't be read can't be recovered from the page.

## How far the checks go

Besides counting bundles, the proofs share four definitions with the code, so those are only tested. They are how well served a group is, which days are in the past week, whether a bundle is where it was picked up from, and which counts are made up. The proofs also let any group have the first bundle, so when there aren't enough for one each, it's only tested that the leaner week wins. Nor is it proved that a question is about the morning that's then saved, that the copied text matches its list, or that the notes, the replay and the page never panic.

A save is checked each time that it's read. It has to keep the approved lists, add up, waste nothing and give out nothing spoiled. Its log, ids, dates, counts and lower amounts have to keep their rules too. One that fails is set aside, and the keeper is told. It isn't checked for fairness, since a move by hand may be unfair. The made-up zoo's ids and dates are checked as it's made.

The page's tests press its controls and read it back. They see where bundles land, but not their flights. Other tests go further.

- The piles' sizes and tie-breaks are compared with a model that uses Hall's theorem in place of swaps, and what's fed first with one that tries every mix of plants (`model.tests`).
- Every figure and reason in the notes is compared with that model, on drawn mornings with moves by hand (`notes.tests`). The replay is checked on drawn deals (`story.tests`).
- The log, what each group wants and the store are compared with a diary that keeps each bundle, over drawn runs of every kind of change (`diary.tests`).
- A zoo of hundreds of groups, and one of 60 with a full store, are shared within a test's limit on work.
- Entering a count doesn't move the van's or the toolbar's buttons, at seven widths from 320 to 1280 pixels, and nor does a number in the store, at five. Adding a new day does make the store taller. The notes wait up to a second for the end of a press that enters a count, so that they don't move its button either.

## The code

It's all in site/src, and each .stet file begins by saying what it's for. Most claims are in `yard`, `split` and `zoo`.

| Part | Files |
|-|-|
| The rules, each built on those before | `plants`, `group`, `pile`; `store`, `keeping`, `stock`; `routes`, `yard`, `split`; `week`, `timing`, `zoo`; `made_up` |
| What the proofs say, which never runs | `fairness`, `by_hand`, `freshness` |
| What to say and draw | `notes`, `story`, `questions`, `dates`, `wording`, `heap`, `arrivals` |
| The page's state | `clock`, `morning`, `crates`, `shown_notes`, `hand`, `replay`, `flights` |
| What the controls do | `changes`, `controls`, `asking`, `copied_notes`, `refuse` |
| The views | `van`, `cold_store`, `store_form`, `toolbar`, `enclosure`, `bundle`, `group_form`, `notices`, `logbook`, `about`, `steady` |

`app` puts the views together, and has the claims about every control. Every change is saved through `morning`. One that's made at once is in `changes`, and one that first sees to the crates or asks a question is in `controls`.

Tests are filed by subject. They build their values with `fixtures.tests`, act on the page with `keeper.tests`, and read it with `reading.tests`. `app.tests` follows "Sharing a morning" step by step.

The page uses Stet's look, data table, dialogs, menus, toasts, tooltips, shortcuts, icons and undo. From extra/sortable it uses just `dragging`, since a sortable board keeps rows in order, while a pile has no order and has to refuse some drops. Approved plants are checkboxes and not a MultiSelect, since there are only three, and all should be in sight. The store isn't a data table, since it's drawn as crates like the van's, with bundles to drag and rows that can't change height, and has nothing to sort or filter.
