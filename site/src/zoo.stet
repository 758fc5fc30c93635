// All that the page saves: the morning that's being shared, the cold store and the week before.
import json { Json }
import time { Date }
import ./by_hand
import ./fairness { keeps_pins }
import ./group { Group }
import ./keeping { Days, Keeping }
import ./pile { Pile }
import ./plants { Bundles, Plant }
import ./split { Split }
import ./stock { Fate, Stock }
import ./store { Lot, Store }
import ./timing { Timing }
import ./week { Day, Serving }
import ./yard { Place }

pub type Delivered = Int where 0 <= it <= 999, "Enter a whole number from 0 to 999."

// The store only has bundles from before the morning's date. That day's are on the van.
pub data TooRecent {}

// The morning is dated after today.
pub data TooEarly {}

pub type Zoo {
  pub readonly date: Date,
  pub readonly split: Split,
  pub readonly log: List<Day>,
  pub readonly next_group_id: Int,
  pub readonly store: Store = Store(),
  pub readonly keeping: Keeping = Keeping {},

  // This is `stock().good()` again, and other files use that instead. It's kept, as declared,
  // because saves have it. It also spares `delivery` from adding up the store.
  pub readonly from_store: Bundles = Bundles {},

  // One list would do for these two, but saves have both. Only `is_count_made_up` reads them.
  is_delivery_made_up: Bool = false,  // Whether this morning began with made-up counts.
  corrected: List<Plant> = [],        // The ones that she has replaced with her own.
}
  // What's shared is the store's good bundles and a delivery, so never a bundle past its last day.
  claim @from_store == Stock { date: @date, store: @store, keeping: @keeping }.good()
  claim fits_the_van(@split.yard.supply, @from_store)
  // allow(slow-guard): a store has a few dozen lots, and only its own keeper saves it.
  claim every lot in @store.lots { lot.is_before(@date) }
  // The log only has mornings from the past seven days, and none of them twice.
  claim every day in @log { day.is_in_week_before(@date) }
  claim week.is_in_order(@log)
  // A group is favored for exactly what the log says that it missed.
  // allow(slow-guard): a zoo has a few dozen groups at most, and only its own keeper saves it.
  claim every pile in @split.yard.piles { pile.missed == week.shortfall_of(pile.group.id, @log) }
  // No id is shared or used again, or one group would inherit another's past week.
  // allow(slow-guard): as above.
  claim has_distinct_ids(@split.yard.piles)
  claim every pile in @split.yard.piles { pile.group.id < @next_group_id }
  claim week.has_only_ids_below(@next_group_id, @log)
  claim every pub method { @next_group_id >= old @next_group_id }
  // Each change leaves a fair split that feeds what spoils soonest, unless it's a move by hand.
  claim every pub method except [pin, pin_pile, unpin, unpin_all, hand_back] {
    if succeeds {
      @split.is_evenhanded() and @split.yard.feeds_soonest_first(@stock())
    }
  }
  // The delivery, the groups, the log and the store each stay as they are, unless a change is about
  // them.
  claim every pub method except [set_delivery, finish_morning, begin_morning] {
    @delivery() == old @delivery()
      and every plant: Plant { @is_count_made_up(plant) == old @is_count_made_up(plant) }
  }
  claim every pub method except [save_group, remove_group] { @groups() == old @groups() }
  claim every pub method except [finish_morning, begin_morning, redate, erase_log] {
    @date == old @date and @log == old @log
  }
  claim every pub method except [set_stored, finish_morning, begin_morning, redate, erase_log] {
    @store == old @store
  }
  claim every pub method except [set_keeping] { @keeping == old @keeping }
  // So does what each group wants this morning.
  claim every pub method except [
    hand_back,
    save_group,
    remove_group,
    finish_morning,
    begin_morning,
  ] { @amounts() == old @amounts() }

pub Zoo is Json

fn fits_the_van(supply: Bundles, from_store: Bundles) -> Bool {
  Plant.all.all(plant => Delivered.of(supply.count(plant) - from_store.count(plant)) is not none)
}

spec fn has_distinct_ids(piles: [Pile]) -> Bool {
  every later in 0..piles.size {
    every earlier in 0..later { piles[earlier].group.id != piles[later].group.id }
  }
}

// A zoo with a made-up delivery. Its groups are numbered from 0.
pub fn Zoo.invented(date: Date, groups: [Group], take log: List<Day>, delivery: Bundles) -> Zoo {
  require every plant in Plant.all { delivery.count(plant) <= 999 }
  require every i in 0..groups.size { groups[i].id == i }
  require every day in log { day.is_in_week_before(date) }
  require week.is_in_order(log) and week.has_only_ids_below(groups.size, log)
  claim every plant: Plant { result.is_count_made_up(plant) }

  stock = Stock { date, store: Store(), keeping: Keeping {} }
  shared = share(delivery, empty_piles(groups, log), stock)
  Zoo { date, split: shared, log, next_group_id: groups.size, is_delivery_made_up: true }
}

fn empty_piles(groups: [Group], log: [Day]) -> List<Pile> {
  groups.map(member => Pile(member, week.missed_by(member.id, log)))
}

pub fn Zoo.groups(self) -> List<Group> { @split.yard.piles.map(pile => pile.group) }

spec fn Zoo.amounts(self) -> [Int] { @split.yard.piles.map(pile => Int(pile.wants())) }

pub fn Zoo.stock(self) -> Stock { Stock { date: @date, store: @store, keeping: @keeping } }

pub fn Zoo.timing(self, today: Date) -> Timing { timing.of(@date, today) }

// What the keepers may be told today to fetch and to throw out, or none if the morning is late.
pub fn Zoo.errands(self, today: Date) -> List<Fate>? {
  claim (result is none) == (@date < today)

  // Nobody is sent for a bundle that's past its last day today.
  claim if result is some(fates) {
    every fate in fates {
      last_day = fate.lot.came.day_number() + @keeping.days(fate.lot.plant)
      fate.fetched == 0 or today.day_number() <= last_day
    }
  }

  if @timing(today) == :late { none } else { @stock().fates(@split.yard.given()) }
}

// What came on the van.
pub fn Zoo.delivery(self) -> Bundles { @split.yard.supply.minus(@from_store) }

pub fn Zoo.left_on_the_van(self, plant: Plant) -> Delivered {
  @split.yard.left_of_newest(@delivery().count(plant), plant)
}

pub fn Zoo.is_count_made_up(self, plant: Plant) -> Bool {
  @is_delivery_made_up and not @corrected.has(plant)
}

fn Zoo.has_made_up_count(self) -> Bool { Plant.all.any(plant => @is_count_made_up(plant)) }

pub fn Zoo.has_made_up_parts(self) -> Bool {
  @has_made_up_count()
    or Plant.all.any(plant => @keeping.is_made_up(plant))
    or @log.any(day => day.is_made_up)
    or @groups().any(member => member.is_made_up)
}

pub fn Zoo.pin(edit self, plant: Plant, from: Place, to: Size) {
  claim never panics
  spec before = old @split.yard.piles
  claim succeeds
    == (old @split.yard.has_bundle(plant, from)
      and to < before.size
      and before[to].group.eats(plant))
  claim if fails { identical(self, old self) }
  claim if succeeds { by_hand.pins_one(plant, from, to, before, @split.yard.piles) }
  claim if succeeds {
    by_hand.moves_one(plant, from, to, before, @split.yard.piles)
  }

  claim if succeeds { by_hand.only_tops_up(from, to, before, @split.yard.piles) }

  @split.pin(plant, from, to)
}

pub fn Zoo.pin_pile(edit self, position: Size) {
  claim never panics
  claim succeeds == (position < old @split.yard.piles.size)
  claim by_hand.pins_a_pile(position, old @split.yard, @split.yard)

  @split.pin_pile(position)
}

pub fn Zoo.unpin(edit self, plant: Plant, position: Size) {
  claim never panics
  claim by_hand.unpins_one(plant, position, old @split.yard, @split.yard)

  @split.unpin(plant, position)
}

pub fn Zoo.unpin_all(edit self) {
  claim never panics
  claim by_hand.unpins_all(old @split.yard, @split.yard)

  @split.unpin_all()
}

// Returns the position of the short group that got the bundle, or none if it's left over.
pub fn Zoo.hand_back(edit self, plant: Plant, from: Place, today: Date) -> ignorable Size? {
  claim never panics
  spec before = old @split.yard.piles

  // A morning that hasn't come yet has fed nobody, so it has nothing to hand back.
  claim succeeds == (old @date <= today and by_hand.can_hand_back(plant, from, old @split.yard))
  claim if fails { identical(self, old self) }
  claim if succeeds {
    by_hand.hands_one_back(plant, from, result, old @split.yard, @split.yard)
  }

  claim if succeeds { by_hand.lowers_the_giver(from, before, @split.yard.piles) }
  claim if succeeds { by_hand.is_right_taker(plant, from, result, before) }

  // If the morning were finished now, the log wouldn't have the giver as short.
  claim every i in 0..before.size {
    if succeeds and from.is_in_pile(i) {
      @as_logged().serving(before[i].group.id) is some(serving) and serving.got >= serving.wanted
    }
  }

  // Nor is anyone shorter than they were.
  claim every i in 0..before.size { @split.yard.piles[i].shortfall() <= before[i].shortfall() }

  if @timing(today) == :early { fail TooEarly {} }
  @split.hand_back(plant, from)
}

pub fn Zoo.reshare(edit self) {
  claim never panics
  claim keeps_pins(old @split.yard.piles, @split.yard.piles)

  @split = @split.reshared(@stock())
}

// Shares the new delivery afresh. It fails if that and the store are too few to cover the pins.
pub fn Zoo.set_delivery(edit self, plant: Plant, count: Delivered) {
  claim never panics
  claim keeps_pins(old @split.yard.piles, @split.yard.piles)
  claim succeeds
    == ((old @split.yard.piles).sum(pile => pile.pinned.count(plant))
      <= count + old @from_store.count(plant))
  claim if succeeds {
    every kind: Plant {
      @delivery().count(kind) == if kind == plant { count } else { old @delivery().count(kind) }
    }
  } else {
    identical(self, old self)
  }

  // A count is labeled as made up until that very count is entered.
  claim if succeeds {
    every kind: Plant {
      @is_count_made_up(kind) == (kind != plant and old @is_count_made_up(kind))
    }
  }

  var delivery = @delivery()
  delivery.set(plant, count)
  @split = Split(delivery.plus(@from_store), @split.yard.piles, @stock())
  if @is_count_made_up(plant) { @corrected.push(plant) }
}

// Makes this the store's count for its plant and day, and reshares.
pub fn Zoo.set_stored(edit self, lot: Lot) {
  claim never panics
  claim keeps_pins(old @split.yard.piles, @split.yard.piles)
  claim if succeeds { @store.has_set(lot, old @store) } else { identical(self, old self) }
  claim succeeds == (lot.is_before(old @date) and old @covers_pins(@stock().with_lot(lot)))

  if not lot.is_before(@date) { fail TooRecent {} }
  @restock(@stock().with_lot(lot), @log)
}

// Sets how long a plant keeps, even if it's in the store already, and reshares.
pub fn Zoo.set_keeping(edit self, plant: Plant, days: Days) {
  claim never panics
  claim keeps_pins(old @split.yard.piles, @split.yard.piles)
  claim succeeds == old @covers_pins(@stock().with_keeping(plant, days))
  claim if succeeds {
    every kind: Plant {
      @keeping.days(kind) == (if kind == plant { days } else { old @keeping.days(kind) })
        and @keeping.is_made_up(kind) == (kind != plant and old @keeping.is_made_up(kind))
    }
  } else {
    identical(self, old self)
  }

  @restock(@stock().with_keeping(plant, days), @log)
}

// With that store, every plant would have at least as many good bundles as pins.
spec fn Zoo.covers_pins(self, stock: Stock) -> Bool {
  every plant: Plant {
    @split.yard.piles.sum(pile => pile.pinned.count(plant))
      <= @delivery().count(plant) + stock.good().count(plant)
  }
}

// Shares the same delivery afresh, with another store, date or past week. It fails if that would
// leave a plant fewer good bundles than pins.
fn Zoo.restock(edit self, take stock: Stock, take days: List<Day>) {
  proved require every lot in stock.store.lots { lot.is_before(stock.date) }
  proved require week.is_in_order(days) and week.has_only_ids_below(@next_group_id, days)
  proved require every day in days { day.is_in_week_before(stock.date) }
  claim never panics
  claim succeeds == old @covers_pins(stock)
  claim if succeeds {
    @stock() == old stock and @log == old days
  } else {
    identical(self, old self)
  }

  claim if succeeds {
    @split.is_evenhanded() and @split.yard.feeds_soonest_first(@stock())
  }

  claim has_same_pins(old @split.yard.piles, @split.yard.piles) and @delivery() == old @delivery()

  proof week.has_seven_days_at_most(days, stock.date)
  piles = @split.yard.piles.map(pile => pile.with_missed(week.missed_by(pile.group.id, days)))
  @split = Split(@delivery().plus(stock.good()), piles, stock)
  @from_store = stock.good()
  @date = stock.date
  @store = stock.store
  @keeping = stock.keeping
  @log = days
}

// Replaces the group that has this one's id, or else adds it, and reshares. Its pins stay, except
// those of a plant that's no longer approved. Any lower amount that it had for this morning ends.
pub fn Zoo.save_group(edit self, saved: Group) {
  require saved.id < Int.max_value()
  claim never panics
  spec before = old @split.yard.piles
  spec is_new = every pile in before { pile.group.id != saved.id }
  claim @split.yard.piles.size == before.size + Int(is_new)
  claim if is_new {
    @split.yard.piles[before.size].group == saved
      and @split.yard.piles[before.size].pinned.total() == 0
  }

  claim every i in 0..before.size {
    @split.yard.piles[i].group
      == if before[i].group.id == saved.id { saved } else { before[i].group }
  }

  claim every i in 0..before.size {
    every plant: Plant {
      was_withdrawn = before[i].group.id == saved.id and not saved.eats(plant)
      was_withdrawn or @split.yard.piles[i].pinned.count(plant) == before[i].pinned.count(plant)
    }
  }

  claim every i in 0..@split.yard.piles.size {
    pile = @split.yard.piles[i]
    pile.wants() == if pile.group.id == saved.id { saved.wants } else { before[i].wants() }
  }

  // The group is never left holding a plant that the keeper has just taken off its list.
  claim every pile in @split.yard.piles {
    every plant: Plant {
      if pile.group.id == saved.id and pile.count(plant) > 0 { saved.approved.has(plant) }
    }
  }

  // A group with a fresh id has no past week.
  claim if saved.id >= old @next_group_id { is_new and @split.yard.piles[before.size].missed == 0 }

  proof week.has_seven_days_at_most(@log, @date)
  var piles = copy @split.yard.piles
  if piles.find_where(pile => pile.group.id == saved.id) is some(position) {
    piles[position] = Pile(saved, piles[position].missed, piles[position].pinned)
  } else {
    piles.push(Pile(saved, week.missed_by(saved.id, @log)))
  }

  @split = share(@split.yard.supply, piles, @stock())
  @next_group_id = max(@next_group_id, saved.id + 1)
}

pub fn Zoo.remove_group(edit self, id: Int) {
  claim never panics
  claim keeps_pins((old @split.yard.piles).filter(pile => pile.group.id != id), @split.yard.piles)

  piles = @split.yard.piles.filter(pile => pile.group.id != id)
  @split = share(@split.yard.supply, piles, @stock())
}

// Writes this morning into the log, as it was handed out, stores its leftovers and begins the next.
pub fn Zoo.finish_morning(edit self, today: Date) {
  claim never panics except [week.days_after]  // The calendar ends in the year 9999.
  claim @is_waiting_for_the_van()
  claim Int(@date.day_number()) == max(Int(today.day_number()), Int(old @date.day_number()) + 1)
  claim @log == (old @log + [old @as_logged()]).filter(day => day.is_in_week_before(@date))
  claim every lot: Lot { @store.lots.has(lot) == old @is_real_leftover(lot) }

  next = if @timing(today) == :late { today } else { week.days_after(@date, 1) }
  @begin_after(@log + [@as_logged()], @leftovers(), next)
}

// What stays in the store, and what's left of each real count on the van.
fn Zoo.leftovers(self) -> Store {
  claim never panics
  claim every lot: Lot { result.lots.has(lot) == @is_real_leftover(lot) }
  claim every lot in result.lots { lot.came.day_number() <= @date.day_number() }

  on_the_van = Plant.all.map(plant => Lot { plant, came: @date, count: @left_on_the_van(plant) })
  real = on_the_van.filter(lot => lot.count > 0 and not @is_count_made_up(lot.plant))
  Store(@stock().staying(@split.yard.given()).lots + real)
}

// The lot is all that's left of a stored one, or of a count on the van that isn't made up.
spec fn Zoo.is_real_leftover(self, lot: Lot) -> Bool {
  is_from_the_van = lot.came == @date
    and not @is_count_made_up(lot.plant)
    and lot.count == @left_on_the_van(lot.plant)
  is_from_the_store = any fate in @stock().fates(@split.yard.given()) {
    lot.plant == fate.lot.plant and lot.came == fate.lot.came and lot.count == fate.staying
  }

  lot.count > 0 and (is_from_the_van or is_from_the_store)
}

fn Zoo.as_logged(self) -> Day {
  claim result.date == @date and result.servings.size == @split.yard.piles.size
  claim result.store_before == @store
  claim result.is_made_up == any plant: Plant { @is_count_made_up(plant) }
  claim every pile in @split.yard.piles {
    result.serving(pile.group.id) is some(serving)
      and serving.wanted == pile.wants()
      and serving.got == pile.total()
  }

  servings = @split.yard.piles.map(pile => Serving {
    group_id: pile.group.id,
    wanted: u16(pile.wants()),
    got: u16(pile.total()),
  })

  Day { date: @date, servings, is_made_up: @has_made_up_count(), store_before: @store }
}

// A morning begins with an empty van, no pins and the usual amounts, and forgets what's more than a
// week old. The one that it replaces stores and uses nothing.
pub fn Zoo.begin_morning(edit self, date: Date) {
  claim never panics
  claim @date == date and @is_waiting_for_the_van()
  claim @log == (old @log).filter(day => day.is_in_week_before(date))
  claim @store.lots == (old @store.lots).filter(lot => lot.is_before(date))

  @begin_after(@log, @store.before(date), date)
}

spec fn Zoo.is_waiting_for_the_van(self) -> Bool {
  @delivery().total() == 0 and not @has_made_up_count() and every pile in @split.yard.piles {
    pile.pinned.total() == 0 and pile.wants() == pile.group.wants
  }
}

fn Zoo.begin_after(edit self, take days: List<Day>, take kept: Store, date: Date) {
  proved require week.is_in_order(days) and week.has_only_ids_below(@next_group_id, days)
  proved require every lot in kept.lots { lot.is_before(date) }
  claim @date == date and @log == (old days).filter(day => day.is_in_week_before(date))
  claim @is_waiting_for_the_van() and @store == old kept
  claim @split.is_evenhanded() and @split.yard.feeds_soonest_first(@stock())
  claim @groups() == old @groups()
    and @keeping == old @keeping
    and @next_group_id == old @next_group_id

  days.retain(day => day.is_in_week_before(date))
  proof week.has_seven_days_at_most(days, date)
  stock = Stock { date, store: kept, keeping: @keeping }
  @split = share(stock.good(), empty_piles(@groups(), days), stock)
  @from_store = stock.good()
  @date = date
  @store = stock.store
  @log = days
  @is_delivery_made_up = false
  @corrected.clear()
}

// Moves this morning to another date, and reshares it by the week before that. The delivery and
// the pins stay, so it fails if the store wouldn't then cover those.
pub fn Zoo.redate(edit self, date: Date) {
  claim never panics
  claim if succeeds {
    @date == date and @log == (old @log).filter(day => day.is_in_week_before(date))
  }

  claim has_same_pins(old @split.yard.piles, @split.yard.piles)
  claim succeeds == old @covers_pins(@stock_on(date))
  claim if succeeds {
    is_restored(@store, date, old @store, old @log)
  } else {
    identical(self, old self)
  }

  // Bringing a morning back loses no day from before its new date, and keeps no other.
  claim if succeeds and date.day_number() <= old @date.day_number() {
    every day in old @log { @log.has(day) == (day.date.day_number() < date.day_number()) }
  }

  @restock(@stock_on(date), @log.filter(day => day.is_in_week_before(date)))
}

// The store that this morning would have on another date. An earlier one takes back what the logged
// days from then on did to it.
fn Zoo.stock_on(self, date: Date) -> Stock {
  claim is_restored(result.store, date, @store, @log)

  restored = match @log.first_where(day => day.date.day_number() >= date.day_number()) {
    some(first_removed) => first_removed.store_before.before(date)
    none => @store.before(date)
  }

  Stock { date, store: restored, keeping: @keeping }
}

// The store is as it was before the log's first day from this date on, or as it was just now if
// there's none. Either way it has lost just what's dated from then on.
spec fn is_restored(after: Store, date: Date, before: Store, log: [Day]) -> Bool {
  if every day in log { day.date.day_number() < date.day_number() } {
    return after.lots == before.lots.filter(lot => lot.is_before(date))
  }

  every i in 0..log.size {
    is_first = log[i].date.day_number() >= date.day_number()
      and (i == 0 or log[i - 1].date.day_number() < date.day_number())
    if is_first {
      after.lots == log[i].store_before.lots.filter(lot => lot.is_before(date))
    }
  }
}

// The same groups have the same pins and amounts, though their past weeks may differ.
spec fn has_same_pins(before: [Pile], after: [Pile]) -> Bool {
  after.size == before.size and every i in 0..before.size {
    after[i].group == before[i].group
      and after[i].lowered == before[i].lowered
      and after[i].pinned == before[i].pinned
  }
}

// Forgets the past week, and makes this morning today's, as `redate` does.
pub fn Zoo.erase_log(edit self, today: Date) {
  claim never panics
  claim if succeeds { @date == today and @log.is_empty() }
  claim has_same_pins(old @split.yard.piles, @split.yard.piles)
  claim succeeds == old @covers_pins(@stock_on(today))
  claim if succeeds {
    is_restored(@store, today, old @store, old @log)
  } else {
    identical(self, old self)
  }

  @restock(@stock_on(today), [])
}

fn share(supply: Bundles, piles: [Pile], stock: Stock) -> Split {
  claim result.yard.supply == supply and keeps_pins(piles, result.yard.piles)
  claim result.is_evenhanded() and result.yard.feeds_soonest_first(stock)

  Split(supply, piles, stock) catch _ { panic("no pins were added") }
}
