// Detours and extra heating.
//
// An approved use is set aside, and stays in the books as carried until it's logged as burned. If
// it were booked as burned at once, a tank reading in between would make it spare again.
// Nothing says where it will be burned, so it's judged as hauled all the way: the worst case.
// What it holds isn't saved. That's worked out from the present load and rates, so it's never old.
part of traverse

const max_open_uses = 1_000

pub data OpenUse { number: Int, use: Use, approved_liters: Liters, approved_on: time.Date }

// `approved_liters` was called `liters` when uses were first saved, and stored rows have that name.
pub OpenUse is store.Row { approved_liters as "liters" }

// An open use as the crew sees it. `liters` is what it holds, which may be more than any tanks do.
pub data HeldUse {
  number: Int,
  use: Use,
  liters: Int,
  approved_liters: Liters,
  approved_on: time.Date,
}

// A use holds the greater of what was approved and what it would be quoted now.
pub spec fn Traverse.held_for(self, open: OpenUse) -> Int {
  max(open.approved_liters, @liters_for(open.use))
}

fn OpenUse.held(self, rates: Rates, sled_kg: Kg, fuel: Liters) -> Int {
  max(@approved_liters, price(@use, rates, sled_kg, fuel))
}

pub fn Traverse.held_uses(self) -> List<HeldUse> {
  sled_kg = @hitched_kg()
  @open_uses.map(open => HeldUse {
    number: open.number,
    use: open.use,
    liters: open.held(@plan.rates, sled_kg, @books.carried),
    approved_liters: open.approved_liters,
    approved_on: open.approved_on,
  })
}

// All that the open uses hold.
pub fn Traverse.set_aside(self) -> Int {
  claim result == @open_uses.sum(open => @held_for(open))

  sled_kg = @hitched_kg()
  @open_uses.sum(open => open.held(@plan.rates, sled_kg, @books.carried))
}

// All that the open uses were approved at. Only an approval adds to this.
pub fn Traverse.approved_liters(self) -> Int { @open_uses.sum(open => open.approved_liters) }

// What's aboard and not promised to a use. It's negative if promised fuel has gone missing.
pub fn Traverse.free_fuel(self) -> Int {
  claim result + @set_aside() == @books.carried

  @books.carried - @set_aside()
}

// The fuel that no drive may burn.
pub fn Traverse.floor(self) -> Size { @plan.storm_liters() + @set_aside() }

// Whether the convoy would be safe on its course `ahead`, with `liters` more set aside.
pub spec fn Traverse.can_spare(self, ahead: Course, liters: Int) -> Bool {
  set_aside = @open_uses.sum(open => @held_for(open)) + liters
  is_safe_from(ahead, ahead.here, @books.carried, ahead.storm + set_aside)
}

// What the uses that were approved on `day` have burned, or were approved at if they're open.
pub fn Traverse.approved_on(self, day: time.Date) -> Size { @approved_by_day.get(day) else 0 }

// What a use would burn, with the load that the convoy has now.
pub fn Traverse.liters_for(self, use: Use) -> Int {
  claim result >= 1

  // Heating takes its hours at the heater's rate, rounded up. Those have 1 and 3 decimal places.
  claim if use is :heating(heating) {
    exact = heating.hours.units * @plan.rates.heater_liters_per_hour.units
    (result - 1) * 10_000 < exact <= result * 10_000
  }

  claim if use is :detour(detour) {
    snow_percent = percent_for(@plan.rates, detour.snow)
    result == burn_now(self, Drive { km: detour.km, days: detour.days, snow_percent })
  }

  price(use, @plan.rates, @hitched_kg(), @books.carried)
}

fn price(use: Use, rates: Rates, sled_kg: Kg, fuel: Liters) -> Int {
  match use {
    :heating(heating) => (heating.hours.units * rates.heater_liters_per_hour.units).ceil_div(10_000)
    :detour(detour) => {
      snow_percent = rates.percent_on(detour.snow)
      burn(rates, Drive { km: detour.km, days: detour.days, snow_percent }, sled_kg, fuel)
    }
  }
}

spec fn may_approve(traverse: Traverse, ahead: Course, liters: Int) -> Bool {
  traverse.can_spare(ahead, liters) and traverse.open_uses.size < max_open_uses
}

fn Traverse.approve(edit self, use: Use, number: Int, today: time.Date) {
  spec ahead = (old self).course()
  spec asked = (old self).liters_for(use)
  claim succeeds == may_approve(old self, ahead, asked)
  claim if succeeds {
    @set_aside() == (old self).set_aside() + asked and has_opened(@open_uses, old self, use, number)
  }

  claim identical(self, Traverse {
    ..old self,
    open_uses: @open_uses,
    approved_by_day: @approved_by_day,
  })

  claim if fails { identical(self, old self) }

  course = @course()
  liters = @liters_for(use)
  needed = course.need_from(course.here, @floor() + liters) else fail Refusal.unsafe
  if @books.carried < needed { fail Refusal.unsafe }
  if @open_uses.size >= max_open_uses { fail Refusal.too_many_open_uses }

  @open_uses.push(OpenUse { number, use, approved_liters: liters, approved_on: today })
  @approved_by_day[today] = @approved_on(today) + liters
}

fn Traverse.find_use(self, number: Int) -> Int {
  @open_uses.find_where(open => open.number == number) else fail Refusal.use_not_open
}

fn Traverse.burn_use(edit self, burned: UseBurned) -> Line {
  index = @find_use(burned.use)
  liters: Int =
    burned.liters else @open_uses[index].held(@plan.rates, @hitched_kg(), @books.carried)
  line = @post_burn(liters)
  closed = @open_uses.remove(index)
  @approved_by_day[closed.approved_on] =
    @approved_on(closed.approved_on) - closed.approved_liters + liters
  line
}

fn Traverse.cancel_use(edit self, number: Int) {
  canceled = @open_uses.remove(@find_use(number))
  @approved_by_day[canceled.approved_on] =
    @approved_on(canceled.approved_on) - canceled.approved_liters
}
