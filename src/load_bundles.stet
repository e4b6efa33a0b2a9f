// What's on the truck, where it lies, and which piles and woods it's from.
part of load

pub data Bundle is Json { pile: Name, logs: LogCount, bunk: Name, thick_ends: Facing }

pub fn Load.pile(self, name: Str) -> read Pile {
  @piles.first_where(pile => pile.name == name) else panic("a change's pile has been checked")
}

fn Load.wood_index(self, pile_name: Str) -> Size {
  pile = @pile(pile_name)
  @tally.woods.find_where(known => known.id == pile.wood_id)
    else panic("each pile's wood is started")
}

pub fn Load.bunk_index(self, name: Str) -> Size {
  @truck.bunks.find_where(bunk => bunk.name == name) else panic("a change's bunk has been checked")
}

pub fn Load.bunk(self, name: Str) -> read Bunk { @truck.bunks[@bunk_index(name)] }

pub fn Load.top_of(self, bunk: Str) -> read Bundle? { @tally.stacks[@bunk_index(bunk)].last() }

// Every bundle on the truck, a bunk at a time.
pub fn Load.bundles(self) -> List<Bundle> { @tally.stacks.flat_map(stack => copy stack) }

pub fn Load.is_empty(self) -> Bool { @tally.stacks.all(stack => stack.is_empty()) }

// A pile's count is a guess, so the truck may have more of its logs than that.
pub fn Load.logs_left(self, pile: Pile) -> Int {
  drawn = @sum_over_bundles(bundle => if bundle.pile == pile.name { Int(bundle.logs) } else { 0 })
  max(pile.logs - drawn, 0)
}

pub fn Load.volume_cm3(self) -> Int { @sum_over_bundles(bundle => @volume_of(bundle)) }

// How much of each wood is on the truck.
pub fn Load.volumes_cm3(self) -> List<Int> {
  var volumes_cm3 = List.filled(@tally.woods.size, 0)
  for stack in @tally.stacks {
    for bundle in stack { volumes_cm3[@wood_index(bundle.pile)] += @volume_of(bundle) }
  }

  volumes_cm3
}

// The woods' mean by volume, or with no logs on, the unnamed wood's. Nothing is predicted from it.
pub fn Load.mean_density(self) -> Int {
  if @is_empty() {
    return @tally.woods.first_where(known => known.id is none)?.latest.density else @guessed_density
  }

  @milligrams_at(known => known.latest.density) / @volume_cm3()
}

// What the logs would weigh if each wood had this density.
fn Load.milligrams_at(self, density_of: fn(LoadWood) -> Density) -> Int {
  var total = 0
  for i, cm3 in @volumes_cm3() { total += cm3 * density_of(@tally.woods[i]) }
  total
}

fn Load.volume_of(self, bundle: Bundle) -> Int { bundle.logs * @pile(bundle.pile).log_cm3() }

fn Load.sum_over_bundles(self, amount: fn(Bundle) -> Int) -> Int {
  @tally.stacks.sum(stack => stack.sum(bundle => amount(bundle)))
}
