// One night's play. Each round is divided, picked and grilled, and then the crowd is served.
import random { Rng }
import ./crowd { Customer, Offer, Sales }
import ./deal { Deal }
import ./draft { CookCount, Draft, Pick, nothing_is_left_over }
import ./food { Skewer }
import ./grill { Coals, Cooked, Flip, Grill, Spot }
import ./practice { Practice, Trial }
import ./refusal { Refusal }

pub type Move =
  | divide(portions: List<List<Int>>)
  | pick(portion: Int)
  | put(skewer: Int, spot: Spot)
  | flip(skewer: Int, beat: Flip)
  | ready
  | unready

// What a cook asks to try on a practice grill.
pub type Choice = skewers(numbers: List<Int>) | portion(Int)

// What a move led to. `:drafted` follows the last pick, and `:served` the last `:ready`. A put or a
// flip leads to `:practiced` during the draft, and to `:rearranged` after it.
pub type Outcome = divided | picked | drafted | practiced | rearranged | readied | reopened | served

pub data Stall { grill: Grill, is_ready: Bool = false }

pub type Stage =
  | dividing
  | picking(draft: Draft)
  | grilling(draft: Draft, stalls: List<Stall>)
  | over

// `history` has the sales of each round that's finished, and `practices` has each cook's practice.
pub type Game {
  pub readonly cooks: CookCount,
  pub readonly deal: Deal,
  pub readonly stage: Stage = :dividing,
  pub readonly history: List<Sales> = [],
  pub readonly practices: List<Practice>,
  rng: Rng,
}
  // What's drafted is this round's tray, and the cooks take turns to divide it.
  claim if @stage is :picking(draft) | :grilling(draft, _) {
    draft.tray == @deal.tray and draft.cooks == @cooks and draft.divider == @history.size % @cooks
  }

  // Each cook grills on their own coals, and has just the portion that they picked.
  claim if @stage is :grilling(draft, stalls) { are_as_picked(stalls, draft, @deal) }

  // A practice grill has the coals of the cook that it names, and none outlasts the draft.
  claim @practices.size == @cooks
  claim every practice in @practices {
    every trial in practice.trials { trial.grill.coals == @deal.coals.get(trial.coals_of) }
  }
  claim if @stage is :grilling(_, _) | :over {
    every practice in @practices { practice.trials.is_empty() }
  }

spec fn are_as_picked(stalls: [Stall], draft: Draft, deal: Deal) -> Bool {
  stalls.size == draft.cooks and draft.picks.size == draft.cooks and every pick in draft.picks {
    stalls.get(pick.cook) is some(stall)
      and stall.grill.coals == deal.coals.get(pick.cook)
      and draft.portions.get(pick.portion) is some(portion)
      and is_permutation(stall.grill.skewers(), draft.skewers_numbered(portion))
  }
}

pub fn Game.new(cooks: CookCount, seed: i128) -> Game {
  var rng = random.new(seed)
  first = deal.deal(edit rng, cooks)
  Game { cooks, deal: first, practices: List.filled(cooks, Practice.new()), rng }
}

// Every cook divides equally often.
pub fn Game.round_count(self) -> Int {
  if @cooks <= 3 { 2 * @cooks } else { @cooks }
}

pub fn Game.divider(self) -> Int { @history.size % @cooks }

pub fn Game.takings(self, cook: Int) -> Int {
  claim result == @history.sum(sales => sales.paid(cook))

  @history.sum(sales => sales.takings(cook))
}

pub fn Game.all_cooks(self) -> List<Int> { List.filled_by(@cooks, cook => cook) }

// The cooks with the highest takings.
pub fn Game.leaders(self) -> List<Int> {
  @all_cooks().filter(cook => @all_cooks().all(rival => @takings(rival) <= @takings(cook)))
}

// Whether the game is waiting for a move from this cook.
pub fn Game.awaits(self, cook: Int) -> Bool {
  match @stage {
    :dividing => cook == @divider()
    :picking(draft) => draft.picker() == cook
    :grilling(_, stalls) => stalls.get(cook) is some(stall) and not stall.is_ready
    :over => false
  }
}

pub fn Game.awaited(self) -> List<Int> { @all_cooks().filter(cook => @awaits(cook)) }

pub fn Game.is_drafting(self) -> Bool { @stage is :dividing | :picking(_) }

// The round's draft, once the tray has been divided.
pub fn Game.draft(self) -> read Draft? {
  match @stage {
    :picking(draft) | :grilling(draft, _) => draft
    :dividing | :over => none
  }
}

// A cook's stall, while the game is at the grills.
pub fn Game.stall(self, cook: Int) -> read Stall? {
  :grilling(_, stalls) = @stage else return none
  stalls.get(cook)
}

// The practice grill that a cook tried last.
pub fn Game.trial(self, cook: Int) -> read Trial? { (try @practices.get(cook)).trials.first() }

// `coals_of` is none if the cook named someone who isn't in the night.
pub fn Game.try_out(edit self, cook: Int, choice: Choice, coals_of: Int?) fails Refusal {
  claim if succeeds {
    only_practice_differs(old self, self, cook)
  } else {
    identical(self, old self)
  }

  // The cook gets a grill with just the skewers and the coals that they asked for.
  claim if succeeds {
    @trial(cook) is some(trial) and coals_of is some(owner) and trial.is_of(owner, @chosen(choice))
  }

  // Any cook can try, whoever's turn it is.
  claim succeeds
    == (@stage is :dividing | :picking(_) and coals_of is not none and @can_be_tried(choice))

  if not @is_drafting() { fail Refusal.draft_over }
  share = match choice {
    :skewers(numbers) => draft.lone_portion(@deal.tray, numbers)
    :portion(portion) => {
      draft = @draft() else fail Refusal.no_such_portion
      if not 0 <= portion < @cooks { fail Refusal.no_such_portion }
      draft.skewers_in(portion)
    }
  }

  owner = coals_of else fail Refusal.no_such_cook
  @practices[cook].try_out(owner, @deal.coals[owner], share)
}

// Whether nothing has changed but this cook's practice: no division, pick, `ready` or other grill.
spec fn only_practice_differs(before: Game, after: Game, cook: Int) -> Bool {
  after.cooks == before.cooks
    and after.deal == before.deal
    and after.stage == before.stage
    and after.history == before.history
    and identical(after.rng, before.rng)
    and every other: Int {
      other == cook or after.practices.get(other) == before.practices.get(other)
    }
}

spec fn Game.can_be_tried(self, choice: Choice) -> Bool {
  match choice {
    :skewers(numbers) => 1 <= numbers.size <= 6
      and (every number in numbers { 1 <= number <= @deal.tray.size })
      and every number in 1..=@deal.tray.size { numbers.count(each => each == number) <= 1 }
    :portion(portion) => @stage is :picking(_) and 0 <= portion < @cooks
  }
}

spec fn Game.chosen(self, choice: Choice) -> List<Skewer> {
  match choice {
    :skewers(numbers) => numbers.filter_map(number => @deal.tray.get(number - 1))
    :portion(portion) => {
      :picking(draft) = @stage else return []
      numbers = draft.portions.get(portion) else return []
      draft.skewers_numbered(numbers)
    }
  }
}

pub fn Game.play(edit self, cook: Int, move: Move) -> Outcome fails Refusal {
  spec is_practice = move is :put(_, _) | :flip(_, _) and (old @stage) is :dividing | :picking(_)

  // Nobody moves out of turn, except to practice or to take back `ready`, and a move that's refused
  // changes nothing.
  claim if succeeds {
    is_practice or move is :unready or old @awaits(cook)
  } else {
    identical(self, old self)
  }

  claim if is_practice { only_practice_differs(old self, self, cook) }
  claim if succeeds { (result == :practiced) == is_practice }

  // The divider can make any good division, in full or in the short form, and gets just that one.
  claim if move is :divide(listed) and old @stage is :dividing and cook == old @divider() {
    if listed.size == @cooks and draft.is_division(listed, old @deal.tray.size) { succeeds }
  }

  claim if move is :divide(listed) and old @stage is :dividing and cook == old @divider() {
    if listed.size == @cooks - 1 and draft.is_short_division(listed, old @deal.tray.size) {
      succeeds
    }
  }

  claim if move is :divide(listed) and succeeds {
    @stage is :picking(made) and listed.is_prefix_of(made.portions) and made.picks.is_empty()
  }

  // On their turn a cook can have any portion that's free, and gets the one that they asked for.
  claim if move is :pick(portion) and old @stage is :picking(before) {
    succeeds
      == (before.picker() == cook and 0 <= portion < @cooks and before.owner(portion) is none)
  }

  claim if move is :pick(portion) and succeeds {
    old @stage is :picking(before)
      and @draft() is some(after)
      and after.portions == before.portions
      and (before.picks + [Pick { cook, portion }]).is_prefix_of(after.picks)
  }

  // Each grill starts as its cook laid that portion in practice, and nobody starts out ready.
  claim if old @stage is :picking(_) and @stage is :grilling(_, stalls) {
    every owner, stall in stalls {
      (old @practices).get(owner) is some(practice) and starts_as_practiced(stall, owner, practice)
    }
  }

  // The draft is settled once the cooks are at the grills.
  claim if old @stage is :grilling(before, _) and (fails or result != :served) {
    @stage is :grilling(after, _) and after == before
  }

  // Until the crowd is served, nobody's move touches another cook's grill or readies it.
  claim every other: Int {
    if other != cook and old @stage is :grilling(_, _) and (fails or result != :served) {
      @stall(other) == (old self).stall(other)
    }
  }

  // Until they're ready, a cook can put or flip any skewer of their own, and it lies as they asked.
  claim if not is_practice and move is :put(number, _) | :flip(number, _) {
    succeeds
      == ((old self).stall(cook) is some(stall)
        and not stall.is_ready
        and stall.grill.spots.any(laid => laid?.skewer.number == number))
  }

  claim if succeeds and not is_practice and move is :put(number, spot) {
    result == :rearranged
      and @stall(cook) is some(stall)
      and stall.grill.spots[spot]?.skewer.number == number
  }

  claim if succeeds and not is_practice and move is :flip(number, beat) {
    result == :rearranged
      and @stall(cook) is some(stall)
      and stall.grill.spots.any(laid => laid?.skewer.number == number and laid?.flip == beat)
  }

  // That marks the grill as one that the house has to leave alone.
  claim if succeeds and not is_practice and move is :put(_, _) | :flip(_, _) {
    @stall(cook)?.grill.is_touched == true
  }

  claim if succeeds and is_practice { @trial(cook)?.grill.is_touched == true }

  // A cook at the grills can always say ready, and the last one to do so has the crowd served.
  claim if move is :ready and old @stage is :grilling(_, _) and old @awaits(cook) { succeeds }
  claim if succeeds {
    (result == :served)
      == (move is :ready
        and every other in 0..@cooks { other == cook or not (old self).awaits(other) })
  }

  // Saying ready leaves the grill as its last forecast showed it.
  claim if move is :ready and succeeds and result != :served {
    @stall(cook)?.grill == (old self).stall(cook)?.grill and not @awaits(cook)
  }

  // Just a cook who is ready can take it back. That reopens their grill with the same layout and
  // mark.
  claim if move is :unready { succeeds == ((old self).stall(cook)?.is_ready == true) }
  claim if succeeds { (result == :reopened) == (move is :unready) }
  claim if move is :unready and succeeds {
    (old self).stall(cook) is some(before) and @stall(cook) == Stall { ..before, is_ready: false }
  }

  // The crowd goes on waiting for an open grill, whatever is played, until its own cook's `ready`.
  claim every owner: Int {
    if (old self).stall(owner)?.is_ready == false and not (owner == cook and move is :ready) {
      @stall(owner)?.is_ready == false and @history == old @history
    }
  }

  // This round's crowd is offered just what comes off the grills, as they were last laid. Nothing
  // else adds to the history or deals again.
  claim if succeeds and result == :served {
    old @stage is :grilling(_, stalls)
      and @history.last() is some(sales)
      and @history == old @history + [sales]
      and sales.crowd == old @deal.crowd
      and (every offer in sales.offers { 0 <= offer.cook < @cooks })
      and every seller, stall in stalls { sells(seller, stall.grill.cook(), sales.offers) }
  } else {
    @history == old @history and @deal == old @deal
  }

  match move {
    :divide(portions) => {
      if @stage is not :dividing or cook != @divider() { fail Refusal.not_your_tray }
      @stage = :picking(draft.divide(@deal.tray, @cooks, cook, portions))
      :divided
    }
    :pick(portion) => @pick(cook, portion)
    :put(skewer, spot) => {
      @grill_to_lay(cook).put(skewer, spot)
      @outcome_of_laying()
    }
    :flip(skewer, beat) => {
      @grill_to_lay(cook).set_flip(skewer, beat)
      @outcome_of_laying()
    }
    :ready => {
      @open_stall(cook).is_ready = true
      @serve_if_ready()
    }
    :unready => {
      :grilling(_, stalls) = edit @stage else fail Refusal.not_grilling
      if not stalls[cook].is_ready { fail Refusal.not_ready }
      stalls[cook].is_ready = false
      :reopened
    }
  }
}

spec fn starts_as_practiced(stall: Stall, cook: Int, practice: Practice) -> Bool {
  not stall.is_ready
    and if any trial in practice.trials { trial.is_of(cook, stall.grill.skewers()) } {
      practice.trials.has(Trial { coals_of: cook, grill: stall.grill })
    } else {
      not stall.grill.is_touched
    }
}

// Whether this cook's offers are the skewers that were cooked, each once and with the same sides.
spec fn sells(cook: Int, cooked: [Cooked], offers: [Offer]) -> Bool {
  offers.filter(offer => offer.cook == cook)
    == cooked.map(one => Offer { cook, skewer: one.skewer, sides: one.sides })
}

fn Game.pick(edit self, cook: Int, portion: Int) -> Outcome fails Refusal {
  :picking(draft) = edit @stage else fail Refusal.not_your_pick
  draft.pick(cook, portion)
  [last_portion] = draft.free_portions() else return :picked

  // The divider has no choice left, so isn't asked.
  draft.pick(draft.divider, last_portion) catch _ { panic("the last pick is the divider's") }
  stalls = List.filled_by(@cooks, owner => {
    share = draft.share(owner) else panic("everyone has picked")
    starting_stall(owner, @deal.coals[owner], share, @practices[owner])
  })

  @stage = :grilling(draft, stalls)
  @practices = List.filled(@cooks, Practice.new())
  :drafted
}

fn starting_stall(cook: Int, coals: Coals, share: [Skewer], practice: Practice) -> Stall {
  claim is_permutation(result.grill.skewers(), share)
  claim starts_as_practiced(result, cook, practice)

  at = practice.find(cook, share) else return Stall { grill: Grill.new(coals, share) }
  Stall { grill: practice.trials[at].grill }
}

// The grill that a cook's put or flip works on.
fn Game.grill_to_lay(edit self, cook: Int) -> edit Grill fails Refusal {
  if @is_drafting() { @practices[cook].latest_grill() } else { @open_stall(cook).grill }
}

fn Game.outcome_of_laying(self) -> Outcome {
  if @is_drafting() { :practiced } else { :rearranged }
}

fn Game.open_stall(edit self, cook: Int) -> edit Stall fails Refusal {
  :grilling(_, stalls) = edit @stage else fail Refusal.not_grilling
  if stalls[cook].is_ready { fail Refusal.already_ready }
  stalls[cook]
}

fn Game.serve_if_ready(edit self) -> Outcome {
  :grilling(draft, stalls) = @stage else panic("a stall was just readied")
  if not stalls.all(stall => stall.is_ready) { return :readied }

  // The earlier offer wins a tie, so it goes to whoever has taken less, and then to the later pick.
  sellers = draft.picks.reversed().map(pick => pick.cook).sorted_by(cook => @takings(cook))

  // Every cook sells, and none twice.
  prove sellers.all_distinct(cook => cook)
  prove every cook in 0..@cooks { sellers.has(cook) } by { nothing_is_left_over(draft) }
  prove every cook in sellers { 0 <= cook < @cooks }

  offers = offers_in_order(sellers, stalls)
  is_last_round = @history.size + 1 == @round_count()
  @history.push(crowd.serve(@deal.crowd, offers))
  if is_last_round {
    @stage = :over
  } else {
    @deal = deal.deal(edit @rng, @cooks)
    @stage = :dividing
  }

  :served
}

fn offers_in_order(sellers: [Int], stalls: [Stall]) -> List<Offer> {
  proved require sellers.all_distinct(cook => cook)
  claim every offer in result { sellers.has(offer.cook) }
  claim every cook, stall in stalls {
    if sellers.has(cook) { sells(cook, stall.grill.cook(), result) }
  }

  var offers = List<Offer>()
  for done, seller in sellers {
    invariant every offer in offers { sellers[..done].has(offer.cook) }
    invariant every cook, stall in stalls {
      if sellers[..done].has(cook) { sells(cook, stall.grill.cook(), offers) }
    }

    offers.append(offers_from(seller, stalls[seller].grill))
  }

  offers
}

pub fn offers_from(cook: Int, grill: Grill) -> List<Offer> {
  claim every offer in result { offer.cook == cook }
  claim sells(cook, grill.cook(), result)

  grill.cook().map(cooked => Offer { cook, skewer: cooked.skewer, sides: cooked.sides })
}

// Serves the crowd from this grill alone, as cook 0's.
pub fn sales_without_rivals(grill: Grill, customers: [Customer]) -> Sales {
  claim result.crowd == customers and sells(0, grill.cook(), result.offers)
  claim every offer in result.offers { offer.cook == 0 }

  crowd.serve(customers, offers_from(0, grill))
}

pub fn takings_without_rivals(grill: Grill, customers: [Customer]) -> Int {
  sales_without_rivals(grill, customers).takings(0)
}
