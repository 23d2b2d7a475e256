// Runs a guest's command, and takes it to their market if it's for one.
part of waterfront

pub fn Waterfront.run(edit self, edit tx: Tx, guest: GuestId, command: Command) fails Refusal {
  var mail = Mail.new()
  match command {
    :help => mail.send(guest, help.commands)
    :rules => mail.send(guest, help.rules)
    :join(market, cook) => @join(edit mail, guest, market, cook)
    :resume(market, ticket) => @resume(edit mail, guest, market, ticket)
    :start(cooks) => {
      gap = @gap_between_nights(guest)
      @market_to_edit(guest).start(edit mail, cooks, gap)
    }
    :play(move) => @market_to_edit(guest).play(edit mail, guest, move)
    :try_out(choice, coals_of) => {
      if @is_seated(guest) { @market_of(guest).allow_practice() }
      chosen = choice else fail Refusal.bad_try
      @market_to_edit(guest).try_out(edit mail, guest, chosen, coals_of)
    }
    :list_trials => mail.send(guest, @market_of(guest).list_trials(guest))
    :look => mail.send(guest, @market_of(guest).look(guest, Clock.monotonic()))
    :leave => {
      if not @is_seated(guest) { fail Refusal.not_seated }
      @leave(edit mail, guest, :left)
    }
    :quit => {
      @leave(edit mail, guest, :left)
      mail.send(guest, "Kwaheri!")
    }
  }

  @deliver(edit tx, mail, asked_by: guest)
  if command is :quit { @hang_up(guest) }
}

pub fn Waterfront.refuse(edit self, edit tx: Tx, guest: GuestId, refusal: Refusal) {
  @tell(edit tx, guest, "! {refusal.message()}")
  if refusal is :wrong_ticket { @hang_up(guest) }
}

fn Waterfront.market_of(self, guest: GuestId) -> read Market fails Refusal {
  name = @guests.at(guest).market else fail Refusal.not_seated
  @sites.at(name).market
}

fn Waterfront.market_to_edit(edit self, guest: GuestId) -> edit Market fails Refusal {
  name = @guests.at(guest).market else fail Refusal.not_seated
  @sites.at_to_edit(name).market
}

fn Waterfront.join(edit self, edit mail: Mail, guest: GuestId, name: Name, cook: Name) {
  if @is_seated(guest) { fail Refusal.already_seated }
  if not @sites.has(name) and @sites.size() >= @max_markets { @close_a_paused_night() }
  edit site = @sites.get_or_insert(name, Site { market: Market.new(name, @turn_time) })
  site.market.join(edit mail, guest, cook)
  @guests.at_to_edit(guest).market = name
}

fn Waterfront.resume(edit self, edit mail: Mail, guest: GuestId, name: Name, ticket: Str) {
  if @results.find(name, ticket, Clock.monotonic()) is some(result) {
    return mail.send(guest, "That night is over.\n{result}")
  }

  if @is_seated(guest) { fail Refusal.already_seated }
  edit site = @sites.get_to_edit(name) else fail Refusal.wrong_ticket
  if site.market.resume(edit mail, guest, ticket) is some(displaced) {
    @guests.at_to_edit(displaced).market = none
    mail.send(displaced, "Your stall has been resumed from another connection.")
  }

  @guests.at_to_edit(guest).market = name
}

// Does nothing if the guest isn't in a market.
fn Waterfront.leave(edit self, edit mail: Mail, guest: GuestId, departure: Departure) {
  name = @guests.at_to_edit(guest).market.take() else return
  edit site = @sites.at_to_edit(name)
  site.market.leave(edit mail, guest, departure)
  site.last_to_go = @guests.at(guest).address
  if site.market.is_abandoned() { @sites.remove(name) }
}
